// Runs the jobs: reserve, tell the controller, and then commit or release. The top of backlog.stet
// says how a job gets here.
//
// The queue is server/jobs, which saves each run in the change that causes it. server/work_queue
// gives providers turns too, but would lose accepted jobs at a restart.
import settings
import server/jobs { Queue }
import server/rules
import server/saved_state { Tx }
import ./backlog { Run, Runs }
import ./book { Answer, Book }
import ./controller { Controller }
import ./state { State, database }

const options = jobs.Options {
  waits: jobs.doubling(1s, 30s),
  // Until the controller answers, it's neither safe to commit nor to release.
  give_up: :not_ever,
  // One provider's slow commands leave room for another's.
  max_concurrent: 8,
  max_concurrent_per_owner: backlog.places,
}

pub fn run() {
  Runs {}.run(database, :one_peer, try_run, save_outcome, options)
}

// How a run ends. A try that gets no answer fails instead, and the queue tries the run again.
type Outcome = answered(Answer) | nothing_to_send | legacy_run

// The reservation is on disk before the command leaves, so a try after a crash sends the same
// command, under the same id.
fn try_run(run: jobs.Job<Run>) -> Outcome {
  claim Controller.send.calls.size <= 1
  claim before Book.begin_try(_, _, _, begun) { begun == (run.value.provider, run.value.id) }
  claim before Controller.send(_, id, sent) {
    id == run.idempotency_key and Book.begin_try returned :send(sent)
  }

  // The answer is the controller's own, and none is thrown away.
  claim if succeeds {
    match result {
      :answered(answer) => last Controller.send returned given and given == answer
      :nothing_to_send | :legacy_run => Controller.send never called
    }
  }

  // Only a legacy run is dropped while its job still needs the controller.
  claim if succeeds and result is :nothing_to_send { Book.begin_try returned :nothing_to_send }
  claim if succeeds and result is :legacy_run { Book.begin_try returned :legacy_run }

  key = (run.value.provider, run.value.id)
  work = database.change(rules.no_caller(), (state, tx) => {
    state.book.begin_try(edit state.network, edit tx, key)
  })

  match work {
    :send(command) => :answered(settings.Given<Controller>.get().send(run.idempotency_key, command))
    :nothing_to_send => :nothing_to_send
    :legacy_run => :legacy_run
  }
}

// The queue calls this in the change that removes the run, so a job never has two.
fn save_outcome(edit state: State, edit tx: Tx, run: Run, outcome: Outcome) {
  claim (Book.settle called) == (outcome is :answered(_))
  claim before Book.settle(_, _, _, settled, given) {
    settled == (run.provider, run.id) and outcome == :answered(given)
  }

  claim if outcome is :legacy_run { Book.replace_legacy_run(key: (run.provider, run.id)) called }

  key = (run.provider, run.id)
  match outcome {
    :answered(answer) => state.book.settle(edit state.network, edit tx, key, answer)
    :nothing_to_send => {}
    :legacy_run => state.book.replace_legacy_run(edit tx, key)
  }
}
