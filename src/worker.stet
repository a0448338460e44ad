// Runs the jobs: reserve, tell the controller, and then commit or release.
//
// The queue is server/jobs, which saves each run in the change that causes it. server/work_queue
// gives providers turns too, but would lose accepted jobs at a restart.
import settings
import server/jobs { Queue }
import server/rules
import server/saved_state { Tx }
import ./backlog { Run, Runs }
import ./book { Answer, Book }
import ./controller { Controller }
import ./state { State, database }

const options = jobs.Options {
  waits: jobs.doubling(1s, 30s),
  // Until the controller answers, it's neither safe to commit nor to release.
  give_up: :not_ever,
  // One provider's slow commands leave room for another's.
  max_concurrent: 8,
  max_concurrent_per_owner: backlog.places,
}

pub fn run() {
  Runs {}.run(database, :one_peer, try_run, save_answer, options)
}

// Returns none if the job has ended without the controller, or is out of turn. The reservation is
// on disk before the command leaves, so a try after a crash sends the same command, under the same
// id.
fn try_run(run: jobs.Job<Run>) -> Answer? {
  claim Controller.send.calls.size <= 1
  claim before Book.start(_, _, _, begun) { begun == (run.value.provider, run.value.id) }
  claim before Controller.send(_, id, sent) {
    id == run.idempotency_key and Book.start returned some(sent)
  }

  // The answer is the controller's own, and none is thrown away.
  claim if succeeds {
    match result {
      some(answer) => last Controller.send returned given and given == answer
      none => Controller.send never called
    }
  }

  // A run is never dropped while its job still needs the controller. If the run is out of turn,
  // `save_answer` puts the job in the backlog.
  claim if succeeds and result is none {
    Book.start returned none or Book.is_out_of_turn returned true
  }

  key = (run.value.provider, run.value.id)
  command = try database.change(rules.no_caller(), (state, tx) => {
    if state.book.is_out_of_turn(key) { return none }
    started = state.book.start(edit state.network, edit tx, key)
    state.book.end_turn(edit tx, key)
    started
  })

  settings.Given<Controller>.get().send(run.idempotency_key, command)
}

fn save_answer(edit state: State, edit tx: Tx, run: Run, answer: Answer?) {
  claim (Book.settle called) == (answer is not none)
  claim before Book.settle(_, _, _, key, given) {
    key == (run.provider, run.id) and answer == some(given)
  }

  claim if answer is none {
    Book.requeue_if_out_of_turn(key: (run.provider, run.id)) called
  }

  if answer is some(given) {
    state.book.settle(edit state.network, edit tx, (run.provider, run.id), given)
  } else {
    state.book.requeue_if_out_of_turn(edit tx, (run.provider, run.id))
  }
}
