// The jobs that are at the front of their lines, and haven't had a first try.
//
// The queue tries a provider's runs in the order that they fall due, so a command that's to be sent
// again waits for every run that's there already. A backlog therefore waits here, and its jobs get
// their runs a few at a time.
import json { Json }
import system
import server/jobs
import server/saved_state { Tx }
import server/store
import ./job { JobKey }

// A run's owner is its provider, so providers take turns. A job has just one run, whose key is its
// command's id. A cancelled job keeps its turn, and its run does nothing.
pub data Runs {}
pub data Run { provider: Text, id: Text }
pub Run is Json { is_saved = true }

pub Runs is jobs.Queue {
  name = "runs"
  Value = Run
  max_backlog_from_jobs = system.no_limit  // `Quota` limits it.
}

// How many of one provider's commands may be with the controller at once.
pub const places = 4

pub data Waiting { id: Text, since: Moment }

pub type Backlog {
  // The jobs that have no run yet, by provider and in order.
  pub readonly waiting: store.Table<(Text, Int), Waiting> = store.Table(),
  // The jobs that have been given a run which hasn't been tried, and when.
  pub readonly called: store.Table<JobKey, Moment> = store.Table(),
  // By provider, whether the last job to be called was its newest.
  called_newest: store.Table<Text, Bool> = store.Table(),
}

pub Backlog is store.Tables { may edit }

pub fn Backlog.new() -> Backlog { Backlog {} }

// Here and below, `running` is how many of the provider's jobs are running.
pub fn Backlog.add(edit self, edit tx: Tx, key: JobKey, running: Int) {
  claim @called.row(key) is not none
    or any place: Int { @waiting.row((key.0, place))?.id == some(key.1) }

  (provider, id) = key
  last = @waiting.all().under(provider).reversed().limit(1).keys().pop()?.1 else 0
  @waiting.insert((provider, last + 1), Waiting { id, since: tx.now })
  @call_next(edit tx, provider, running)
}

// Notes that the job's run has been tried, which makes room for another.
pub fn Backlog.pass(edit self, edit tx: Tx, key: JobKey, running: Int) {
  @called.remove(key)
  @call_next(edit tx, key.0, running)
}

fn Backlog.call_next(edit self, edit tx: Tx, provider: Str, running: Int) {
  claim before jobs.Queue.add(_, _, owner, _) { owner == provider }

  // A job stops waiting only when it's called, and then it gets a run.
  claim waits_or_is_called(old self, self, provider)
  claim after Backlog.take_next returned some(_) { jobs.Queue.add called }

  // While any of its jobs waits, a provider has a run to come, whose try will call the next.
  claim @called.count_in(:under(provider)) > 0
    or every place: Int { @waiting.row((provider, place)) is none }

  while @called.count_under(provider) < room(running) {
    id = @take_next(provider, tx.now) else break
    @called.insert((provider, id), tx.now)
    Runs {}.add(edit tx, provider, Run { provider, id })
  }
}

spec fn waits_or_is_called(was: Backlog, now: Backlog, provider: Text) -> Bool {
  every place: Int {
    if was.waiting.row((provider, place)) is some(job) {
      now.waiting.row((provider, place)) == some(job)
        or now.called.row((provider, job.id)) is not none
    }
  }
}

// The oldest goes first. But once that has waited a minute, the newest gets every other turn, as it
// would in the queue, so that a provider's install needn't wait for all of its own migration.
fn Backlog.take_next(edit self, provider: Str, now: Moment) -> Text? {
  claim if result is none {
    every place: Int { @waiting.row((provider, place)) is none }
  }

  claim every place: Int {
    if (old @waiting).row((provider, place)) is some(job) {
      @waiting.row((provider, place)) == some(job) or result == some(job.id)
    }
  }

  oldest = try @waiting.all().under(provider).limit(1).to_list().pop()
  takes_newest = now - oldest.1.since > 1m and @called_newest.get(provider) != some(true)
  (place, job) = if takes_newest {
    try @waiting.all().under(provider).reversed().limit(1).to_list().pop()
  } else {
    oldest
  }

  @called_newest.put(provider, takes_newest)
  @waiting.remove(place)
  job.id
}

// Returns how many untried runs a provider may have, which is the most that can go ahead of a
// command that falls due. There are enough to fill its idle places. Running jobs beyond its places
// have had no answer, and the room grows with those, so that they can't crowd out the rest.
fn room(running: Int) -> Int {
  if running < places { places - running } else { max(1, (running - places) / 2) }
}
