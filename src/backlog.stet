// A provider's backlog is its jobs that are at the front of their lines, and haven't had a first
// try.
//
// A job is carried out by its run, which is an entry in the queue. This is its way there:
// 1. `Book.submit` puts it at the back of its line.
// 2. Once it's at the front, the book adds it to the backlog, where it's `waiting`.
// 3. Once its provider has room, the backlog gives it a run, and it's `untried`.
// 4. In its provider's turn, the queue has worker.stet try the run. `Book.begin_try` starts the job
//    and takes it out of the backlog, which makes room for another.
//
// Jobs wait here because the queue tries a provider's runs in the order that they fall due. If
// every job had a run, a command that's to be sent again would wait for all of them.
import json { Json }
import system
import server/jobs
import server/saved_state { Tx }
import server/store
import ./job { JobKey, Jobs, Stage }

// A run's owner is its provider, so providers take turns. A job has just one run, whose key is its
// command's id. A job that's cancelled in the backlog still gets its run, which does nothing.
pub data Runs {}
pub data Run { provider: Text, id: Text }
pub Run is Json { is_saved = true }

pub Runs is jobs.Queue {
  name = "runs"
  Value = Run
  max_backlog_from_jobs = system.no_limit  // `Quota` limits it.
}

// How many of one provider's commands may be with the controller at once.
pub const places = 4

pub data Waiting { id: Text, since: Moment }

pub type Backlog {
  // The jobs that have no run yet, by provider and numbered in the order that they came.
  pub readonly waiting: store.Table<(Text, Int), Waiting> = store.Table(),
  // The jobs whose runs haven't been tried, and when they got them.
  pub readonly untried: store.Table<JobKey, Moment> = store.Table(),
  // By provider, whether the last job to get a run was its newest.
  took_newest: store.Table<Text, Bool> = store.Table(),
}

pub Backlog is store.Tables {
  may edit
  untried as "called"
  took_newest as "called_newest"
}

pub fn Backlog.new() -> Backlog { Backlog {} }

pub fn Backlog.add(edit self, edit tx: Tx, key: JobKey, all_jobs: Jobs) {
  claim @untried.row(key) is not none
    or any number: Int { @waiting.row((key.0, number))?.id == some(key.1) }

  (provider, id) = key
  last = @waiting.all().under(provider).reversed().limit(1).keys().pop()?.1 else 0
  @waiting.insert((provider, last + 1), Waiting { id, since: tx.now })
  @give_runs(edit tx, provider, room_for(provider, all_jobs))
}

// A run's first try makes room for another run. Its later tries change nothing here.
pub fn Backlog.note_try(edit self, edit tx: Tx, key: JobKey, all_jobs: Jobs) {
  if not @untried.has(key) { return }
  @untried.remove(key)
  @give_runs(edit tx, key.0, room_for(key.0, all_jobs))
}

// Whether the run that has come up for this job is a legacy run. A release that had no backlog gave
// one to every line's first job at once, so they would hold up a command that's to be sent again.
// The run of a job that has started doesn't count, since its key is the id of a command that's out.
pub fn Backlog.is_legacy_run(self, key: JobKey, all_jobs: Jobs) -> Bool {
  claim result == (all_jobs.row(key)?.status is some(:queued) and @untried.row(key) is none)

  not @untried.has(key) and all_jobs.get(key)?.status is some(:queued)
}

// How many untried runs a provider may have, which is the most that can go ahead of a command that
// falls due.
type Room = Int where 1 <= it

fn room_for(provider: Str, all_jobs: Jobs) -> Room {
  running = all_jobs.count_by(it => it.stage, (provider, Stage.running.name))
  if running < places { return places - running }

  // Running jobs beyond the provider's places have had no answer, and their next tries share those
  // places with its new jobs. With a fixed room, many of them would crowd the new jobs out, and
  // with room for one each, they'd get only every other try. Half leaves them about two in three.
  unanswered = running - places
  max(1, unanswered / 2)
}

fn Backlog.give_runs(edit self, edit tx: Tx, provider: Str, room: Room) {
  claim before jobs.Queue.add(_, _, owner, _) { owner == provider }

  // A job stops waiting only when it gets a run.
  claim waits_or_is_untried(old self, self, provider)
  claim after Backlog.take_next returned some(_) { jobs.Queue.add called }

  // While any of its jobs waits, a provider has an untried run, whose try will make room.
  claim @untried.count_in(:under(provider)) > 0
    or every number: Int { @waiting.row((provider, number)) is none }

  while @untried.count_under(provider) < room {
    id = @take_next(provider, tx.now) else break
    @untried.insert((provider, id), tx.now)
    Runs {}.add(edit tx, provider, Run { provider, id })
  }
}

spec fn waits_or_is_untried(was: Backlog, now: Backlog, provider: Text) -> Bool {
  every number: Int {
    if was.waiting.row((provider, number)) is some(job) {
      now.waiting.row((provider, number)) == some(job)
        or now.untried.row((provider, job.id)) is not none
    }
  }
}

// The oldest goes first. But once that has waited a minute, every other one is the newest, as it
// would be in the queue, so that a provider's install needn't wait for all of its own migration.
fn Backlog.take_next(edit self, provider: Str, now: Moment) -> Text? {
  claim if result is none {
    every number: Int { @waiting.row((provider, number)) is none }
  }

  claim every number: Int {
    if (old @waiting).row((provider, number)) is some(job) {
      @waiting.row((provider, number)) == some(job) or result == some(job.id)
    }
  }

  oldest = try @waiting.all().under(provider).limit(1).to_list().pop()
  takes_newest = now - oldest.1.since > 1m and @took_newest.get(provider) != some(true)
  (key, job) = if takes_newest {
    try @waiting.all().under(provider).reversed().limit(1).to_list().pop()
  } else {
    oldest
  }

  @took_newest.put(provider, takes_newest)
  @waiting.remove(key)
  job.id
}
