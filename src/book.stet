// The book of every job that a provider has submitted. A job's change of status goes with changes
// to its line, its provider's events and the backlog, and the book makes those together. This file
// has what a provider can do to a job, and book_runs.stet has what the job's run does.
part book_runs

import server/saved_state { Tx }
import server/store
import ./audit { is_sound }
import ./backlog { Backlog }
import ./event_log { EventLog, Handover }
import ./job { Job, JobKey, Jobs, Status, Success }
import ./job_audit { is_first, jobs_are_sound }
import ./lines { Joined, Lines }
import ./network { Change, Network }
import ./orders { Order }
import ./promises {
  carries_out, is_already_so, is_anothers, is_offered, is_true_reason, own_service,
}
import ./quotas { DailyCounts, Quota, day_of }

pub type Book {
  pub readonly jobs: Jobs = store.Table(),
  pub readonly lines: Lines = Lines(),
  pub readonly events: EventLog = EventLog(),
  pub readonly daily_counts: DailyCounts = DailyCounts(),
  pub readonly backlog: Backlog = Backlog(),
}

// These parts' tables were once the book's own, and are still saved as if they were.
pub Book is store.Tables {
  may edit
  lines as store.flat
  events as store.flat
  daily_counts as store.flat
}

pub fn Book.new() -> Book {
  claim every key: JobKey { result.jobs.row(key) is none }
  claim every place: (Text, Text, Int) { result.lines.ids.row(place) is none }

  Book {}
}

pub type Submission = accepted(Job) | repeat(Job) | id_taken | daily_limit | too_many

pub fn Book.submit(
  edit self,
  edit tx: Tx,
  key: JobKey,
  order: Order,
  quota: Quota = Quota {},
) -> Submission {
  claim if (old @jobs).row(key) is not none {
    identical(self, old self) and identical(tx, old tx) and result is not :accepted(_)
  }

  // Only the provider's own jobs decide whether this one is accepted, and no other job changes.
  spec earlier = (old @jobs).row(key)
  spec is_full = (old @lines.ids).count_in(:under(key.0)) >= quota.unfinished
  spec today = (key.0, day_of(old tx.now))
  spec used = (old @daily_counts.by_day).row(today) else 0
  claim @jobs.differs_only_at(old @jobs, key)
  claim match result {
    :accepted(job) => earlier is none
      and used < quota.per_day
      and not is_full
      and @jobs.row(key) == some(job)
      and job.order == order
      and job.status is :queued
    :repeat(job) => earlier == some(job) and order.repeats(job.order)
    :id_taken => earlier is some(job) and not order.repeats(job.order)
    :daily_limit => earlier is none and used >= quota.per_day and identical(self, old self)
    :too_many => earlier is none and used < quota.per_day and is_full and identical(self, old self)
  }

  // A job counts once, for its own provider and day, and only if it's accepted.
  claim @daily_counts.by_day.differs_only_at(old @daily_counts.by_day, today)
  claim (@daily_counts.by_day.row(today) else 0)
    == if result is :accepted(_) { used + 1 } else { used }

  // A job joins the back of its line.
  claim if result is :accepted(job) {
    every position: Int {
      if (old @lines.ids).row((key.0, order.serial.text, position)) is not none {
        position < job.position
      }
    }
  }

  // It joins its provider's backlog at once, just if nothing is ahead of it.
  claim before Backlog.add(_, _, added, _) { added == key }
  claim Backlog.add.calls.size <= 1
  claim (Backlog.add called) == (result is :accepted(job) and is_first(self, key.0, job))

  claim every network: Network {
    if jobs_are_sound(old self, network) and network.knows(order.action.value) {
      jobs_are_sound(self, network)
    }
  }

  if @jobs.get(key) is some(job) {
    return if order.repeats(job.order) { :repeat(job) } else { :id_taken }
  }

  (provider, id) = key
  if @daily_counts.on(provider, tx.now) >= quota.per_day { return :daily_limit }
  if @lines.count_for(provider) >= quota.unfinished { return :too_many }
  @daily_counts.add_one(provider, tx.now)

  Joined { position, is_at_front } = @lines.join(provider, order.serial.text, id)
  job = Job { order, position, status: :queued, submitted_at: tx.now, updated_at: tx.now }
  @save(key, job)
  if is_at_front { @backlog.add(edit tx, key, @jobs) }
  :accepted(job)
}

pub type Cancellation = cancelled(Job) | too_late | unknown

// A queued job has reserved and sent nothing. For a running one it's too late, since the controller
// may have carried its command out.
pub fn Book.cancel(edit self, edit tx: Tx, key: JobKey) -> Cancellation {
  claim every network: Network {
    if jobs_are_sound(old self, network) { jobs_are_sound(self, network) }
  }

  // Just a queued job is cancelled. Any other call changes nothing.
  spec earlier = (old @jobs).row(key)
  spec was_queued = earlier?.status is some(:queued)
  claim match result {
    :cancelled(job) => earlier?.status is some(:queued | :failed(:cancelled))
      and @jobs.row(key) == some(job)
      and job.status is :failed(:cancelled)
    :too_late => earlier is some(job) and job.status is not :queued | :failed(:cancelled)
    :unknown => earlier is none
  }

  claim if not was_queued { identical(self, old self) and identical(tx, old tx) }

  // It leaves its line and stays counted. Every other job is as it was, and keeps its position.
  claim @jobs.differs_only_at(old @jobs, key) and identical(@daily_counts, old @daily_counts)
  claim if was_queued and earlier is some(job) {
    place = (key.0, job.order.serial.text, job.position)
    @lines.ids.differs_only_at(old @lines.ids, place) and @lines.ids.row(place) is none
  }

  // Its provider gets one event, and nobody else gets any.
  claim if was_queued and result is :cancelled(job) {
    any number: Int {
      @events.by_number.differs_only_at(old @events.by_number, (key.0, number))
        and (old @events.by_number).row((key.0, number)) is none
        and @events.by_number.row((key.0, number))?.news == some(:job(key.1, job))
    }
  }

  // If it was at the front, the next in line joins the backlog at once. Otherwise no job does.
  claim before Backlog.add(_, _, added, _) { is_next(old self, key, added) }
  claim Backlog.add.calls.size <= 1
  claim (Backlog.add called) == (was_queued and leads_others(old self, key))

  job = @jobs.get(key) else return :unknown
  match job.status {
    :queued => {
      @finish(edit tx, key, job, :failed(:cancelled))
      :cancelled(@jobs.get(key) else panic("a job is never removed"))
    }
    :failed(:cancelled) => :cancelled(job)
    :running | :succeeded(_) | :failed(_) => :too_late
  }
}

// Also takes the job out of its line, and if it was at the front, lets the next one run.
fn Book.finish(edit self, edit tx: Tx, key: JobKey, job: Job, status: Status) {
  @set_status(edit tx, key, job, status)
  if @lines.leave(key.0, job.order.serial.text, job.position) is some(next) {
    @backlog.add(edit tx, (key.0, next), @jobs)
  }
}

// Whether the job is first in its line, and has another behind it.
spec fn leads_others(book: Book, key: JobKey) -> Bool {
  book.jobs.row(key) is some(job) and is_first(book, key.0, job) and any position: Int {
    position > job.position
      and book.lines.ids.row((key.0, job.order.serial.text, position)) is not none
  }
}

// Whether `next` is behind the job in its line, with none between them.
spec fn is_next(book: Book, key: JobKey, next: JobKey) -> Bool {
  book.jobs.row(key) is some(job) and next.0 == key.0 and any position: Int {
    position > job.position
      and book.lines.ids.row((key.0, job.order.serial.text, position)) == some(next.1)
      and every between: Int {
        if job.position < between < position {
          book.lines.ids.row((key.0, job.order.serial.text, between)) is none
        }
      }
  }
}

fn Book.set_status(edit self, edit tx: Tx, key: JobKey, job: Job, status: Status) {
  @save(key, Job { ..job, status, updated_at: tx.now })
}

fn Book.save(edit self, key: JobKey, job: Job) {
  (provider, id) = key
  @jobs.put(key, job)
  @events.tell(provider, :job(id, job))
}
