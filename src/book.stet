// Every job that a provider has submitted, and the order in which the unfinished ones run.
import server/saved_state { Tx }
import server/store
import ./audit { is_sound }
import ./backlog { Backlog }
import ./event_log { EventLog, Handover }
import ./job { Job, JobKey, Jobs, Status, Success }
import ./job_audit { is_first, jobs_are_sound }
import ./lines { Joined, Lines }
import ./network { Change, Network }
import ./orders { Order }
import ./promises {
  carries_out, is_already_so, is_anothers, is_offered, is_true_reason, own_service,
}
import ./quotas { DailyCounts, Quota, day_of }

pub type Book {
  pub readonly jobs: Jobs = store.Table(),
  pub readonly lines: Lines = Lines(),
  pub readonly events: EventLog = EventLog(),
  pub readonly daily_counts: DailyCounts = DailyCounts(),
  pub readonly backlog: Backlog = Backlog(),
}

// These parts' tables were once the book's own, and are still saved as if they were.
pub Book is store.Tables {
  may edit
  lines as store.flat
  events as store.flat
  daily_counts as store.flat
}

pub fn Book.new() -> Book {
  claim every key: JobKey { result.jobs.row(key) is none }
  claim every place: (Text, Text, Int) { result.lines.ids.row(place) is none }

  Book {}
}

pub type Submission = accepted(Job) | repeat(Job) | id_taken | daily_limit | too_many

pub fn Book.submit(
  edit self,
  edit tx: Tx,
  key: JobKey,
  order: Order,
  quota: Quota = Quota {},
) -> Submission {
  claim if (old @jobs).row(key) is not none {
    identical(self, old self) and identical(tx, old tx) and result is not :accepted(_)
  }

  // Only the provider's own jobs decide whether this one is accepted, and no other job changes.
  spec earlier = (old @jobs).row(key)
  spec is_full = (old @lines.ids).count_in(:under(key.0)) >= quota.unfinished
  spec today = (key.0, day_of(old tx.now))
  spec used = (old @daily_counts.by_day).row(today) else 0
  claim @jobs.differs_only_at(old @jobs, key)
  claim match result {
    :accepted(job) => earlier is none
      and used < quota.per_day
      and not is_full
      and @jobs.row(key) == some(job)
      and job.order == order
      and job.status is :queued
    :repeat(job) => earlier == some(job) and order.repeats(job.order)
    :id_taken => earlier is some(job) and not order.repeats(job.order)
    :daily_limit => earlier is none and used >= quota.per_day and identical(self, old self)
    :too_many => earlier is none and used < quota.per_day and is_full and identical(self, old self)
  }

  // A job counts once, for its own provider and day, and only if it's accepted.
  claim @daily_counts.by_day.differs_only_at(old @daily_counts.by_day, today)
  claim (@daily_counts.by_day.row(today) else 0)
    == if result is :accepted(_) { used + 1 } else { used }

  // A job joins the back of its line.
  claim if result is :accepted(job) {
    every position: Int {
      if (old @lines.ids).row((key.0, order.serial.text, position)) is not none {
        position < job.position
      }
    }
  }

  // It joins its provider's backlog at once, just if nothing is ahead of it.
  claim before Backlog.add(_, _, added, _) { added == key }
  claim Backlog.add.calls.size <= 1
  claim (Backlog.add called) == (result is :accepted(job) and is_first(self, key.0, job))

  claim every network: Network {
    if jobs_are_sound(old self, network) and network.knows(order.action.value) {
      jobs_are_sound(self, network)
    }
  }

  if @jobs.get(key) is some(job) {
    return if order.repeats(job.order) { :repeat(job) } else { :id_taken }
  }

  (provider, id) = key
  if @daily_counts.on(provider, tx.now) >= quota.per_day { return :daily_limit }
  if @lines.count_for(provider) >= quota.unfinished { return :too_many }
  @daily_counts.add_one(provider, tx.now)

  Joined { position, is_at_front } = @lines.join(provider, order.serial.text, id)
  job = Job { order, position, status: :queued, submitted_at: tx.now, updated_at: tx.now }
  @save(key, job)
  if is_at_front { @backlog.add(edit tx, key, @jobs) }
  :accepted(job)
}

pub type Cancellation = cancelled(Job) | too_late | unknown

// A queued job has reserved and sent nothing. For a running one it's too late, since the controller
// may have carried its command out.
pub fn Book.cancel(edit self, edit tx: Tx, key: JobKey) -> Cancellation {
  claim every network: Network {
    if jobs_are_sound(old self, network) { jobs_are_sound(self, network) }
  }

  // Just a queued job is cancelled. Any other call changes nothing.
  spec earlier = (old @jobs).row(key)
  spec was_queued = earlier?.status is some(:queued)
  claim match result {
    :cancelled(job) => earlier?.status is some(:queued | :failed(:cancelled))
      and @jobs.row(key) == some(job)
      and job.status is :failed(:cancelled)
    :too_late => earlier is some(job) and job.status is not :queued | :failed(:cancelled)
    :unknown => earlier is none
  }

  claim if not was_queued { identical(self, old self) and identical(tx, old tx) }

  // It leaves its line and stays counted. Every other job is as it was, and keeps its position.
  claim @jobs.differs_only_at(old @jobs, key) and identical(@daily_counts, old @daily_counts)
  claim if was_queued and earlier is some(job) {
    place = (key.0, job.order.serial.text, job.position)
    @lines.ids.differs_only_at(old @lines.ids, place) and @lines.ids.row(place) is none
  }

  // Its provider gets one event, and nobody else gets any.
  claim if was_queued and result is :cancelled(job) {
    any number: Int {
      @events.by_number.differs_only_at(old @events.by_number, (key.0, number))
        and (old @events.by_number).row((key.0, number)) is none
        and @events.by_number.row((key.0, number))?.news == some(:job(key.1, job))
    }
  }

  // If it was at the front, the next in line joins the backlog at once. Otherwise no job does.
  claim before Backlog.add(_, _, added, _) { is_next(old self, key, added) }
  claim Backlog.add.calls.size <= 1
  claim (Backlog.add called) == (was_queued and leads_others(old self, key))

  job = @jobs.get(key) else return :unknown
  match job.status {
    :queued => {
      @finish(edit tx, key, job, :failed(:cancelled))
      :cancelled(@jobs.get(key) else panic("a job is never removed"))
    }
    :failed(:cancelled) => :cancelled(job)
    :running | :succeeded(_) | :failed(_) => :too_late
  }
}

// What the controller is to do for a job.
pub data Command { order: Order, change: Change }
pub type Answer = applied | rejected(reason: Text)

// What there is to do in one try of a job's run.
pub type Work = send(Command) | nothing_to_send | legacy_run

// Every try of a job's run begins here. A legacy run starts nothing, and is to be replaced.
pub fn Book.begin_try(edit self, edit network: Network, edit tx: Tx, key: JobKey) -> Work {
  claim before Book.start(_, _, _, begun) { begun == key }
  claim match result {
    :send(command) => Book.start returned some(command)
    :nothing_to_send => Book.start returned none
    :legacy_run => Backlog.is_legacy_run(key: key) returned true and Book.start never called
  }

  if @backlog.is_legacy_run(key, @jobs) { return :legacy_run }
  started = @start(edit network, edit tx, key)
  @backlog.note_try(edit tx, key, @jobs)
  if started is some(command) { :send(command) } else { :nothing_to_send }
}

// Gives a job a place in the backlog as its legacy run is removed, unless it has been cancelled
// since that was tried.
pub fn Book.replace_legacy_run(edit self, edit tx: Tx, key: JobKey) {
  claim (Backlog.add(key: key) called)
    == ((old @jobs).row(key)?.status is some(:queued) and (old @backlog).untried.row(key) is none)

  if @backlog.is_legacy_run(key, @jobs) { @backlog.add(edit tx, key, @jobs) }
}

// Returns the job's command, or none if it has ended without needing one. A run can be tried many
// times, so for a job that's already running, this returns the same command again.
fn Book.start(edit self, edit network: Network, edit tx: Tx, key: JobKey) -> Command? {
  claim if is_sound(old network) { is_sound(network) }
  claim if jobs_are_sound(old self, old network) { jobs_are_sound(self, network) }
  claim identical(network.terminals, old network.terminals)
  claim identical(network.offers, old network.offers)
  claim if result is none { identical(network, old network) }

  // What `begin` requires is always so, and no job overtakes another in its line.
  claim before Network.begin(current, provider, serial, action, _) {
    if jobs_are_sound(old self, old network) {
      current.knows(action)
        and current.pending.row(serial)?.provider != some(provider)
        and (old @jobs).row(key) is some(job)
        and is_first(old self, key.0, job)
    }
  }

  // A job only ever starts on its own provider's terminal, or to take up a standing offer.
  claim if (old @jobs).row(key) is some(job) and job.status is :queued and result is not none {
    network.terminals.row(job.order.serial.text) is not some(terminal)
      or terminal.provider == key.0
      or (job.order.action.value is :take_over(_)
        and is_offered(network, key.0, job.order.serial.text, old tx.now))
  }

  // A job that has finished changes nothing and has nothing to send.
  claim if (old @jobs).row(key) is some(job) and job.status is :succeeded(_) | :failed(_) {
    result is none and identical(self, old self)
  }

  // A job's first start ends it or reserves for it, as its order and the network call for.
  claim @jobs.differs_only_at(old @jobs, key)
  claim if (old @jobs).row(key) is some(job) and job.status is :queued and is_sound(old network) {
    (serial, action) = (job.order.serial.text, job.order.action.value)
    own = own_service(old network, key.0, serial)
    match @jobs.row(key)?.status {
      some(:succeeded(success)) => result is none
        and is_already_so(action, own)
        and success == Success { changed: false, service: own }
      some(:failed(:refused(refusal))) => result is none
        and not is_already_so(action, own)
        and is_true_reason(refusal, old network, key.0, serial, action, old tx.now)
      some(:running) => result is some(command)
        and carries_out(command.change, action)
        and command.change.from == network.terminals.row(serial)?.service
        and command.change.provider == key.0
      else => false
    }
  }

  // A job that ends here hands its place to the next in line.
  claim before Backlog.add(_, _, added, _) { is_next(old self, key, added) }
  claim (Backlog.add called)
    == (leads_others(old self, key)
      and result is none
      and (old @jobs).row(key)?.status is some(:queued))

  // A command is the job's order and the change that's pending, which is what `settle` commits.
  claim if result is some(command) {
    (old @jobs).row(key)?.order == some(command.order)
      and network.pending.row(command.order.serial.text) == some(command.change)
  }

  claim if (old @jobs).row(key)?.status is some(:running) {
    result is not none and identical(self, old self) and identical(network, old network)
  }

  job = @jobs.get(key) else panic("a job is never removed")
  (provider, serial) = (key.0, job.order.serial.text)
  if job.status is :queued and @lines.front_of(provider, serial)?.0 != some(job.position) {
    panic("only the first job of a line has a run")
  }

  match job.status {
    :succeeded(_) | :failed(_) => none
    :running => {
      change = network.pending.get(serial) else panic("a running job has a pending change")
      Command { order: job.order, change }
    }
    // allow(slow-guard): it's three lookups, and only rows that were damaged could fail it.
    :queued => match network.begin(provider, serial, job.order.action.value, tx.now) {
      :reserved(change) => {
        @set_status(edit tx, key, job, :running)
        Command { order: job.order, change }
      }
      :already_so(service) => {
        @finish(edit tx, key, job, :succeeded(Success { changed: false, service }))
        none
      }
      :refused(refusal) => {
        @finish(edit tx, key, job, :failed(:refused(refusal)))
        none
      }
    }
  }
}

// Ends a running job as the controller answered. The status is saved in the same change as the
// reservation ends, so nobody can see one without the other. So is the old provider's event, if the
// job took a terminal over.
pub fn Book.settle(edit self, edit network: Network, edit tx: Tx, key: JobKey, answer: Answer) {
  claim if is_sound(old network) { is_sound(network) }
  claim if jobs_are_sound(old self, old network) { jobs_are_sound(self, network) }
  claim @jobs.differs_only_at(old @jobs, key)
  claim @jobs.row(key) is some(job) and network.pending.row(job.order.serial.text) is none
  claim if answer is :applied {
    @jobs.row(key) is some(job)
      and (old network.pending).row(job.order.serial.text) is some(change)
      and job.status == :succeeded(Success { changed: true, service: change.to })
      and network.terminals.differs_only_at(old network.terminals, job.order.serial.text)
      and match network.terminals.row(job.order.serial.text) {
        some(terminal) =>
          change.to == some(terminal.service) and terminal.provider == change.provider
        none => change.to is none
      }
  }

  claim if answer is :rejected(_) {
    @jobs.row(key)?.status is some(:failed(_))
      and identical(network.terminals, old network.terminals)
      and identical(network.offers, old network.offers)
  }

  // A job that succeeds leaves its provider with what it ordered. Only a take-over takes anyone's
  // terminal, and it uses up that provider's offer to its own.
  claim if answer is :applied and is_sound(old network) and jobs_are_sound(old self, old network) {
    (old @jobs).row(key) is some(job)
      and is_already_so(job.order.action.value, own_service(network, key.0, job.order.serial.text))
      and if job.order.action.value is :take_over(_) {
        (old network.offers).row(job.order.serial.text) is some(offer)
          and (old network.terminals).row(job.order.serial.text)?.provider == some(offer.from)
          and offer.to == key.0
          and network.offers.row(job.order.serial.text) is none
      } else {
        not is_anothers(old network, key.0, job.order.serial.text)
      }
  }

  // Of the jobs that are applied, just a reconfiguration leaves its terminal's offer standing.
  claim if answer is :applied and jobs_are_sound(old self, old network) {
    (old @jobs).row(key) is some(job)
      and network.offers.differs_only_at(old network.offers, job.order.serial.text)
      and network.offers.row(job.order.serial.text)
        == if job.order.action.value is :reconfigure(_) {
          (old network.offers).row(job.order.serial.text)
        } else {
          none
        }
  }

  // However it ends, it hands its place to the next in line.
  claim before Backlog.add(_, _, added, _) { is_next(old self, key, added) }
  claim (Backlog.add called) == leads_others(old self, key)

  job = @jobs.get(key) else panic("a job is never removed")
  if job.status is not :running { panic("only a running job gets an answer") }

  reservation = network.take_pending(job.order.serial.text)
  status: Status = match answer {
    :applied => {
      if reservation.change.from_provider is some(from) {
        @events.tell(from, :handed_over(Handover {
          serial: reservation.serial,
          to: key.0,
          at: tx.now,
        }))
      }

      :succeeded(Success { changed: true, service: network.commit(reservation) })
    }
    :rejected(reason) => {
      network.release(reservation)
      :failed(:rejected_by_controller(reason))
    }
  }

  @finish(edit tx, key, job, status)
}

// Also takes the job out of its line, and if it was at the front, lets the next one run.
fn Book.finish(edit self, edit tx: Tx, key: JobKey, job: Job, status: Status) {
  @set_status(edit tx, key, job, status)
  if @lines.leave(key.0, job.order.serial.text, job.position) is some(next) {
    @backlog.add(edit tx, (key.0, next), @jobs)
  }
}

// Whether the job is first in its line, and has another behind it.
spec fn leads_others(book: Book, key: JobKey) -> Bool {
  book.jobs.row(key) is some(job) and is_first(book, key.0, job) and any position: Int {
    position > job.position
      and book.lines.ids.row((key.0, job.order.serial.text, position)) is not none
  }
}

// Whether `next` is behind the job in its line, with none between them.
spec fn is_next(book: Book, key: JobKey, next: JobKey) -> Bool {
  book.jobs.row(key) is some(job) and next.0 == key.0 and any position: Int {
    position > job.position
      and book.lines.ids.row((key.0, job.order.serial.text, position)) == some(next.1)
      and every between: Int {
        if job.position < between < position {
          book.lines.ids.row((key.0, job.order.serial.text, between)) is none
        }
      }
  }
}

fn Book.set_status(edit self, edit tx: Tx, key: JobKey, job: Job, status: Status) {
  @save(key, Job { ..job, status, updated_at: tx.now })
}

fn Book.save(edit self, key: JobKey, job: Job) {
  (provider, id) = key
  @jobs.put(key, job)
  @events.tell(provider, :job(id, job))
}
