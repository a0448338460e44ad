// What a job's run does to the book: it starts the job, and ends it as the controller answered.
// Only worker.stet may call these.
part of book

// What the controller is to do for a job.
pub data Command { order: Order, change: Change }
pub type Answer = applied | rejected(reason: Text)

// What there is to do in one try of a job's run.
pub type Work = send(Command) | nothing_to_send | legacy_run

// Every try of a job's run begins here. A legacy run starts nothing, and is to be replaced.
pub fn Book.begin_try(edit self, edit network: Network, edit tx: Tx, key: JobKey) -> Work {
  claim before Book.start(_, _, _, begun) { begun == key }
  claim match result {
    :send(command) => Book.start returned some(command)
    :nothing_to_send => Book.start returned none
    :legacy_run => Backlog.is_legacy_run(key: key) returned true and Book.start never called
  }

  if @backlog.is_legacy_run(key, @jobs) { return :legacy_run }
  started = @start(edit network, edit tx, key)
  @backlog.note_try(edit tx, key, @jobs)
  if started is some(command) { :send(command) } else { :nothing_to_send }
}

// Gives a job a place in the backlog as its legacy run is removed, unless it has been cancelled
// since that was tried.
pub fn Book.replace_legacy_run(edit self, edit tx: Tx, key: JobKey) {
  claim (Backlog.add(key: key) called)
    == ((old @jobs).row(key)?.status is some(:queued) and (old @backlog).untried.row(key) is none)

  if @backlog.is_legacy_run(key, @jobs) { @backlog.add(edit tx, key, @jobs) }
}

// Returns the job's command, or none if it has ended without needing one. A run can be tried many
// times, so for a job that's already running, this returns the same command again.
fn Book.start(edit self, edit network: Network, edit tx: Tx, key: JobKey) -> Command? {
  claim if is_sound(old network) { is_sound(network) }
  claim if jobs_are_sound(old self, old network) { jobs_are_sound(self, network) }
  claim identical(network.terminals, old network.terminals)
  claim identical(network.offers, old network.offers)
  claim if result is none { identical(network, old network) }

  // What `begin` requires is always so, and no job overtakes another in its line.
  claim before Network.begin(current, provider, serial, action, _) {
    if jobs_are_sound(old self, old network) {
      current.knows(action)
        and current.pending.row(serial)?.provider != some(provider)
        and (old @jobs).row(key) is some(job)
        and is_first(old self, key.0, job)
    }
  }

  // A job only ever starts on its own provider's terminal, or to take up a standing offer.
  claim if (old @jobs).row(key) is some(job) and job.status is :queued and result is not none {
    network.terminals.row(job.order.serial.text) is not some(terminal)
      or terminal.provider == key.0
      or (job.order.action.value is :take_over(_)
        and is_offered(network, key.0, job.order.serial.text, old tx.now))
  }

  // A job that has finished changes nothing and has nothing to send.
  claim if (old @jobs).row(key) is some(job) and job.status is :succeeded(_) | :failed(_) {
    result is none and identical(self, old self)
  }

  // A job's first start ends it or reserves for it, as its order and the network call for.
  claim @jobs.differs_only_at(old @jobs, key)
  claim if (old @jobs).row(key) is some(job) and job.status is :queued and is_sound(old network) {
    (serial, action) = (job.order.serial.text, job.order.action.value)
    own = own_service(old network, key.0, serial)
    match @jobs.row(key)?.status {
      some(:succeeded(success)) => result is none
        and is_already_so(action, own)
        and success == Success { changed: false, service: own }
      some(:failed(:refused(refusal))) => result is none
        and not is_already_so(action, own)
        and is_true_reason(refusal, old network, key.0, serial, action, old tx.now)
      some(:running) => result is some(command)
        and carries_out(command.change, action)
        and command.change.from == network.terminals.row(serial)?.service
        and command.change.provider == key.0
      else => false
    }
  }

  // A job that ends here hands its place to the next in line.
  claim before Backlog.add(_, _, added, _) { is_next(old self, key, added) }
  claim (Backlog.add called)
    == (leads_others(old self, key)
      and result is none
      and (old @jobs).row(key)?.status is some(:queued))

  // A command is the job's order and the change that's pending, which is what `settle` commits.
  claim if result is some(command) {
    (old @jobs).row(key)?.order == some(command.order)
      and network.pending.row(command.order.serial.text) == some(command.change)
  }

  claim if (old @jobs).row(key)?.status is some(:running) {
    result is not none and identical(self, old self) and identical(network, old network)
  }

  job = @jobs.get(key) else panic("a job is never removed")
  (provider, serial) = (key.0, job.order.serial.text)
  if job.status is :queued and @lines.front_of(provider, serial)?.0 != some(job.position) {
    panic("only the first job of a line has a run")
  }

  match job.status {
    :succeeded(_) | :failed(_) => none
    :running => {
      change = network.pending.get(serial) else panic("a running job has a pending change")
      Command { order: job.order, change }
    }
    // allow(slow-guard): it's three lookups, and only rows that were damaged could fail it.
    :queued => match network.begin(provider, serial, job.order.action.value, tx.now) {
      :reserved(change) => {
        @set_status(edit tx, key, job, :running)
        Command { order: job.order, change }
      }
      :already_so(service) => {
        @finish(edit tx, key, job, :succeeded(Success { changed: false, service }))
        none
      }
      :refused(refusal) => {
        @finish(edit tx, key, job, :failed(:refused(refusal)))
        none
      }
    }
  }
}

// Ends a running job as the controller answered. The status is saved in the same change as the
// reservation ends, so nobody can see one without the other. So is the old provider's event, if the
// job took a terminal over.
pub fn Book.settle(edit self, edit network: Network, edit tx: Tx, key: JobKey, answer: Answer) {
  claim if is_sound(old network) { is_sound(network) }
  claim if jobs_are_sound(old self, old network) { jobs_are_sound(self, network) }
  claim @jobs.differs_only_at(old @jobs, key)
  claim @jobs.row(key) is some(job) and network.pending.row(job.order.serial.text) is none
  claim if answer is :applied {
    @jobs.row(key) is some(job)
      and (old network.pending).row(job.order.serial.text) is some(change)
      and job.status == :succeeded(Success { changed: true, service: change.to })
      and network.terminals.differs_only_at(old network.terminals, job.order.serial.text)
      and match network.terminals.row(job.order.serial.text) {
        some(terminal) =>
          change.to == some(terminal.service) and terminal.provider == change.provider
        none => change.to is none
      }
  }

  claim if answer is :rejected(_) {
    @jobs.row(key)?.status is some(:failed(_))
      and identical(network.terminals, old network.terminals)
      and identical(network.offers, old network.offers)
  }

  // A job that succeeds leaves its provider with what it ordered. Only a take-over takes anyone's
  // terminal, and it uses up that provider's offer to its own.
  claim if answer is :applied and is_sound(old network) and jobs_are_sound(old self, old network) {
    (old @jobs).row(key) is some(job)
      and is_already_so(job.order.action.value, own_service(network, key.0, job.order.serial.text))
      and if job.order.action.value is :take_over(_) {
        (old network.offers).row(job.order.serial.text) is some(offer)
          and (old network.terminals).row(job.order.serial.text)?.provider == some(offer.from)
          and offer.to == key.0
          and network.offers.row(job.order.serial.text) is none
      } else {
        not is_anothers(old network, key.0, job.order.serial.text)
      }
  }

  // Of the jobs that are applied, just a reconfiguration leaves its terminal's offer standing.
  claim if answer is :applied and jobs_are_sound(old self, old network) {
    (old @jobs).row(key) is some(job)
      and network.offers.differs_only_at(old network.offers, job.order.serial.text)
      and network.offers.row(job.order.serial.text)
        == if job.order.action.value is :reconfigure(_) {
          (old network.offers).row(job.order.serial.text)
        } else {
          none
        }
  }

  // However it ends, it hands its place to the next in line.
  claim before Backlog.add(_, _, added, _) { is_next(old self, key, added) }
  claim (Backlog.add called) == leads_others(old self, key)

  job = @jobs.get(key) else panic("a job is never removed")
  if job.status is not :running { panic("only a running job gets an answer") }

  reservation = network.take_pending(job.order.serial.text)
  status: Status = match answer {
    :applied => {
      if reservation.change.from_provider is some(from) {
        @events.tell(from, :handed_over(Handover {
          serial: reservation.serial,
          to: key.0,
          at: tx.now,
        }))
      }

      :succeeded(Success { changed: true, service: network.commit(reservation) })
    }
    :rejected(reason) => {
      network.release(reservation)
      :failed(:rejected_by_controller(reason))
    }
  }

  @finish(edit tx, key, job, status)
}
