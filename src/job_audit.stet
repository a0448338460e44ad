// What it means for the jobs to agree with the pending changes, and how jobs and their counts may
// change. Like audit.stet, it's kept apart from the modules that edit them, so that one slip can't
// change both.
import ./book { Book }
import ./job { Job, JobKey }
import ./network { Network }
import ./promises { carries_out }

pub spec fn jobs_are_sound(book: Book, network: Network) -> Bool {
  lines_are_sound(book)
    and every key: JobKey {
      if book.jobs.row(key) is some(job) { job_is_sound(book, network, key, job) }
    }
    and every serial: Text {
      if network.pending.row(serial) is some(change) {
        any id: Text { runs_for(book.jobs.row((change.provider, id)), serial) }
      }
    }
}

// A line has only its own provider's unfinished jobs for its serial.
spec fn lines_are_sound(book: Book) -> Bool {
  every provider: Text, serial: Text, position: Int {
    if book.lines.ids.row((provider, serial, position)) is some(id) {
      book.jobs.row((provider, id)) is some(job)
        and job.status is :queued | :running
        and job.order.serial.text == serial
        and job.position == position
        and position >= 0
    }
  }
}

// An unfinished job is in its line, and a running one is at the front with its change pending.
spec fn job_is_sound(book: Book, network: Network, key: JobKey, job: Job) -> Bool {
  (serial, action) = (job.order.serial.text, job.order.action.value)
  is_waiting =
    book.lines.ids.row((key.0, serial, job.position)) == some(key.1) and network.knows(action)
  match job.status {
    :succeeded(_) | :failed(_) => true
    :queued => is_waiting
    :running => is_waiting
      and is_first(book, key.0, job)
      and network.pending.row(serial) is some(change)
      and change.provider == key.0
      and carries_out(change, action)
  }
}

pub spec fn is_first(book: Book, provider: Text, job: Job) -> Bool {
  every position: Int {
    if position < job.position {
      book.lines.ids.row((provider, job.order.serial.text, position)) is none
    }
  }
}

spec fn runs_for(job: Job?, serial: Str) -> Bool {
  job is some(found) and found.status is :running and found.order.serial.text == serial
}

pub spec fn only_queued_are_cancelled(old_book: Book, book: Book) -> Bool {
  every key: JobKey {
    if book.jobs.row(key)?.status is some(:failed(:cancelled)) {
      old_book.jobs.row(key)?.status is some(:queued | :failed(:cancelled))
    }
  }
}

pub fn finished_are_fixed(old_book: Book, book: Book) -> Bool {
  book.jobs.all_old_rows(old_book.jobs, job => job.status is :queued | :running)
}

// No job is removed or given another order, and none that has started is queued again.
pub fn jobs_go_on(old_book: Book, book: Book) -> Bool {
  book.jobs.all_changes(old_book.jobs, (_, was, now) => {
    earlier = was else return true
    now is some(job)
      and job.order == earlier.order
      and (earlier.status is :queued or job.status is not :queued)
  })
}

pub fn new_jobs_are_counted(old_book: Book, book: Book) -> Bool {
  book.jobs.all_changes(old_book.jobs, ((provider, _), was, now) => {
    job = now else return true
    was is not none
      or book.daily_counts.on(provider, job.submitted_at)
        > old_book.daily_counts.on(provider, job.submitted_at)
  })
}

pub fn counts_never_fall(old_book: Book, book: Book) -> Bool {
  book.daily_counts.by_day.all_changes(old_book.daily_counts.by_day, (_, was, now) => {
    (now else 0) >= (was else 0)
  })
}

// Tests, as the server runs, that each job and pending change that was edited has its counterpart.
pub fn reservations_hold_since(
  old_book: Book,
  old_network: Network,
  book: Book,
  network: Network,
) -> Bool {
  book.jobs.all_changes(old_book.jobs, ((provider, id), was, now) => {
    job = now else return true
    serial = job.order.serial.text
    if job.status is :running {
      network.pending.get(serial)?.provider == some(provider)
        and first_in_line(book, provider, serial) == some(id)
    } else {
      was?.status != some(:running) or not network.pending.has(serial)
    }
  })
    and network.pending.all_changes(old_network.pending, (serial, was, now) => {
      (was is not some(ended) or not is_running(book, ended.provider, serial))
        and (now is not some(begun) or is_running(book, begun.provider, serial))
    })
}

fn is_running(book: Book, provider: Str, serial: Str) -> Bool {
  id = first_in_line(book, provider, serial) else return false
  book.jobs.get((provider, id))?.status is some(:running)
}

fn first_in_line(book: Book, provider: Str, serial: Str) -> Text? {
  book.lines.ids.all().under((provider, serial)).limit(1).values().pop()
}

// Every reservation belongs to one running job, which is its provider's and asked for that change.
pub proof fn reservation_has_one_job(book: Book, network: Network, serial: Text) {
  require jobs_are_sound(book, network)

  claim (network.pending.row(serial) is not none)
    == any key: JobKey { runs_for(book.jobs.row(key), serial) }

  claim every key: JobKey, other: JobKey {
    if runs_for(book.jobs.row(key), serial) and runs_for(book.jobs.row(other), serial) {
      key == other
    }
  }

  claim every key: JobKey {
    if runs_for(book.jobs.row(key), serial) {
      book.jobs.row(key) is some(job)
        and network.pending.row(serial) is some(change)
        and change.provider == key.0
        and carries_out(change, job.order.action.value)
    }
  }
}
