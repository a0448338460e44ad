// What it means for the jobs to agree with the pending changes. Like audit.stet, it shares no code
// with the modules that edit them.
import ./book { Book, Job }
import ./network { Network }

// Tests, as the server runs, that each job and pending change that was edited has its counterpart.
pub fn reservations_hold_since(
  old_book: Book,
  old_network: Network,
  book: Book,
  network: Network,
) -> Bool {
  book.jobs.all_changes(old_book.jobs, ((provider, id), was, now) => {
    job = now else return true
    serial = job.order.serial.text
    if job.status is :running {
      network.pending.get(serial)?.provider == some(provider)
        and first_in_line(book, provider, serial) == some(id)
    } else {
      was?.status != some(:running) or not network.pending.has(serial)
    }
  })
    and network.pending.all_changes(old_network.pending, (serial, was, now) => {
      (was is not some(ended) or not is_running(book, ended.provider, serial))
        and (now is not some(begun) or is_running(book, begun.provider, serial))
    })
}

fn is_running(book: Book, provider: Str, serial: Str) -> Bool {
  id = first_in_line(book, provider, serial) else return false
  book.jobs.get((provider, id))?.status is some(:running)
}

fn first_in_line(book: Book, provider: Str, serial: Str) -> Text? {
  book.lines.all().under((provider, serial)).limit(1).values().pop()
}
