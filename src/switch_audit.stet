// What has to be so of a change in which a terminal passes to another provider. Like audit.stet,
// it's kept apart from the modules that make such changes, so that one slip can't change both.
import ./book { Book }
import ./network { Network, Terminal }

pub fn begin_on_standing_offers(before: Network, after: Network, now: Moment) -> Bool {
  after.pending.all_changes(before.pending, (serial, _, change) => {
    begun = change else return true
    begun.from_provider is none
      or (before.offers.get(serial) is some(offer)
        and offer.to == begun.provider
        and now < offer.expires_at)
  })
}

pub fn use_up_offers(before: Network, after: Network) -> Bool {
  all_switches(before, after, (serial, was, now) => {
    before.offers.get(serial) is some(offer)
      and offer.from == was.provider
      and offer.to == now.provider
      and not after.offers.has(serial)
  })
}

pub fn keep_their_places(before: Network, after: Network) -> Bool {
  all_switches(before, after, (_, was, now) => {
    now.service.port == was.service.port
      and now.service.slot.onu_id == was.service.slot.onu_id
      and now.service.slot.splitter_port == was.service.slot.splitter_port
  })
}

// The old provider's next event tells of the switch.
pub fn are_told(old_book: Book, before: Network, book: Book, after: Network) -> Bool {
  all_switches(before, after, (serial, was, now) => {
    next = (was.provider, old_book.events.latest(was.provider) + 1)
    book.events.by_number.get(next)?.news is some(:handed_over(told))
      and told.serial == serial
      and told.to == now.provider
  })
}

// Each new event that tells of a switch is true, and is its provider's only new event.
pub spec fn are_all_that_is_told(
  old_book: Book,
  before: Network,
  book: Book,
  after: Network,
) -> Bool {
  every provider: Text, number: Int {
    if old_book.events.by_number.row((provider, number)) is none
        and book.events.by_number.row((provider, number))?.news is some(:handed_over(told)) {
      before.terminals.row(told.serial)?.provider == some(provider)
        and after.terminals.row(told.serial)?.provider == some(told.to)
        and told.to != provider
        and every other: Int {
          other == number
            or book.events.by_number.row((provider, other))
              == old_book.events.by_number.row((provider, other))
        }
    }
  }
}

pub spec fn events_are_kept(old_book: Book, book: Book) -> Bool {
  every key: (Text, Int) {
    old_book.events.by_number.row(key) is none
      or book.events.by_number.row(key) == old_book.events.by_number.row(key)
  }
}

// Tests each terminal whose provider has changed, as it was and as it is.
fn all_switches(
  before: Network,
  after: Network,
  rule: fn(Str, Terminal, Terminal) -> Bool,
) -> Bool {
  after.terminals.all_changes(before.terminals, (serial, old_terminal, new_terminal) => {
    was = old_terminal else return true
    now = new_terminal else return true
    was.provider == now.provider or rule(serial, was, now)
  })
}
