// What it means for the ports to agree with the terminals and the pending changes, and how those
// may change. A `Port` keeps its own slots apart and within its limits, and this carries that over
// to the terminals.
//
// It shares no code with network.stet, so that one slip can't change both.
import ./network { Change, Network, Offer, Service, Terminal }
import ./ports { Slot }

// Every serial is accounted for on every port.
pub spec fn is_sound(network: Network) -> Bool {
  every serial: Text {
    serial_is_sound(network, serial, network.pending.row(serial))
  }
}

// The same, while one serial's change is out of the table, in a `Reservation`.
pub spec fn is_sound_with(network: Network, taken: Str, change: Change) -> Bool {
  network.pending.row(taken) is none and every serial: Text {
    serial_is_sound(
      network,
      serial,
      if serial == taken { some(change) } else { network.pending.row(serial) },
    )
  }
}

spec fn serial_is_sound(network: Network, serial: Str, change: Change?) -> Bool {
  terminal = network.terminals.row(serial)
  has_its_profile(network, terminal?.service)
    and has_its_profile(network, change?.to)
    and starts_from(change, terminal)
    and is_owners(network.offers.row(serial), terminal)
    and has_its_offer(change, network.offers.row(serial))
    and every port: Text {
      accounts_for(port, network.ports.row(port)?.slots.get(serial), terminal?.service, change?.to)
    }
}

spec fn has_its_profile(network: Network, service: Service?) -> Bool {
  if service is some(placed) {
    network.profiles.row(placed.profile)?.mbps == some(placed.slot.mbps)
  }
}

// A pending change starts from what the terminal has, and from the provider that has it.
fn starts_from(change: Change?, terminal: Terminal?) -> Bool {
  pending = change else return true
  match terminal {
    some(owned) => (pending.from_provider else pending.provider) == owned.provider
      and pending.from == some(owned.service)
    none => pending.from is none
  }
}

// An offer is from its terminal's provider to another, and names the port that the terminal is on.
fn is_owners(offer: Offer?, terminal: Terminal?) -> Bool {
  made = offer else return true
  terminal is some(owned)
    and made.from == owned.provider
    and made.to != owned.provider
    and made.port == owned.service.port
}

// For as long as a take-over is pending, it has the offer to its provider, and stays on that port.
fn has_its_offer(change: Change?, offer: Offer?) -> Bool {
  pending = change else return true
  pending.from_provider is none
    or (offer is some(made) and made.to == pending.provider and pending.to?.port == some(made.port))
}

// A port holds for a serial exactly what it has in service there or reserved there. If it has both,
// they're one ID and one splitter port, with the larger share of capacity.
fn accounts_for(port: Str, held: Slot?, live: Service?, reserved: Service?) -> Bool {
  match (part_on(port, live), part_on(port, reserved)) {
    (some(a), some(b)) =>
      b == Slot { ..a, mbps: b.mbps } and held == some(Slot { ..a, mbps: max(a.mbps, b.mbps) })
    (only, none) | (none, only) => held == only
  }
}

fn part_on(port: Str, service: Service?) -> Slot? {
  if service?.port == some(port) { service?.slot } else { none }
}

// `all_old_rows` asks about each row that was edited or removed, and this allows none of them. So a
// profile can only be added.
pub fn profiles_are_fixed(before: Network, after: Network) -> Bool {
  after.profiles.all_old_rows(before.profiles, _ => false)
}

// A pending change may only begin or end, so the one that a job commits is the one that each of its
// tries sent.
pub fn pending_are_fixed(before: Network, after: Network) -> Bool {
  after.pending.all_changes(before.pending, (_, was, now) => was is none or now is none)
}

// A terminal changes only as its pending change says, and that ends as it does.
pub fn only_by_commit(before: Network, after: Network) -> Bool {
  after.terminals.all_changes(before.terminals, (serial, _, terminal) => {
    before.pending.get(serial) is some(change)
      and not after.pending.has(serial)
      and terminal?.service == change.to
      and (terminal is not some(owned) or owned.provider == change.provider)
  })
}

// Tests that the ports agree with each row that a change edited, as the server runs.
pub fn holds_since(before: Network, after: Network) -> Bool {
  after.terminals.all_changes(before.terminals, (serial, was, now) => {
    holds_at(after, serial, [was?.service, now?.service])
  })
    and after.pending.all_changes(before.pending, (serial, was, now) => {
      holds_at(after, serial, [was?.to, now?.to])
    })
    and after.offers.all_changes(before.offers, (serial, _, _) => holds_at(after, serial, []))
    and after.ports.all_changes(before.ports, (name, was, now) => {
      (old_slots, new_slots) = (was?.slots else Map(), now?.slots else Map())
      old_slots.all(
        (serial, slot) => new_slots.get(serial) == some(slot) or holds_on(after, serial, name)
      ) and new_slots.all((serial, _) => old_slots.has(serial) or holds_on(after, serial, name))
    })
}

fn holds_at(network: Network, serial: Str, services: [Service?]) -> Bool {
  starts_from(network.pending.get(serial), network.terminals.get(serial))
    and is_owners(network.offers.get(serial), network.terminals.get(serial))
    and has_its_offer(network.pending.get(serial), network.offers.get(serial))
    and services.all(
      service => service is not some(placed) or holds_on(network, serial, placed.port)
    )
}

fn holds_on(network: Network, serial: Str, port: Str) -> Bool {
  held = network.ports.get(port)?.slots.get(serial)
  accounts_for(port, held, network.terminals.get(serial)?.service, network.pending.get(serial)?.to)
}

// What soundness means for subscribers.
pub proof fn terminals_never_collide(network: Network, serial: Text, other_serial: Text) {
  require is_sound(network)

  // Each terminal's ID and splitter port are in range, and the port counts all of its profile.
  claim if network.terminals.row(serial)?.service is some(service) {
    network.ports.row(service.port) is some(port)
      and port.limits.first_onu_id <= service.slot.onu_id <= port.limits.last_onu_id
      and service.slot.splitter_port <= port.limits.splitter_ports
      and port.slots.get(serial) is some(held)
      and network.profiles.row(service.profile) is some(profile)
      and profile.mbps <= held.mbps
  }

  // No other terminal on that port has either.
  claim if serial != other_serial
      and network.terminals.row(serial)?.service is some(a)
      and network.terminals.row(other_serial)?.service is some(b)
      and a.port == b.port {
    a.slot.onu_id != b.slot.onu_id and a.slot.splitter_port != b.slot.splitter_port
  }
}

// Unless a change is pending, a serial holds nothing but its terminal's one slot.
pub proof fn nothing_else_is_held(network: Network, serial: Text, name: Text) {
  require is_sound(network) and network.pending.row(serial) is none

  claim if network.ports.row(name)?.slots.get(serial) is some(held) {
    network.terminals.row(serial)?.service is some(service)
      and service.port == name
      and service.slot == held
  }
}
