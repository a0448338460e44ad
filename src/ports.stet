// One line-terminal port, and what each serial takes up on it.
import json { Json }
import server/store

pub type Mbps = Int where 1 <= it <= 1_000_000
pub type OnuId = Int where 0 <= it <= 65_535
pub type SplitterPort = Int where 1 <= it <= 256  // 1:256 is the largest split that PONs use.

// Terminal IDs run from the first to the last, and splitter ports from 1 to `splitter_ports`.
pub data Limits {
  first_onu_id: OnuId,
  last_onu_id: OnuId,
  splitter_ports: SplitterPort,
  capacity_mbps: Mbps,
} where first_onu_id <= last_onu_id, "first_onu_id can't be after last_onu_id"

pub Limits is Json

// What one serial takes up, whether that's committed or only reserved.
pub data Slot { onu_id: OnuId, splitter_port: SplitterPort, mbps: Mbps }

pub type Shortage = no_capacity | no_onu_id | no_splitter_port

// `slots` is keyed by serial.
pub type Port { pub readonly limits: Limits, pub readonly slots: Map<Text, Slot> = Map() }
  // No two serials share a terminal ID or a splitter port.
  // allow(slow-guard): a port has at most 256 slots, one for each splitter port.
  claim every serial, slot in @slots {
    every other_serial, other in @slots {
      if serial != other_serial {
        slot.onu_id != other.onu_id and slot.splitter_port != other.splitter_port
      }
    }
  }
  // Each is within the port's range.
  claim every _, slot in @slots {
    @limits.first_onu_id <= slot.onu_id <= @limits.last_onu_id
      and slot.splitter_port <= @limits.splitter_ports
  }
  // The port is never oversold.
  claim @slots.values().sum(slot => slot.mbps) <= @limits.capacity_mbps

pub Port is store.Row

pub fn Port.new(limits: Limits) -> Port { Port { limits } }

pub fn Port.used_mbps(self) -> Int { @slots.values().sum(slot => slot.mbps) }

// Gives the serial a slot of at least `mbps`. If it has one already, it keeps its ID and splitter
// port. Otherwise it gets the lowest that are free.
pub fn Port.hold(edit self, serial: Str, mbps: Mbps) -> Slot {
  claim @limits == old @limits and others_are_kept(old self, self, serial)
  claim if fails { identical(self, old self) }
  claim if succeeds { @slots.get(serial) == some(result) }
  claim if succeeds {
    match (old @slots).get(serial) {
      some(held) => result == Slot { ..held, mbps: max(held.mbps, mbps) }
      none => result.mbps == mbps
    }
  }

  // A serial is only turned away for what the port really lacks.
  claim if fails shortage { lacks(self, shortage, serial, mbps) }

  free_mbps = @limits.capacity_mbps - @used_mbps()
  slot = if @slots.get(serial) is some(held) {
    if mbps - held.mbps > free_mbps { fail Shortage.no_capacity }
    Slot { ..held, mbps: max(held.mbps, mbps) }
  } else {
    if mbps > free_mbps { fail Shortage.no_capacity }
    onu_id = @free_onu_id() else fail Shortage.no_onu_id
    splitter_port = @free_splitter_port() else fail Shortage.no_splitter_port
    Slot { onu_id, splitter_port, mbps }
  }

  @slots[serial] = slot
  slot
}

fn Port.free_onu_id(self) -> OnuId? {
  for id in @limits.first_onu_id..=@limits.last_onu_id {
    if @slots.all((_, slot) => slot.onu_id != id) { return id }
  }

  none
}

fn Port.free_splitter_port(self) -> SplitterPort? {
  for number in 1..=@limits.splitter_ports {
    if @slots.all((_, slot) => slot.splitter_port != number) { return number }
  }

  none
}

// Frees whatever the serial holds beyond `mbps`, or its whole slot if that's none.
pub fn Port.shrink(edit self, serial: Str, mbps: Mbps?) {
  require if mbps is some(kept) { @slots.get(serial) is some(held) and kept <= held.mbps }
  claim @limits == old @limits and others_are_kept(old self, self, serial)
  claim match (mbps, (old @slots).get(serial)) {
    (some(kept), some(held)) => @slots.get(serial) == some(Slot { ..held, mbps: kept })
    else => not @slots.has(serial)
  }

  if mbps is some(kept) and @slots.get(serial) is some(held) {
    @slots[serial] = Slot { ..held, mbps: kept }
  } else {
    _ = @slots.swap_remove(serial)
  }
}

// Returns false if what's held on the port doesn't fit the new limits.
pub fn Port.resize(edit self, limits: Limits) -> Bool {
  claim identical(@slots, old @slots)
  claim @limits == if result { limits } else { old @limits }

  fits = @used_mbps() <= limits.capacity_mbps and @slots.all((_, slot) => {
    limits.first_onu_id <= slot.onu_id <= limits.last_onu_id
      and slot.splitter_port <= limits.splitter_ports
  })

  if fits { @limits = limits }
  fits
}

// Whether the port has too little of something to give the serial a slot of `mbps`.
pub spec fn lacks(port: Port, shortage: Shortage, serial: Str, mbps: Mbps) -> Bool {
  (slots, limits) = (port.slots, port.limits)
  match shortage {
    :no_capacity => slots.values().sum(slot => slot.mbps) - (slots.get(serial)?.mbps else 0) + mbps
      > limits.capacity_mbps
    :no_onu_id => not slots.has(serial) and every id in limits.first_onu_id..=limits.last_onu_id {
      any _, slot in slots { slot.onu_id == id }
    }
    :no_splitter_port => not slots.has(serial) and every number in 1..=limits.splitter_ports {
      any _, slot in slots { slot.splitter_port == number }
    }
  }
}

spec fn others_are_kept(before: Port, after: Port, serial: Str) -> Bool {
  every other: Text {
    if other != serial { after.slots.get(other) == before.slots.get(other) }
  }
}
