// The operator's network, and who holds what on it. Only this module edits these tables.
//
// A terminal changes in two steps, with a call to the controller between them. `begin` reserves
// what the change needs and saves it as pending. `take_pending` later turns that into a
// `Reservation`, which the compiler won't let go of until it's committed or released.
import server/store
import ./audit { is_sound, is_sound_with }
import ./names { Name }
import ./orders { Action, Misfit, Target }
import ./ports { Limits, Mbps, Port, Shortage, Slot }
import ./promises { carries_out, is_already_so, is_offered, is_true_reason, own_service }

pub data Profile { mbps: Mbps }

// A terminal's place on the network.
pub data Service { port: Name, profile: Name, slot: Slot }

fn Service.target(self) -> Target { Target { port: @port, profile: @profile } }

pub data Terminal { provider: Text, service: Service }
pub data TerminalIndexes { provider: store.Index<Text> }

pub TerminalIndexes is store.Indexes<Text, Terminal> {
  fn add_keys(edit self, _serial: Text, terminal: Terminal) { @provider.add(terminal.provider) }
}

// `from` is none for an activation, and `to` is none for a removal. In a take-over, the terminal is
// `from_provider`'s until the change is committed.
pub data Change { provider: Text, from: Service?, to: Service?, from_provider: Text? = none }

// A provider's consent to another's taking its terminal over. Nothing removes one as it expires,
// so test that at each use.
pub data Offer { port: Name, from: Text, to: Text, expires_at: Moment }
pub data OfferIndexes { party: store.Index<Text> }

pub OfferIndexes is store.Indexes<Text, Offer> {
  fn add_keys(edit self, _serial: Text, offer: Offer) {
    @party.add(offer.from)
    @party.add(offer.to)
  }
}

const offer_lifetime = 24h * 30

pub fn Offer.has_expired(self, now: Moment) -> Bool { now >= @expires_at }

// `terminals`, `pending` and `offers` are keyed by serial, so a serial has at most one of each.
pub type Network {
  pub readonly profiles: store.Table<Text, Profile> = store.Table(),
  pub readonly ports: store.Table<Text, Port> = store.Table(),
  pub readonly terminals: store.Table<Text, Terminal, store.InMemory, TerminalIndexes> =
    store.Table(),
  pub readonly pending: store.Table<Text, Change> = store.Table(),
  pub readonly offers: store.Table<Text, Offer, store.InMemory, OfferIndexes> = store.Table(),
}

pub Network is store.Tables { may edit }

pub fn Network.new() -> Network {
  claim is_sound(result)
  claim every serial: Text { result.pending.row(serial) is none }

  Network {}
}

// Returns false if the name belongs to a different profile. A profile never changes, since that
// would change what's committed on every port that uses it.
pub fn Network.define_profile(edit self, name: Str, profile: Profile) -> Bool {
  claim if is_sound(old self) { is_sound(self) }
  claim identical(@pending, old @pending) and knows_as_much(self, old self)

  if @profiles.get(name) is some(existing) { return existing == profile }
  @profiles.insert(name, profile)
  true
}

// Adds a port or changes its limits. Returns false if what's held on it doesn't fit them.
pub fn Network.define_port(edit self, name: Str, limits: Limits) -> Bool {
  claim if is_sound(old self) { is_sound(self) }
  claim identical(@pending, old @pending) and knows_as_much(self, old self)

  var port = @ports.get(name) else Port(limits)
  if not port.resize(limits) { return false }
  @ports.put(name, port)
  true
}

// Returns false if the action names a port or a profile that doesn't exist. Neither is ever
// removed.
pub fn Network.knows(self, action: Action) -> Bool {
  match action {
    :activate(target) => @ports.has(target.port) and @profiles.has(target.profile)
    :reconfigure(new) | :take_over(new) => @profiles.has(new.profile)
    :move(new) => @ports.has(new.port)
    :remove => true
  }
}

pub spec fn knows_as_much(now: Network, before: Network) -> Bool {
  every name: Text {
    (before.ports.row(name) is none or now.ports.row(name) is not none)
      and (before.profiles.row(name) is none or now.profiles.row(name) is not none)
  }
}

// To a provider, another's terminal looks like none at all.
pub fn Network.service_of(self, provider: Str, serial: Str) -> Service? {
  claim if result is not none { @terminals.row(serial)?.provider == some(provider) }
  claim result == own_service(self, provider, serial)

  terminal = try @terminals.get(serial)
  if terminal.provider == provider { terminal.service } else { none }
}

// While this is so, the terminal's offer is in use. It can't change, and its expiry doesn't count.
pub fn Network.is_being_taken_over(self, serial: Str) -> Bool {
  @pending.get(serial)?.from_provider is not none
}

// Replaces any earlier offer of the terminal.
pub fn Network.make_offer(edit self, provider: Str, serial: Str, to: Str, now: Moment) -> Offer {
  require to != provider and not @is_being_taken_over(serial)
  claim if is_sound(old self) { is_sound(self) }
  claim identical(self, Network { ..old self, offers: @offers })
  claim @offers.differs_only_at(old @offers, serial) and @offers.row(serial) == some(result)
  claim result.from == provider and result.to == to and result.expires_at == now + 720h

  service = @service_of(provider, serial) else panic("only its provider offers a terminal")
  offer = Offer { port: service.port, from: provider, to, expires_at: now + offer_lifetime }
  @offers.put(serial, offer)
  offer
}

pub fn Network.withdraw_offer(edit self, provider: Str, serial: Str) {
  require @service_of(provider, serial) is not none and not @is_being_taken_over(serial)
  claim if is_sound(old self) { is_sound(self) }
  claim identical(self, Network { ..old self, offers: @offers })
  claim @offers.differs_only_at(old @offers, serial) and @offers.row(serial) is none

  @offers.remove(serial)
}

pub type Refusal = misfit(Misfit) | shortage(Shortage) | serial_taken | no_offer | terminal_busy
pub type Start = already_so(Service?) | refused(Refusal) | reserved(Change)

// Reserves what the action needs. The terminal keeps what it has until the change is committed.
pub fn Network.begin(edit self, provider: Str, serial: Str, action: Action, now: Moment) -> Start {
  require @knows(action)

  // A provider's jobs for one serial run one at a time.
  require @pending.get(serial)?.provider != some(provider)
  claim if is_sound(old self) { is_sound(self) }
  claim if result is not :reserved(_) { identical(self, old self) }
  claim identical(@terminals, old @terminals) and identical(@offers, old @offers)
  claim @pending.differs_only_at(old @pending, serial) and knows_as_much(self, old self)

  // Nobody begins a change to another provider's terminal, except to take up a standing offer.
  claim if result is :reserved(change) and @terminals.row(serial) is some(terminal) {
    if action is :take_over(_) {
      is_offered(self, provider, serial, now) and change.from_provider == some(terminal.provider)
    } else {
      terminal.provider == provider
    }
  }

  // An action is refused only for a reason that's true, so one that fits is always reserved.
  spec own = own_service(old self, provider, serial)
  claim (result is :already_so(_)) == is_already_so(action, own)
  claim match result {
    :already_so(service) => service == own
    :refused(refusal) => if is_sound(old self) {
      is_true_reason(refusal, old self, provider, serial, action, now)
    }
    :reserved(change) => carries_out(change, action)
      and change.provider == provider
      and change.from == @terminals.row(serial)?.service
      and (old @pending).row(serial) is none
      and @pending.row(serial) == some(change)
  }

  // Without an offer, only an activation can tell another provider's terminal from none.
  claim if own is none {
    match action {
      :activate(_) => true
      :remove => result is :already_so(none)
      :reconfigure(_) | :move(_) => result is :refused(:misfit(:not_active))
      :take_over(_) => is_offered(self, provider, serial, now) or result is :refused(:no_offer)
    }
  }

  from = @service_of(provider, serial)
  if from is none and action is :take_over(new) {
    return @begin_take_over(provider, serial, new.profile, now)
  }

  current = from?.target()
  wanted = action.target(current) catch misfit { return :refused(:misfit(misfit)) }
  if wanted == current { return :already_so(from) }
  if from is none and (@pending.has(serial) or @terminals.has(serial)) {
    return :refused(:serial_taken)
  }

  if @pending.has(serial) { return :refused(:terminal_busy) }

  var change = Change { provider, from, to: none }
  if wanted is some(target) {
    change.to = @reserve(serial, target) catch shortage { return :refused(:shortage(shortage)) }
  }

  @pending.insert(serial, change)
  :reserved(change)
}

fn Network.begin_take_over(
  edit self,
  provider: Str,
  serial: Str,
  profile: Name,
  now: Moment,
) -> Start {
  offer = @offers.get(serial) else return :refused(:no_offer)
  if offer.to != provider or offer.has_expired(now) { return :refused(:no_offer) }
  if @pending.has(serial) { return :refused(:terminal_busy) }

  terminal = @terminals.get(serial) else panic("an offer ends with its terminal")
  target = Target { port: terminal.service.port, profile }
  to = @reserve(serial, target) catch shortage { return :refused(:shortage(shortage)) }
  change = Change { provider, from: terminal.service, to, from_provider: terminal.provider }
  @pending.insert(serial, change)
  :reserved(change)
}

fn Network.reserve(edit self, serial: Str, target: Target) -> Service {
  profile = @profiles.get(target.profile) else panic("a profile is never removed")
  var port = @ports.get(target.port) else panic("a port is never removed")
  held = port.hold(serial, profile.mbps)
  @ports.put(target.port, port)

  // During a downgrade, the port still holds the old profile's larger share.
  Service { port: target.port, profile: target.profile, slot: Slot { ..held, mbps: profile.mbps } }
}

// A change that's no longer pending, but whose ID, splitter port and capacity are still held.
pub unique type Reservation { pub readonly serial: Text, pub readonly change: Change } must finish

pub fn Network.take_pending(edit self, serial: Str) -> Reservation {
  claim result.serial == serial and not @pending.has(serial)
  claim (old @pending).row(serial) == some(result.change)
  claim @pending.differs_only_at(old @pending, serial) and knows_as_much(self, old self)
  claim if is_sound(old self) { is_sound_with(self, result.serial, result.change) }

  change = @pending.get(serial) else panic("a running job has a pending change")
  @pending.remove(serial)
  Reservation { serial, change }
}

// Gives the terminal what was reserved, frees what it had before, and returns its new service. Only
// a reconfiguration leaves its offer standing.
pub fn Network.commit(edit self, take reservation: Reservation) -> Service? {
  claim if is_sound_with(old self, reservation.serial, reservation.change) { is_sound(self) }
  claim result == reservation.change.to and @terminals.row(reservation.serial)?.service == result
  claim if @terminals.row(reservation.serial) is some(terminal) {
    terminal.provider == reservation.change.provider
  }

  claim @terminals.differs_only_at(old @terminals, reservation.serial)
  claim identical(@pending, old @pending) and knows_as_much(self, old self)

  Reservation { serial, change } = take reservation
  match change.to {
    some(service) => @terminals.put(serial, Terminal { provider: change.provider, service })
    none => @terminals.remove(serial)
  }

  if change.from_provider is not none or change.to?.port != change.from?.port {
    @offers.remove(serial)
  }

  @free_unused(serial, kept: change.to, dropped: change.from)
  change.to
}

// Frees what was reserved, and leaves the terminal as it was.
pub fn Network.release(edit self, take reservation: Reservation) {
  claim if is_sound_with(old self, reservation.serial, reservation.change) { is_sound(self) }
  claim identical(@terminals, old @terminals)
  claim identical(@pending, old @pending) and knows_as_much(self, old self)

  Reservation { serial, change } = take reservation
  @free_unused(serial, kept: change.from, dropped: change.to)
}

fn Network.free_unused(edit self, serial: Str, kept: Service?, dropped: Service?) {
  name = dropped?.port else return
  var port = @ports.get(name) else panic("a port is never removed")
  port.shrink(serial, slot_on(name, kept)?.mbps)
  @ports.put(name, port)
}

pub fn slot_on(port: Str, service: Service?) -> Slot? {
  if service is some(placed) and placed.port == port { placed.slot } else { none }
}
