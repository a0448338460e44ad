import ./orders { NewPort, NewProfile }
import ./switch_audit

// A world small enough for random steps to collide. Port "ids" runs out of IDs first, port "legs"
// of splitter ports, and either can run out of capacity.
table TestPort | limits: Limits {
  ids          | Limits { first_onu_id: 7, last_onu_id: 8, splitter_ports: 4, capacity_mbps: 100 }
  legs         | Limits { first_onu_id: 0, last_onu_id: 9, splitter_ports: 2, capacity_mbps: 100 }
}

table TestProfile | mbps: Mbps {
  slow            | 20
  fast            | 70
}

type Who = acme | beta | gamma
type TestSerial = a | b | c

type Wish =
  | activate(TestPort, TestProfile)
  | reconfigure(TestProfile)
  | move(TestPort)
  | remove
  | take_over(TestProfile)

type Step =
  | begin(Who, TestSerial, Wish)
  | commit(TestSerial)
  | release(TestSerial)
  | offer(TestSerial, to: Who)
  | withdraw(TestSerial)
  | wait_15_days

fn small_network() -> Network {
  var network = Network()
  for port in TestPort.all { expect network.define_port(port.name, port.limits) }
  for profile in TestProfile.all {
    expect network.define_profile(profile.name, Profile { mbps: profile.mbps })
  }

  network
}

// The model is a plain list of lines, each in service or reserved, and keeps nothing for each port.
data Line { who: Who, serial: TestSerial, port: TestPort, profile: TestProfile }

data Model {
  live: List<Line> = [],
  reserved: List<Line> = [],
  busy: Map<TestSerial, Who> = Map(),
  offers: Map<TestSerial, (Who, Int)> = Map(),  // to whom, and on which day it was made
  day: Int = 0,
}

fn Model.line_of(self, serial: TestSerial) -> Line? {
  @live.filter(line => line.serial == serial).pop()
}

// Returns the terminal's provider, if that may make or withdraw an offer now.
fn Model.offerer(self, serial: TestSerial) -> Who? {
  owner = try @line_of(serial)?.who
  if (@busy.get(serial) else owner) == owner { owner } else { none }
}

fn Model.used_by(self, serial: TestSerial, port: TestPort) -> Int {
  lines = (@live + @reserved).filter(line => line.serial == serial and line.port == port)
  lines.map(line => Int(line.profile.mbps)).max() else 0
}

fn Model.begin(edit self, who: Who, serial: TestSerial, wish: Wish) -> Text {
  mine = @live.filter(line => line.serial == serial and line.who == who).pop()
  wanted: Line? = match (wish, mine) {
    (:activate(port, profile), _) => Line { who, serial, port, profile }
    (:reconfigure(profile), some(line)) => Line { ..line, profile }
    (:move(port), some(line)) => Line { ..line, port }
    (:remove, _) => none
    (:take_over(profile), some(line)) => return if line.profile == profile {
      "already_so"
    } else {
      "already_active"
    }
    (:take_over(profile), none) => {
      (to, made_on) = @offers.get(serial) else return "no_offer"
      if to != who or @day - made_on >= 30 { return "no_offer" }
      Line { ..(@line_of(serial) else panic("it's on offer")), who, profile }
    }
    else => return "not_active"
  }

  if wanted == mine { return "already_so" }
  if wish is :activate(_, _) {
    if mine is not none { return "already_active" }
    if @busy.has(serial) or @live.any(line => line.serial == serial) { return "serial_taken" }
  }

  if @busy.has(serial) { return "terminal_busy" }
  if wanted is some(line) {
    others =
      TestSerial.all.filter(other => other != serial).map(other => @used_by(other, line.port))
    if others.sum() + line.profile.mbps > 100 { return "no_capacity" }
    if others.count(mbps => mbps > 0) == 2 {
      return if line.port is :ids { "no_onu_id" } else { "no_splitter_port" }
    }

    @reserved.push(line)
  }

  @busy[serial] = who
  "reserved"
}

fn Model.end(edit self, serial: TestSerial, is_applied: Bool) {
  if is_applied {
    was = @line_of(serial)
    is_reconfigured =
      @reserved.any(line => was == some(Line { ..line, profile: was?.profile else line.profile }))
    if not is_reconfigured { _ = @offers.swap_remove(serial) }
    @live.retain(line => line.serial != serial)
    @live.append(@reserved.filter(line => line.serial == serial))
  }

  @reserved.retain(line => line.serial != serial)
  _ = @busy.swap_remove(serial)
}

fn Wish.action(self) -> Action {
  match self {
    :activate(port, profile) => :activate(Target { port: port.name, profile: profile.name })
    :reconfigure(profile) => :reconfigure(NewProfile { profile: profile.name })
    :move(port) => :move(NewPort { port: port.name })
    :remove => :remove
    :take_over(profile) => :take_over(NewProfile { profile: profile.name })
  }
}

fn Start.word(self) -> Text {
  match self {
    :already_so(_) => "already_so"
    :reserved(_) => "reserved"
    :refused(:serial_taken) => "serial_taken"
    :refused(:no_offer) => "no_offer"
    :refused(:terminal_busy) => "terminal_busy"
    :refused(:misfit(misfit)) => misfit.name
    :refused(:shortage(shortage)) => shortage.name
  }
}

fn compare_with_model(steps: [Step]) {
  var network = small_network(), model = Model {}
  for step in steps {
    before = copy network
    now = Moment.epoch() + 24h * model.day
    match step {
      :begin(who, serial, wish) => if model.busy.get(serial) != some(who) {
        start = network.begin(who.name, serial.name, wish.action(), now)
        expect start.word() == model.begin(who, serial, wish)
      }
      :commit(serial) => if model.busy.has(serial) {
        _ = network.commit(network.take_pending(serial.name))
        model.end(serial, is_applied: true)
      }
      :release(serial) => if model.busy.has(serial) {
        network.release(network.take_pending(serial.name))
        model.end(serial, is_applied: false)
      }
      :offer(serial, to) => if model.offerer(serial) is some(owner) and owner != to {
        _ = network.make_offer(owner.name, serial.name, to.name, now)
        model.offers[serial] = (to, model.day)
      }
      :withdraw(serial) => if model.offerer(serial) is some(owner) {
        network.withdraw_offer(owner.name, serial.name)
        _ = model.offers.swap_remove(serial)
      }
      :wait_15_days => model.day += 15
    }

    expect audit.holds_since(before, network)
    expect network.terminals.size() == model.live.size
    for line in model.live {
      target = network.service_of(line.who.name, line.serial.name)?.target()
      expect target == some(Target { port: line.port.name, profile: line.profile.name })
    }

    expect switch_audit.use_up_offers(before, network)
      and switch_audit.keep_their_places(before, network)
    for serial in TestSerial.all {
      expect network.offers.get(serial.name)?.to == model.offers.get(serial)?.0.name
      expect network.is_being_taken_over(serial.name)
        == (model.line_of(serial) is not none and model.offerer(serial) is none)
    }

    for port in TestPort.all {
      slots = (network.ports.get(port.name) else panic("it was defined")).slots
      for serial in TestSerial.all {
        expect (slots.get(serial.name)?.mbps else 0) == model.used_by(serial, port)
      }
    }
  }
}

test "the network agrees with a plain list" (steps: List<Step>) { compare_with_model(steps) }

test "the network agrees with a plain list when a port starts out full" (
  port: TestPort,
  steps: List<Step>,
) {
  filling: List<Step> = [
    :begin(:acme, :a, :activate(port, :slow)),
    :commit(:a),
    :begin(:acme, :b, :activate(port, :slow)),
    :commit(:b),
  ]
  compare_with_model(filling + steps)
}

// Each terminal is on offer to beta, who may already be taking the first over.
test "the network agrees with a plain list when switches are under way" (
  port: TestPort,
  profile: TestProfile,
  is_begun: Bool,
  steps: List<Step>,
) {
  var opening = List<Step>()
  for serial in TestSerial.all {
    opening.extend([
      :begin(:acme, serial, :activate(port, :slow)),
      :commit(serial),
      :offer(serial, :beta),
    ])
  }

  if is_begun { opening.push(:begin(:beta, :a, :take_over(profile))) }
  closing = TestSerial.all.flat_map(serial => [
    Step.begin(:beta, serial, :take_over(profile)),
    :commit(serial),
  ])
  compare_with_model(opening + steps + closing)
}

test "an offer stands until the very moment that it expires" {
  var network = small_network()
  _ = network.begin("acme", "a", Wish.activate(:ids, :slow).action(), Moment.epoch())
  _ = network.commit(network.take_pending("a"))
  _ = network.make_offer("acme", "a", "beta", Moment.epoch())
  (action, end) = (Wish.take_over(:slow).action(), Moment.epoch() + 720h)
  expect network.begin("beta", "a", action, end) is :refused(:no_offer)
  expect network.begin("beta", "a", action, end - 1us) is :reserved(_)
}

// Returns whether the audit passes an edit that goes round this module's functions.
fn passes_audit(make_edit: fn(edit Network, Terminal)) -> Bool {
  var before = small_network()
  _ = before.begin("acme", "a", Wish.activate(:ids, :slow).action(), Moment.epoch())
  service = before.commit(before.take_pending("a")) else panic("it's an activation")
  var after = copy before
  make_edit(edit after, Terminal { provider: "acme", service })
  audit.holds_since(before, after)
}

test "the audit notices a port that disagrees with the terminals" {
  expect passes_audit((_, _) => {})
  expect not passes_audit((network, terminal) => network.terminals.put("twin", terminal))
  expect not passes_audit((network, _) => network.terminals.remove("a"))
  expect not passes_audit((network, _) => network.ports.put("ids", Port(TestPort.ids.limits)))

  // The serial gets a second ID, on another port.
  expect not passes_audit((network, _) => {
    _ = network.reserve("a", Target { port: "legs", profile: "slow" })
  })

  expect not passes_audit((network, terminal) => {
    network.pending.put("a", Change { provider: "beta", from: terminal.service, to: none })
  })
}

test "the audit notices an offer that isn't its terminal's" {
  offer = Offer { port: "ids", from: "acme", to: "beta", expires_at: Moment.epoch() }
  expect passes_audit((network, _) => network.offers.put("a", offer))
  expect not passes_audit((network, _) => network.offers.put("b", offer))

  wrong = each(
    Offer { ..offer, from: "gamma" },
    Offer { ..offer, to: "acme" },
    Offer { ..offer, port: "legs" },
  )
  expect not passes_audit((network, _) => network.offers.put("a", wrong))
}

test "the audit notices a take-over that has no offer to its provider" {
  to = each("beta", "gamma")
  passes = passes_audit((network, terminal) => {
    _ = network.make_offer("acme", "a", to, Moment.epoch())
    service = terminal.service
    network.pending.put("a", Change {
      provider: "beta",
      from: service,
      to: service,
      from_provider: "acme",
    })
  })

  expect passes == (to == "beta")
}
