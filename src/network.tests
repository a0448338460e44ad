import ./orders { NewPort, NewProfile }

// A world small enough for random steps to collide. Port "ids" runs out of IDs first, port "legs"
// of splitter ports, and either can run out of capacity.
table TestPort | limits: Limits {
  ids          | Limits { first_onu_id: 7, last_onu_id: 8, splitter_ports: 4, capacity_mbps: 100 }
  legs         | Limits { first_onu_id: 0, last_onu_id: 9, splitter_ports: 2, capacity_mbps: 100 }
}

table TestProfile | mbps: Mbps {
  slow            | 20
  fast            | 70
}

type Who = acme | bolt
type TestSerial = a | b | c
type Wish = activate(TestPort, TestProfile) | reconfigure(TestProfile) | move(TestPort) | remove
type Step = begin(Who, TestSerial, Wish) | commit(TestSerial) | release(TestSerial)

fn small_network() -> Network {
  var network = Network()
  for port in TestPort.all { expect network.define_port(port.name, port.limits) }
  for profile in TestProfile.all {
    expect network.define_profile(profile.name, Profile { mbps: profile.mbps })
  }

  network
}

// The model is a plain list of lines, each in service or reserved, and keeps nothing for each port.
data Line { who: Who, serial: TestSerial, port: TestPort, profile: TestProfile }
data Model { live: List<Line> = [], reserved: List<Line> = [], busy: Map<TestSerial, Who> = Map() }

fn Model.used_by(self, serial: TestSerial, port: TestPort) -> Int {
  lines = (@live + @reserved).filter(line => line.serial == serial and line.port == port)
  lines.map(line => Int(line.profile.mbps)).max() else 0
}

fn Model.begin(edit self, who: Who, serial: TestSerial, wish: Wish) -> Text {
  mine = @live.filter(line => line.serial == serial and line.who == who).pop()
  wanted: Line? = match (wish, mine) {
    (:activate(port, profile), _) => Line { who, serial, port, profile }
    (:reconfigure(profile), some(line)) => Line { ..line, profile }
    (:move(port), some(line)) => Line { ..line, port }
    (:remove, _) => none
    else => return "not_active"
  }

  if wanted == mine { return "already_so" }
  if wish is :activate(_, _) {
    if mine is not none { return "already_active" }
    if @busy.has(serial) or @live.any(line => line.serial == serial) { return "serial_taken" }
  }

  if wanted is some(line) {
    others =
      TestSerial.all.filter(other => other != serial).map(other => @used_by(other, line.port))
    if others.sum() + line.profile.mbps > 100 { return "no_capacity" }
    if others.count(mbps => mbps > 0) == 2 {
      return if line.port is :ids { "no_onu_id" } else { "no_splitter_port" }
    }

    @reserved.push(line)
  }

  @busy[serial] = who
  "reserved"
}

fn Model.end(edit self, serial: TestSerial, is_applied: Bool) {
  if is_applied {
    @live.retain(line => line.serial != serial)
    @live.append(@reserved.filter(line => line.serial == serial))
  }

  @reserved.retain(line => line.serial != serial)
  _ = @busy.swap_remove(serial)
}

fn Wish.action(self) -> Action {
  match self {
    :activate(port, profile) => :activate(Target { port: port.name, profile: profile.name })
    :reconfigure(profile) => :reconfigure(NewProfile { profile: profile.name })
    :move(port) => :move(NewPort { port: port.name })
    :remove => :remove
  }
}

fn Start.word(self) -> Text {
  match self {
    :already_so(_) => "already_so"
    :reserved(_) => "reserved"
    :refused(:serial_taken) => "serial_taken"
    :refused(:no_offer) => "no_offer"
    :refused(:terminal_busy) => "terminal_busy"
    :refused(:misfit(misfit)) => misfit.name
    :refused(:shortage(shortage)) => shortage.name
  }
}

fn compare_with_model(steps: [Step]) {
  var network = small_network(), model = Model {}
  for step in steps {
    before = copy network
    match step {
      :begin(who, serial, wish) => if model.busy.get(serial) != some(who) {
        start = network.begin(who.name, serial.name, wish.action(), Moment.epoch())
        expect start.word() == model.begin(who, serial, wish)
      }
      :commit(serial) => if model.busy.has(serial) {
        _ = network.commit(network.take_pending(serial.name))
        model.end(serial, is_applied: true)
      }
      :release(serial) => if model.busy.has(serial) {
        network.release(network.take_pending(serial.name))
        model.end(serial, is_applied: false)
      }
    }

    expect audit.holds_since(before, network)
    expect network.terminals.size() == model.live.size
    for line in model.live {
      target = network.service_of(line.who.name, line.serial.name)?.target()
      expect target == some(Target { port: line.port.name, profile: line.profile.name })
    }

    for port in TestPort.all {
      slots = (network.ports.get(port.name) else panic("it was defined")).slots
      for serial in TestSerial.all {
        expect (slots.get(serial.name)?.mbps else 0) == model.used_by(serial, port)
      }
    }
  }
}

test "the network agrees with a plain list" (steps: List<Step>) { compare_with_model(steps) }

test "it also agrees when a port starts out full" (port: TestPort, steps: List<Step>) {
  filling: List<Step> = [
    :begin(:acme, :a, :activate(port, :slow)),
    :commit(:a),
    :begin(:acme, :b, :activate(port, :slow)),
    :commit(:b),
  ]
  compare_with_model(filling + steps)
}

// Returns whether the audit passes an edit that goes round this module's functions.
fn passes_audit(make_edit: fn(edit Network, Terminal)) -> Bool {
  var before = small_network()
  _ = before.begin("acme", "a", Wish.activate(:ids, :slow).action(), Moment.epoch())
  service = before.commit(before.take_pending("a")) else panic("it's an activation")
  var after = copy before
  make_edit(edit after, Terminal { provider: "acme", service })
  audit.holds_since(before, after)
}

test "the audit notices a port that disagrees with the terminals" {
  expect passes_audit((_, _) => {})
  expect not passes_audit((network, terminal) => network.terminals.put("twin", terminal))
  expect not passes_audit((network, _) => network.terminals.remove("a"))
  expect not passes_audit((network, _) => network.ports.put("ids", Port(TestPort.ids.limits)))

  // The serial gets a second ID, on another port.
  expect not passes_audit((network, _) => {
    _ = network.reserve("a", Target { port: "legs", profile: "slow" })
  })

  expect not passes_audit((network, terminal) => {
    network.pending.put("a", Change { provider: "bolt", from: terminal.service, to: none })
  })
}

test "the audit notices an offer that isn't its terminal's" {
  offer = Offer { port: "ids", from: "acme", to: "bolt", expires_at: Moment.epoch() }
  expect passes_audit((network, _) => network.offers.put("a", offer))
  expect not passes_audit((network, _) => network.offers.put("b", offer))

  wrong = each(
    Offer { ..offer, from: "third" },
    Offer { ..offer, to: "acme" },
    Offer { ..offer, port: "legs" },
  )
  expect not passes_audit((network, _) => network.offers.put("a", wrong))
}
