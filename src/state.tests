// These tests break each rule in `State.rules` on purpose. The routes never do, so nothing else
// would notice if a rule were weakened or removed.
import json
import ./network { Profile }
import ./orders { Order, Target }
import ./ports { Limits, Mbps }

fn broken_rule(before: State, after: State) -> Text? {
  var tx = saved_state.fake_tx("", Moment.epoch())
  saved_state.run_rules(before, after, edit tx)
  (tx.broken_rule?.text()).map(line => copy Str(line))
}

fn with_profile(mbps: Mbps) -> State {
  var state = State {}
  expect state.network.define_profile("home", Profile { mbps })
  state
}

test "a profile never changes" {
  expect broken_rule(State {}, with_profile(100)) is none
  expect broken_rule(with_profile(100), with_profile(200)) == "a profile never changes"
  expect broken_rule(with_profile(100), State {}) == "a profile never changes"
}

const limits = Limits { first_onu_id: 1, last_onu_id: 8, splitter_ports: 8, capacity_mbps: 1_000 }

test "a reservation can't be left half ended" {
  var before = with_profile(100)
  expect before.network.define_port("p", limits)
  _ = before.network.begin("acme", "A", :activate(Target { port: "p", profile: "home" }))

  var after = copy before
  reservation = after.network.take_pending("A")
  halfway = copy after
  after.network.release(reservation)
  expect broken_rule(before, halfway) == "ports hold just what's in service or reserved"
}

const key = ("acme", "j1")

// Returns a State in which one job is running.
fn with_running_job() -> State {
  var state = with_profile(100), tx = saved_state.fake_tx("", Moment.epoch())
  expect state.network.define_port("p", limits)
  order = json.decode<Order>(`{"action":"activate","serial":"A","port":"p","profile":"home"}`)
  _ = state.book.submit(edit tx, key, order)
  expect state.book.start(edit state.network, edit tx, key) is not none
  state
}

test "a job can't be reported as failed while its reservation stands, or run again afterward" {
  running = with_running_job()
  var failed = copy running, tx = saved_state.fake_tx("", Moment.epoch())
  failed.book.settle(edit failed.network, edit tx, key, :rejected("no light"))

  expect broken_rule(running, failed) is none
  unreleased = State { book: copy failed.book, network: copy running.network }
  expect broken_rule(running, unreleased) == "a job has a reservation just while it runs"
  expect broken_rule(failed, running) == "a finished job never changes"
}
