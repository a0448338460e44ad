// These tests break each rule in `State.rules` on purpose. The routes never do, so nothing else
// would notice if a rule were weakened or removed.
import json
import ./book { Answer }
import ./job { JobKey }
import ./job_helpers { activate, remove, take_over }
import ./network { Profile }
import ./orders { Order, Target }
import ./ports { Limits, Mbps }

fn broken_rule(before: State, after: State) -> Text? {
  var tx = saved_state.fake_tx("", Moment.epoch())
  saved_state.run_rules(before, after, edit tx)
  (tx.broken_rule?.text()).map(line => copy Str(line))
}

fn with_profile(mbps: Mbps) -> State {
  var state = State {}
  expect state.network.define_profile("home", Profile { mbps })
  state
}

test "a profile never changes" {
  expect broken_rule(State {}, with_profile(100)) is none
  expect broken_rule(with_profile(100), with_profile(200)) == "a profile never changes"
  expect broken_rule(with_profile(100), State {}) == "a profile never changes"
}

const limits = Limits { first_onu_id: 1, last_onu_id: 8, splitter_ports: 8, capacity_mbps: 1_000 }

test "a reservation can't be left half ended" {
  var before = with_profile(100)
  expect before.network.define_port("p", limits)
  _ = before.network.begin(
    "acme",
    "A",
    :activate(Target { port: "p", profile: "home" }),
    Moment.epoch(),
  )

  var after = copy before
  reservation = after.network.take_pending("A")
  halfway = copy after
  after.network.release(reservation)
  expect broken_rule(before, halfway) == "ports hold just what's in service or reserved"
}

const key = ("acme", "j1")
const rival = ("beta", "j1")

// Returns a State in which each of these jobs is queued to activate the serial.
fn with_queued(keys: [JobKey], serial: Str = "A") -> State {
  var state = with_profile(100), tx = saved_state.fake_tx("", Moment.epoch())
  expect state.network.define_port("p", limits)
  order = json.decode<Order>(activate(serial, "p"))
  for queued in keys {
    expect state.book.submit(edit tx, queued, order) is :accepted(_)
  }

  state
}

fn started(before: State, job: JobKey) -> State {
  var state = copy before, tx = saved_state.fake_tx("", Moment.epoch())
  expect state.book.begin_try(edit state.network, edit tx, job) is :send(_)
  state
}

fn settled(before: State, job: JobKey, answer: Answer) -> State {
  var state = copy before, tx = saved_state.fake_tx("", Moment.epoch())
  state.book.settle(edit state.network, edit tx, job, answer)
  state
}

// Returns a State that has one's jobs and the other's network.
fn mixed(jobs_of: State, network_of: State) -> State {
  State { book: copy jobs_of.book, network: copy network_of.network }
}

const unpaired = "a job has a reservation just while it runs"

test "a job can't be reported as failed while its reservation stands, or run again afterward" {
  running = started(with_queued([key]), key)
  failed = settled(running, key, :rejected("no light"))
  expect broken_rule(running, failed) is none
  expect broken_rule(running, mixed(failed, running)) == unpaired
  expect broken_rule(failed, running) == "a finished job never changes"
}

test "a reservation can't begin or end without its job, nor a job run without one" {
  queued = with_queued([key])
  running = started(queued, key)
  expect broken_rule(queued, running) is none
  expect broken_rule(queued, mixed(queued, running)) == unpaired
  expect broken_rule(queued, mixed(running, queued)) == unpaired

  ended = settled(running, key, each(:applied, :rejected("no light")))
  expect broken_rule(running, mixed(running, ended)) == unpaired
}

test "a job can't run on another provider's reservation" {
  queued = with_queued([key, rival])
  (ours, theirs) = (started(queued, key), started(queued, rival))
  expect broken_rule(queued, mixed(ours, theirs)) == unpaired

  // Nor can it join one that's already there.
  expect broken_rule(theirs, mixed(started(mixed(theirs, queued), key), theirs)) == unpaired
}

test "a job can't be dropped, given another order or queued again" {
  queued = with_queued([key])
  rule = "a job is never lost, rewritten or put back"
  expect broken_rule(with_queued([]), queued) is none
  expect broken_rule(queued, with_queued([])) == rule
  expect broken_rule(queued, with_queued([key], "B")) == rule
  expect broken_rule(started(queued, key), queued) == rule
}

test "a pending change can't be swapped for another" {
  queued = with_queued([key, rival])
  (ours, theirs) = (started(queued, key), started(queued, rival))
  expect broken_rule(ours, mixed(ours, theirs)) == "a pending change is never edited"
}

test "a terminal can't come, go or pass to another provider, except as its pending change says" {
  queued = with_queued([key, rival])
  running = started(queued, key)
  ours = settled(running, key, :applied)
  theirs = settled(started(queued, rival), rival, :applied)
  rule = "a terminal only gets what was pending"
  expect broken_rule(running, ours) is none
  expect broken_rule(queued, ours) == rule
  expect broken_rule(ours, mixed(ours, queued)) == rule
  expect broken_rule(running, mixed(ours, theirs)) == rule
}

// Returns a State in which acme's jobs were accepted on these days.
fn with_jobs_on(days: [Int]) -> State {
  var state = State {}
  for i, day in days {
    var tx = saved_state.fake_tx("", Moment.epoch() + 24h * day)
    _ = state.book.submit(edit tx, ("acme", "j{i}"), json.decode<Order>(remove("A")))
  }

  state
}

test "a job can't be added without being counted, nor a day's count be taken back" {
  before = with_jobs_on([0])
  expect broken_rule(before, with_jobs_on([0, each(0, 1)])) is none
  expect broken_rule(before, with_jobs_on([1, 0])) == "every new job is counted"
  expect broken_rule(before, with_jobs_on([1])) == "a day's count never goes down"
}

const taking = ("beta", "t")

// Returns a State in which acme has offered A to beta, who has queued a job to take it over.
fn with_offer(offered_at: Moment = Moment.epoch()) -> State {
  var state = settled(started(with_queued([key]), key), key, :applied)
  var tx = saved_state.fake_tx("", Moment.epoch())
  _ = state.network.make_offer("acme", "A", "beta", offered_at)
  _ = state.book.submit(edit tx, taking, json.decode<Order>(take_over("A")))
  state
}

test "a take-over can't begin on an offer that has expired, is another's or isn't there" {
  offered = with_offer()
  running = started(offered, taking)
  expect broken_rule(offered, running) is none

  var (withdrawn, replaced) = (copy offered, copy offered)
  withdrawn.network.withdraw_offer("acme", "A")
  _ = replaced.network.make_offer("acme", "A", "gamma", Moment.epoch())
  for before in [with_offer(Moment.epoch() - 720h), withdrawn, replaced] {
    expect broken_rule(before, running) == "a take-over begins only on a standing offer"
  }
}

test "a switch can't leave its offer to be used again, or give the terminal another place" {
  running = started(with_offer(), taking)
  switched = settled(running, taking, :applied)
  expect broken_rule(running, switched) is none

  var offered_on = copy switched
  _ = offered_on.network.make_offer("beta", "A", "gamma", Moment.epoch())
  expect broken_rule(running, offered_on) == "a switch uses up the old provider's offer to the new"

  // Here beta has A with the second ID and splitter port.
  var elsewhere = with_queued([])
  for serial in ["B", "A"] {
    target = Target { port: "p", profile: "home" }
    _ = elsewhere.network.begin("beta", serial, :activate(target), Moment.epoch())
    _ = elsewhere.network.commit(elsewhere.network.take_pending(serial))
  }

  expect not switch_audit.keep_their_places(running.network, elsewhere.network)
}

test "a switch can't go untold" {
  running = started(with_offer(), taking)
  switched = settled(running, taking, :applied)
  rejected = settled(running, taking, :rejected("no light"))
  expect broken_rule(running, rejected) is none
  expect broken_rule(running, mixed(rejected, switched))
    == "the old provider is told of each switch"
}
