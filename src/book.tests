import bytes { Bytes }
import json
import server/jobs { Queue }
import ./backlog { Runs }
import ./job_helpers { move, remove }
import ./network { Profile }
import ./ports { Limits }

fn removal() -> Order { json.decode<Order>(`{"action":"remove","serial":"A1"}`) }

test "each provider has its own quota, and a repeat doesn't count" {
  var book = Book(), tx = saved_state.fake_tx("", Moment.epoch())
  quota = Quota { unfinished: 2 }
  for id in ["1", "2"] {
    expect book.submit(edit tx, ("acme", id), removal(), quota) is :accepted(_)
  }

  expect book.submit(edit tx, ("acme", "3"), removal(), quota) is :too_many
  expect book.submit(edit tx, ("acme", "2"), removal(), quota) is :repeat(_)
  expect book.submit(edit tx, ("beta", "3"), removal(), quota) is :accepted(_)
}

test "the daily limit is the answer if both limits apply, and neither refusal counts" {
  var book = Book(), tx = saved_state.fake_tx("", Moment.epoch())
  both = Quota { per_day: 1, unfinished: 1 }
  expect book.submit(edit tx, ("acme", "1"), removal(), both) is :accepted(_)
  expect book.submit(edit tx, ("acme", "2"), removal(), both) is :daily_limit
  expect book.submit(edit tx, ("acme", "2"), removal(), Quota { unfinished: 1 }) is :too_many
  expect book.daily_counts.on("acme", Moment.epoch()) == 1
}

fn activation() -> Order {
  json.decode<Order>(`{"action":"activate","serial":"A1","port":"p","profile":"home"}`)
}

fn one_port() -> Network {
  var network = Network()
  limits = Limits { first_onu_id: 1, last_onu_id: 8, splitter_ports: 8, capacity_mbps: 100 }
  expect network.define_port("p", limits) and network.define_profile("home", Profile { mbps: 100 })
  network
}

test "a serial's next job is queued to run only when the one before has ended" {
  var book = Book(), network = one_port(), tx = saved_state.fake_tx("", Moment.epoch())
  _ = book.submit(edit tx, ("acme", "1"), activation())
  _ = book.submit(edit tx, ("acme", "2"), removal())
  command = book.start(edit network, edit tx, ("acme", "1"))
  expect command is not none and book.start(edit network, edit tx, ("acme", "1")) == command
  expect Runs {}.count_for(tx, "acme") == 1

  book.settle(edit network, edit tx, ("acme", "1"), :applied)
  expect Runs {}.count_for(tx, "acme") == 2  // Nothing here removes the first.
  expect book.lines.ids.all().values() == ["2"]
}

test "a job that asks for what's already so ends without a command" {
  var book = Book(), network = one_port(), tx = saved_state.fake_tx("", Moment.epoch())
  _ = book.submit(edit tx, ("acme", "1"), removal())
  expect book.start(edit network, edit tx, ("acme", "1")) is none
  expect book.jobs.get(("acme", "1"))?.status
    == some(:succeeded(Success { changed: false, service: none }))
  expect book.lines.ids.size() == 0
}

// Returns a book in which acme has this many removals of A1 in line, with ids from "0".
fn with_line(edit tx: Tx, size: Int) -> Book {
  var book = Book()
  for i in 0..size { _ = book.submit(edit tx, ("acme", "{i}"), removal()) }
  book
}

// Takes acme's runs out of the queue, and returns their jobs' ids.
fn take_runs(edit tx: Tx) -> List<Text> {
  var ids = List<Text>()
  while Runs {}.first_for(tx, "acme") is some(run) {
    ids.push(run.value.id)
    Runs {}.cancel(edit tx, run)
  }

  ids
}

test "a line goes on past cancelled jobs, and only its front job gets a run" {
  var network = Network(), tx = saved_state.fake_tx("", Moment.epoch())
  var book = with_line(edit tx, 5)
  expect take_runs(edit tx) == ["0"]
  for id in ["2", "1"] { expect book.cancel(edit tx, ("acme", id)) is :cancelled(_) }
  expect take_runs(edit tx).is_empty()

  _ = book.start(edit network, edit tx, ("acme", "0"))
  expect take_runs(edit tx) == ["3"]
  expect book.cancel(edit tx, ("acme", "3")) is :cancelled(_)
  expect take_runs(edit tx) == ["4"]

  // The run that the cancelled job already had does nothing.
  expect book.start(edit network, edit tx, ("acme", "3")) is none
  expect take_runs(edit tx).is_empty() and book.lines.ids.all().values() == ["4"]
}

test "cancelling a job again leaves alone the one that has since taken its position" {
  var tx = saved_state.fake_tx("", Moment.epoch())
  var book = with_line(edit tx, 2)
  first = book.cancel(edit tx, ("acme", "1"))
  expect book.submit(edit tx, ("acme", "2"), removal()) is :accepted(job) and job.position == 1
  expect book.cancel(edit tx, ("acme", "1")) == first
  expect book.lines.ids.all().values() == ["0", "2"] and take_runs(edit tx) == ["0"]
}

test "a cancelled job still counts for its day, but not as unfinished" {
  var tx = saved_state.fake_tx("", Moment.epoch())
  var book = with_line(edit tx, 2)
  quota = Quota { unfinished: 2 }
  expect book.submit(edit tx, ("acme", "2"), removal(), quota) is :too_many
  expect book.cancel(edit tx, ("acme", each("0", "1"))) is :cancelled(_)
  expect book.daily_counts.on("acme", Moment.epoch()) == 2
  expect book.submit(edit tx, ("acme", "2"), removal(), quota) is :accepted(_)
}

data Saved is Bytes { serial: Text }
data Loaded is Bytes { serial: orders.Serial }

test "a job that was saved under a long spelling keeps it, and can still be repeated" {
  long = "483343541234ABCD"
  loaded = bytes.try_decode<Loaded>(bytes.encode(Saved { serial: long })) else panic("it's unread")
  expect loaded.serial.text == long

  var book = Book(), tx = saved_state.fake_tx("", Moment.epoch())
  _ = book.submit(edit tx, ("acme", "1"), Order { ..removal(), serial: loaded.serial })
  again = json.decode<Order>(remove(each(long, "H3CT1234ABCD")))
  expect book.submit(edit tx, ("acme", "1"), again) is :repeat(job)
    and job.order.serial.text == long

  other = json.decode<Order>(each(remove("H3CT1234ABCE"), move(long, "p")))
  expect book.submit(edit tx, ("acme", "1"), other) is :id_taken
}

// For upgrades.tests, since only this module may edit a book's backlog.
pub fn dissolve_backlog(edit book: Book, edit tx: Tx) {
  backlog.dissolve(edit book.backlog, edit tx)
}
