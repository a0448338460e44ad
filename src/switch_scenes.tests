// Helpers for the tests of offers and take-overs.
import json { Json }
import time
import server/scenarios { Reply, TestClient, checkpoint, move_clock }
import ./scenes { activate, add_provider, log_in, put_port, run_job, with_server }

pub data Cast { operator: TestClient, acme: TestClient, beta: TestClient, gamma: TestClient }

// Ports p1 and p2 each have three splitter ports and 400 Mbit/s. Acme has A1, A2 and A3 on p1 with
// "home", so they have IDs 0 to 2 and splitter ports 1 to 3.
pub fn with_full_splitter(scene: fn(Cast)) {
  with_server(() => {
    operator = log_in("operator")
    for name in ["p1", "p2"] {
      expect put_port(operator, name, 127, 3, 400, first_onu_id: 0).status() == 200
    }

    for (name, mbps) in [("slow", 50), ("home", 100), ("fast", 200), ("giga", 1_000)] {
      _ = operator.put("/profiles/{name}", json.object().put("mbps", mbps).finish())
    }

    acme = add_provider(operator, "acme")
    for serial in ["A1", "A2", "A3"] { _ = run_job(acme, serial, activate(serial)) }
    (beta, gamma) = (add_provider(operator, "beta"), add_provider(operator, "gamma"))
    scene(Cast { operator, acme, beta, gamma })
  })
}

// Ports p1, p2 and p3 each have 256 splitter ports and 100,000 Mbit/s. Acme has A1 on p1 with
// "home", and has offered it to beta.
pub fn with_one_offer(scene: fn(Cast)) { with_server(() => scene(set_up_one_offer())) }

pub fn set_up_one_offer() -> Cast {
  operator = log_in("operator")
  for name in ["p1", "p2", "p3"] {
    expect put_port(operator, name, 255, 256, 100_000, first_onu_id: 0).status() == 200
  }

  for (name, mbps) in [("home", 100), ("fast", 200)] {
    _ = operator.put("/profiles/{name}", json.object().put("mbps", mbps).finish())
  }

  acme = add_provider(operator, "acme")
  (beta, gamma) = (add_provider(operator, "beta"), add_provider(operator, "gamma"))
  _ = run_job(acme, "A1", activate("A1"))
  expect offer(acme, "A1", "beta").status() == 200
  Cast { operator, acme, beta, gamma }
}

pub fn offer(provider: TestClient, serial: Str, to: Str) -> Reply {
  provider.put("/terminals/{serial}/offer", json.object().put("to", to).finish())
}

pub fn withdraw(provider: TestClient, serial: Str) -> Reply {
  provider.delete("/terminals/{serial}/offer")
}

// Returns each offer that's listed, as in "A3 p1 acme beta".
pub fn offers_of(provider: TestClient) -> List<Text> {
  reply = provider.get("/offers")
  List.filled_by(reply.int_at("items.size"), i => {
    ["serial", "port", "from", "to"].map(field => reply.text_at("items.{i}.{field}")).join(" ")
  })
}

// A scene reads the clock in whole milliseconds, so this may set it up to 1 ms late.
pub fn set_clock(to: Str) {
  move_clock((time.parse(to) else panic("it isn't a time")) - Moment.from_ms(checkpoint().at))
}

// Runs a job, and returns its failure's code, or else "changed" or "unchanged".
pub fn outcome(provider: TestClient, id: Str, body: Str) -> Text {
  job = run_job(provider, id, body)
  if job.text_at("status") == "failed" { return job.text_at("failure.code") }
  if job.json_at("changed") == "true" { "changed" } else { "unchanged" }
}

// Returns p1's committed and reserved capacity, and whose A3 is there.
pub fn Cast.usage(self) -> (Int, Int, Text) {
  reply = @operator.get("/ports/p1/usage")
  last = reply.int_at("slots.size") - 1
  expect reply.text_at("slots.{last}.serial") == "A3"
  (
    reply.int_at("committed_mbps"),
    reply.int_at("reserved_mbps"),
    reply.text_at("slots.{last}.provider"),
  )
}

data Handover is Json { serial: Text, to: Text }
data Event is Json { handed_over: Handover? }
data Feed is Json { items: List<Event> }

// Returns each hand-over that the provider has been told of, as in "A3 beta".
pub fn handovers(provider: TestClient) -> List<Text> {
  feed = json.decode<Feed>(provider.get("/events?limit=1000").body)
  feed.items.filter_map(event => event.handed_over.map(told => "{told.serial} {told.to}"))
}
