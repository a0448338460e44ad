// Helpers for the tests of cancelling. The controller in them has to take a while over each answer.
import json
import server/scenarios { Peers, Reply, TestClient, becomes_true }
import ./scenes { activate, add_provider, log_in, put_port, run_job, with_server }

pub data Cast { operator: TestClient, acme: TestClient, beta: TestClient }

// Ports p1 and p2 each have 8 splitter ports and 1,000 Mbit/s. Acme has activated A1 on p1 with
// "home", as job "a".
pub fn with_one_terminal(scene: fn(Cast)) {
  with_server(() => {
    operator = log_in("operator")
    for name in ["p1", "p2"] {
      expect put_port(operator, name, 127, 8, 1_000, first_onu_id: 0).status() == 200
    }

    for (name, mbps) in [("slow", 50), ("home", 100), ("fast", 200)] {
      _ = operator.put("/profiles/{name}", json.object().put("mbps", mbps).finish())
    }

    (acme, beta) = (add_provider(operator, "acme"), add_provider(operator, "beta"))
    _ = run_job(acme, "a", activate("A1"))
    scene(Cast { operator, acme, beta })
  })
}

pub fn status_of(provider: TestClient, id: Str) -> Text {
  provider.get("/jobs/{id}").text_at("status")
}

pub fn submit(provider: TestClient, id: Str, body: Str) {
  expect provider.put("/jobs/{id}", body).status() == 202
}

// Submits a job, and waits until it's running.
pub fn hold(provider: TestClient, id: Str, body: Str) {
  submit(provider, id, body)
  expect becomes_true(1s, () => status_of(provider, id) == "running")
}

pub fn is_cancelled(reply: Reply) -> Bool {
  reply.status() == 200
    and reply.text_at("status") == "failed"
    and reply.text_at("failure.code") == "cancelled"
}

pub fn is_too_late(reply: Reply) -> Bool {
  reply.status() == 409 and reply.text_at("error") == "too_late"
}

pub fn last_event(provider: TestClient) -> Int { provider.get("/events").int_at("latest") }
