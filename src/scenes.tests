// Helpers for the tests that run the real server on a simulated network, disk and clock.
import json
import server/scenarios { Reply, TestClient, anonymous, as_user, becomes_true, peer_address }
import ./main

pub fn with_server(scene: fn()) { with_first_operator("operator", scene) }

pub fn with_first_operator(name: Str, scene: fn()) {
  url = peer_address("controller")
  settings: [Str] = [
    "OPERATOR_NAME={name}",
    "OPERATOR_PASSWORD={name} password",
    "CONTROLLER_URL={url}",
    "CONTROLLER_TOKEN=controller-token",
  ]
  scenarios.run(main.main, settings: settings, scene)
}

// Restarts the service with this operator's name and password.
pub fn restart_as(name: Str) {
  scenarios.start(["OPERATOR_NAME={name}", "OPERATOR_PASSWORD={name} password"])
}

pub fn log_in(name: Str) -> TestClient {
  as_user(name)
    .with_login(anonymous().post("/login", "name={name}&password={name}+password", :form))
}

pub fn put_port(
  operator: TestClient,
  name: Str,
  last_onu_id: Int = 128,
  splitter_ports: Int = 64,
  capacity_mbps: Int = 1_000,
  first_onu_id: Int = 1,
) -> Reply {
  limits = json.object()
    .put("first_onu_id", first_onu_id)
    .put("last_onu_id", last_onu_id)
    .put("splitter_ports", splitter_ports)
    .put("capacity_mbps", capacity_mbps)
  operator.put("/ports/{name}", limits.finish())
}

pub fn add_staff(operator: TestClient, provider: Str, name: Str) -> Reply {
  login = json.object().put("name", name).put("password", "{name} password")
  operator.post("/providers/{provider}/staff", login.finish())
}

// Adds a provider, and returns one of its staff, who has the same name.
pub fn add_provider(operator: TestClient, name: Str) -> TestClient {
  expect operator.post("/providers", json.object().put("name", name).finish()).status() == 201
  expect add_staff(operator, name, name).status() == 201
  log_in(name)
}

pub fn make_key(staff: TestClient) -> Reply {
  body = json.object().put("label", "script").put("password", "{staff.name} password")
  staff.post("/keys", body.finish())
}

// Returns a script that uses the key in this reply.
pub fn script_with(key: Reply) -> TestClient {
  as_user("script").with_header("authorization", "Bearer {key.text_at("key")}")
}

// Defines ports p1 and p2, of 1,000 Mbit/s each, and three profiles. Returns the operator.
pub fn set_up_network() -> TestClient {
  operator = log_in("operator")
  for name in ["p1", "p2"] { expect put_port(operator, name).status() == 200 }
  for (name, mbps) in [("home", 100), ("pro", 600), ("max", 1_000)] {
    expect operator.put("/profiles/{name}", json.object().put("mbps", mbps).finish()).status()
      == 200
  }

  operator
}

pub fn activate(serial: Str, port: Str = "p1", profile: Str = "home") -> Text {
  order("activate", serial).put("port", port).put("profile", profile).finish()
}

pub fn reconfigure(serial: Str, profile: Str) -> Text {
  order("reconfigure", serial).put("profile", profile).finish()
}

pub fn take_over(serial: Str, profile: Str = "home") -> Text {
  order("take_over", serial).put("profile", profile).finish()
}

pub fn move(serial: Str, port: Str) -> Text { order("move", serial).put("port", port).finish() }
pub fn remove(serial: Str) -> Text { order("remove", serial).finish() }

fn order(action: Str, serial: Str) -> json.Writer {
  json.object().put("action", action).put("serial", serial)
}

// Waits for a job to end, and returns it.
pub fn finished(provider: TestClient, id: Str) -> Reply {
  expect becomes_true(
    5m,
    () => provider.get("/jobs/{id}").text_at("status") is "succeeded" | "failed",
  )
  provider.get("/jobs/{id}")
}

pub fn run_job(provider: TestClient, id: Str, body: Str) -> Reply {
  expect provider.put("/jobs/{id}", body).status() == 202
  finished(provider, id)
}

pub fn cancel(provider: TestClient, id: Str) -> Reply { provider.post("/jobs/{id}/cancel", "") }

// Returns each status that the feed reports of a job.
pub fn statuses(provider: TestClient, id: Str) -> List<Text> {
  feed = provider.get("/events")
  jobs = List.filled_by(feed.int_at("items.size"), i => "items.{i}.job")
  jobs.filter(job => feed.text_at("{job}.id") == id).map(job => feed.text_at("{job}.status"))
}
