// Helpers with which a scene writes orders, submits and cancels jobs, and follows them.
import json
import server/scenarios { Reply, TestClient, becomes_true }

pub fn activate(serial: Str, port: Str = "p1", profile: Str = "home") -> Text {
  order("activate", serial).put("port", port).put("profile", profile).finish()
}

pub fn reconfigure(serial: Str, profile: Str) -> Text {
  order("reconfigure", serial).put("profile", profile).finish()
}

pub fn take_over(serial: Str, profile: Str = "home") -> Text {
  order("take_over", serial).put("profile", profile).finish()
}

pub fn move(serial: Str, port: Str) -> Text { order("move", serial).put("port", port).finish() }
pub fn remove(serial: Str) -> Text { order("remove", serial).finish() }

fn order(action: Str, serial: Str) -> json.Writer {
  json.object().put("action", action).put("serial", serial)
}

pub fn status_of(provider: TestClient, id: Str) -> Text {
  provider.get("/jobs/{id}").text_at("status")
}

pub fn submit(provider: TestClient, id: Str, body: Str) {
  expect provider.put("/jobs/{id}", body).status() == 202
}

// Submits activations on p2 and p3 of `scenes.large_ports`. Each job's id is its serial, which is
// `prefix` and a number.
pub fn submit_installs(provider: TestClient, prefix: Str, count: Int) {
  for i in 0..count {
    submit(provider, "{prefix}{i}", activate("{prefix}{i}", "p{2 + i % 2}"))
  }
}

// Submits a job, and waits until it's running.
pub fn hold(provider: TestClient, id: Str, body: Str) {
  submit(provider, id, body)
  expect becomes_true(1s, () => status_of(provider, id) == "running")
}

// Waits for a job to end, and returns it.
pub fn finished(provider: TestClient, id: Str) -> Reply {
  expect becomes_true(5m, () => status_of(provider, id) is "succeeded" | "failed")
  provider.get("/jobs/{id}")
}

pub fn run_job(provider: TestClient, id: Str, body: Str) -> Reply {
  submit(provider, id, body)
  finished(provider, id)
}

// Runs a job, and returns its failure's code, or else "changed" or "unchanged".
pub fn outcome(provider: TestClient, id: Str, body: Str) -> Text {
  job = run_job(provider, id, body)
  if job.text_at("status") == "failed" { return job.text_at("failure.code") }
  if job.json_at("changed") == "true" { "changed" } else { "unchanged" }
}

// Waits for all of the provider's jobs to end, and expects that this many have succeeded.
pub fn expect_all_succeed(provider: TestClient, count: Int) {
  expect becomes_true(30m, () => {
    ["queued", "running"].all(
      it => provider.get("/jobs?status={it}&limit=1").int_at("items.size") == 0
    )
  })

  expect provider.get("/jobs?status=succeeded&limit=1000").int_at("items.size") == count
}

pub fn cancel(provider: TestClient, id: Str) -> Reply { provider.post("/jobs/{id}/cancel", "") }

pub fn is_cancelled(reply: Reply) -> Bool {
  reply.status() == 200
    and reply.text_at("status") == "failed"
    and reply.text_at("failure.code") == "cancelled"
}

pub fn is_too_late(reply: Reply) -> Bool {
  reply.status() == 409 and reply.text_at("error") == "too_late"
}

// Returns each status that the feed reports of a job.
pub fn statuses(provider: TestClient, id: Str) -> List<Text> {
  feed = provider.get("/events")
  jobs = List.filled_by(feed.int_at("items.size"), i => "items.{i}.job")
  jobs.filter(job => feed.text_at("{job}.id") == id).map(job => feed.text_at("{job}.status"))
}

pub fn last_event(provider: TestClient) -> Int { provider.get("/events").int_at("latest") }
