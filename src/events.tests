import server/scenarios { OpenStream, Peers, kill, start }
import ./fake_controller { FakeController }
import ./scenes { activate, add_provider, finished, remove, run_job, set_up_network, with_server }

with scenarios, Peers = FakeController()

// Returns the id and the status of each job that the stream tells of in the next few seconds.
fn news(live: OpenStream) -> List<Text> {
  changes = live.read_for(5s).filter(event => event.contains("status"))
  changes.map(event => "{event.text_at("id")} {event.text_at("status")}")
}

test "staff see each status of each of their own jobs, from when they begin to watch" {
  with_server(() => {
    operator = set_up_network()
    (acme, bolt) = (add_provider(operator, "acme"), add_provider(operator, "bolt"))
    _ = run_job(acme, "earlier", activate("A1"))
    (live, other) = (acme.stream("/events"), bolt.stream("/events"))

    _ = run_job(acme, "good", activate("A2"))
    expect news(live) == ["good queued", "good running", "good succeeded"]
    _ = run_job(acme, "bad", activate("BAD1"))
    expect news(live) == ["bad queued", "bad running", "bad failed"]

    expect acme.put("/jobs/good", activate("A2")).status() == 200
    expect news(live).is_empty() and news(other).is_empty()
  })
}

test "a watcher resumes after a restart, however much it has missed" {
  with_server(() => {
    acme = add_provider(set_up_network(), "acme")
    for i in 0..60 { _ = acme.put("/jobs/j{i}", remove("A1")) }
    _ = finished(acme, "j59")
    kill()
    start([])

    missed = news(acme.with_header("last-event-id", "1").stream("/events"))
    expect missed.size == 119 and not missed.has("j0 queued") and missed[118] == "j59 succeeded"
    for id in ["121", "-1", "x"] {
      expect acme.with_header("last-event-id", id).get("/events").status() == 400
    }
  })
}

test "someone who's removed sees no more" {
  with_server(() => {
    operator = set_up_network()
    acme = add_provider(operator, "acme")
    ann_id = scenes.add_staff(operator, "acme", "ann").text_at("id")
    live = scenes.log_in("ann").stream("/events")
    expect live.next(1s).body == "\{\}"

    _ = operator.delete("/providers/acme/staff/{ann_id}")
    _ = run_job(acme, "j1", activate("A1"))
    expect live.next(1m).is_closed()
  })
}
