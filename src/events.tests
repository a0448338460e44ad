import server/scenarios { Peers, TestClient, kill, set_peer, start }
import ./fake_controller { FakeController }
import ./job_helpers { activate, finished, last_event, remove, run_job, submit, take_over }
import ./offer_helpers { handovers, offer }
import ./scenes {
  add_provider, add_staff, full_splitter, log_in, make_key, script_with, set_up_network, with_cast,
  with_server,
}

with scenarios, Peers = FakeController()

// Returns the job's id and status in each of a page of events.
fn news(staff: TestClient, after: Int) -> List<Text> {
  feed = staff.get("/events?after={after}")
  List.filled_by(feed.int_at("items.size"), i => {
    "{feed.text_at("items.{i}.job.id")} {feed.text_at("items.{i}.job.status")}"
  })
}

test "staff are told of each status of each of their own jobs, as it comes" {
  with_server(() => {
    operator = set_up_network()
    (acme, beta) = (add_provider(operator, "acme"), add_provider(operator, "beta"))
    (live, other) = (acme.stream("/events/live"), beta.stream("/events/live"))
    expect live.read_for(1s).size == 1 and other.read_for(1s).size == 1

    set_peer("controller", :slow(2s))
    submit(acme, "good", activate("A2"))
    expect not live.read_for(1s).is_empty() and news(acme, 0) == ["good queued", "good running"]
    expect live.read_for(1.2s).size == 1 and news(acme, 2) == ["good succeeded"]

    _ = run_job(acme, "bad", activate("BAD1"))
    expect not live.read_for(1s).is_empty()
    expect news(acme, 3) == ["bad queued", "bad running", "bad failed"]

    expect acme.put("/jobs/good", activate("A2")).status() == 200
    expect live.read_for(5s).is_empty() and news(acme, 6).is_empty()
    expect other.read_for(5s).is_empty() and news(beta, 0).is_empty()
  })
}

test "the old provider is woken by one event for a hand-over, as the job succeeds" {
  with_cast(full_splitter, cast => {
    _ = run_job(cast.acme, "j", remove("A1"))
    seen = last_event(cast.acme)
    (live, other) = (cast.acme.stream("/events/live"), cast.gamma.stream("/events/live"))
    expect live.read_for(1s).size == 1 and other.read_for(1s).size == 1

    _ = offer(cast.acme, "A3", "beta")
    set_peer("controller", :slow(2s))
    submit(cast.beta, "t", take_over("A3", "fast"))
    expect live.read_for(1.5s).is_empty()
    expect live.read_for(1s).size == 1 and other.read_for(1s).is_empty()

    at = finished(cast.beta, "t").json_at("updated_at")
    told = `{"serial":"A3","to":"beta","at":` + at + "}"
    expect cast.acme.get("/events?after={seen}").json_at("items")
      == "[\{\"number\":{seen + 1},\"handed_over\":{told}\}]"
    expect news(cast.beta, 0) == ["t queued", "t running", "t succeeded"]
    expect not cast.beta.get("/events").contains("handed_over") and handovers(cast.gamma).is_empty()

    _ = run_job(cast.acme, "next", remove("A3"))
    expect news(cast.acme, seen + 1) == ["next queued", "next succeeded"]
  })
}

test "a watcher catches up after a restart, however much it has missed" {
  with_server(() => {
    acme = add_provider(set_up_network(), "acme")
    for i in 0..60 { submit(acme, "j{i}", remove("A1")) }
    _ = finished(acme, "j59")
    kill()
    start([])

    missed = news(acme, 1) + news(acme, 101)
    expect missed.size == 119 and not missed.has("j0 queued") and missed[118] == "j59 succeeded"
    expect last_event(acme) == 120
    for after in ["121", "-1", "x"] { expect acme.get("/events?after={after}").status() == 400 }
  })
}

test "someone who's removed sees no more" {
  with_server(() => {
    operator = set_up_network()
    acme = add_provider(operator, "acme")
    ann_id = add_staff(operator, "acme", "ann").text_at("id")
    ann = log_in("ann")
    live = ann.stream("/events/live")
    expect live.read_for(1s).size == 1

    _ = operator.delete("/providers/acme/staff/{ann_id}")
    _ = run_job(acme, "j1", activate("A1"))
    expect ann.get("/events").status() == 401
    expect live.next(1m).is_closed()
  })
}

test "a key's open stream tells of nothing once the key has ended, and another key's goes on" {
  with_server(() => {
    operator = set_up_network()
    acme = add_provider(operator, "acme")
    ann_id = add_staff(operator, "acme", "ann").text_at("id")
    key = make_key(log_in("ann"))
    ended = script_with(key).stream("/events/live")
    kept = script_with(make_key(acme)).stream("/events/live")
    expect ended.read_for(1s).size == 1 and kept.read_for(1s).size == 1

    revoked = if each(true, false) {
      acme.delete("/keys/{key.text_at("id")}")
    } else {
      operator.delete("/providers/acme/staff/{ann_id}")
    }

    expect revoked.status() == 204
    _ = run_job(acme, "j1", activate("A1"))
    expect ended.next(2s).is_closed() and not kept.read_for(1s).is_empty()
    for path in ["/events", "/events/live"] { expect script_with(key).get(path).status() == 401 }
  })
}

test "a stream ends within 30 s of its session" {
  with_server(() => {
    acme = add_provider(set_up_network(), "acme")
    live = acme.stream("/events/live")
    expect live.read_for(1s).size == 1

    _ = acme.post("/logout", "")
    expect acme.get("/events").status() == 401
    expect live.next(30s).is_closed()
  })
}
