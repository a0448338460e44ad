// Cancelling a job, from the request to what the controller gets.
import server/scenarios { Peers, becomes_true, kill, set_peer, start, wait }
import ./fake_controller { FakeController, Line }
import ./job_helpers {
  activate, cancel, finished, hold, is_cancelled, is_too_late, last_event, move, outcome,
  reconfigure, remove, status_of, statuses, submit, take_over,
}
import ./offer_helpers { offer }
import ./scenes { make_key, one_terminal, script_with, usage, with_cast }

with scenarios, Peers = FakeController(delay: 5s)

test "a queued job that's cancelled is never sent, and keeps its id" {
  with_cast(one_terminal, cast => {
    acme = each(cast.acme, script_with(make_key(cast.acme)))
    hold(acme, "j1", reconfigure("A1", "fast"))
    submit(acme, "j2", remove("A1"))
    reply = cancel(acme, "j2")
    expect is_cancelled(reply) and reply.body == acme.get("/jobs/j2").body
    failed = acme.get("/jobs?status=failed")
    expect failed.int_at("items.size") == 1 and failed.text_at("items.0.id") == "j2"
    expect statuses(acme, "j2") == ["queued", "failed"]

    expect finished(acme, "j1").text_at("status") == "succeeded"
    seen = last_event(acme)
    for again in [cancel(acme, "j2"), acme.put("/jobs/j2", remove("A1"))] {
      expect again.status() == 200 and again.body == reply.body
    }

    expect acme.put("/jobs/j2", move("A1", "p2")).status() == 409
    wait(1m)
    expect last_event(acme) == seen and Peers.log == ["activate A1", "reconfigure A1"]
    expect acme.get("/terminals/A1").text_at("profile") == "fast"
    expect outcome(acme, "j3", remove("A1")) == "changed"
  })
}

test "the jobs on each side of a cancelled one run in order" {
  with_cast(one_terminal, cast => {
    acme = cast.acme
    hold(acme, "j1", reconfigure("A1", "fast"))
    submit(acme, "j2", move("A1", "p2"))
    submit(acme, "j3", remove("A1"))
    submit(acme, "j4", reconfigure("A1", "slow"))
    expect is_cancelled(cancel(acme, "j3"))
    expect status_of(acme, "j2") == "queued" and status_of(acme, "j4") == "queued"

    expect finished(acme, "j4").json_at("service")
      == `{"port":"p2","onu_id":0,"splitter_port":1,"profile":"slow","mbps":50}`
    expect Peers.log == ["activate A1", "reconfigure A1", "move A1", "reconfigure A1"]
    expect Peers.lines.get("A1")
      == some(Line { port: "p2", onu_id: 0, splitter_port: 1, profile: "slow", mbps: 50 })
  })
}

test "only a job's provider can cancel it, and not once it has ended" {
  with_cast(one_terminal, cast => {
    acme = cast.acme
    hold(acme, "j1", reconfigure("A1", "fast"))
    submit(acme, "j2", remove("A1"))
    (others, unused) = (cancel(cast.beta, "j2"), cancel(acme, "nope"))
    expect others.status() == 404 and unused.status() == 404 and others.body == unused.body
    expect cancel(cast.operator, "j2").status() == 403

    expect finished(acme, "j2").json_at("changed") == "true"
    expect outcome(acme, "j3", move("A1", "p2")) == "not_active"
    (jobs, seen) = (acme.get("/jobs").body, last_event(acme))
    expect is_too_late(cancel(acme, "j2")) and is_too_late(cancel(acme, "j3"))
    expect acme.get("/jobs").body == jobs and last_event(acme) == seen
  })
}

test "it's too late to cancel a running job, even if the controller gives no answer" {
  with_cast(one_terminal, cast => {
    set_peer("controller", each(:ok, :down, :stall, :late(2s)))
    hold(cast.acme, "j1", reconfigure("A1", "fast"))
    wait(3s)
    expect is_too_late(cancel(cast.acme, "j1"))
    expect cast.operator.get("/ports/p1/usage").int_at("reserved_mbps") == 100

    set_peer("controller", :ok)
    expect finished(cast.acme, "j1").text_at("service.profile") == "fast"
    expect statuses(cast.acme, "j1") == ["queued", "running", "succeeded"]
  })
}

test "jobs that were cancelled while they waited for a place stay so after a kill" {
  with_cast(one_terminal, cast => {
    acme = cast.acme
    serials = List.filled_by(6, i => "B{i + 1}")
    for serial in serials { submit(acme, serial, activate(serial, "p1", "slow")) }
    expect becomes_true(1s, () => Peers.log.size == 5)
    queued = serials.filter(serial => status_of(acme, serial) == "queued")
    expect queued.size == 2 and queued.all(serial => is_cancelled(cancel(acme, serial)))

    kill()
    start([])
    wait(1m)
    held = serials.filter(serial => not queued.has(serial))
    expect held.all(serial => status_of(acme, serial) == "succeeded")
    expect queued.all(serial => is_cancelled(acme.get("/jobs/{serial}")))
    expect Peers.log[1..].sorted() == held.map(serial => "activate {serial}")
    expect usage(cast.operator, "p1") == (300, 0)
  })
}

test "cancelling a take-over leaves the offer, and tells the old provider nothing" {
  with_cast(one_terminal, cast => {
    (acme, beta) = (cast.acme, cast.beta)
    seen = last_event(acme)
    made = offer(acme, "A1", "beta")
    Peers.set_rejecting(true)
    hold(beta, "t1", take_over("A1", "fast"))
    submit(beta, "t2", take_over("A1", "home"))
    expect is_cancelled(cancel(beta, "t2"))

    expect finished(beta, "t1").text_at("failure.code") == "rejected"
    wait(1m)
    expect Peers.log == ["activate A1", "take_over A1"]
    expect acme.get("/terminals/A1").text_at("profile") == "home"
    expect beta.get("/offers").json_at("items.0") == made.body and last_event(acme) == seen
  })
}

test "cancelling works at the daily limit, and gives none of it back" {
  with_cast(one_terminal, cast => {
    start(["MAX_JOBS_PER_DAY=3"])
    hold(cast.acme, "j1", reconfigure("A1", "fast"))
    submit(cast.acme, "j2", remove("A1"))
    expect is_cancelled(cancel(cast.acme, "j2"))
    refused = cast.acme.put("/jobs/j3", remove("A1"))
    expect refused.status() == 429 and refused.text_at("error") == "daily_limit"

    // Nor did it take any more.
    start(["MAX_JOBS_PER_DAY=4"])
    submit(cast.acme, "j3", remove("A1"))
  })
}
