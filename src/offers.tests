import server/scenarios { Peers, day, power_loss, set_peer, start, wait }
import ./fake_controller { FakeController }
import ./job_helpers {
  activate, finished, move, outcome, reconfigure, remove, run_job, submit, take_over,
}
import ./offer_helpers { offer, offers_of, withdraw }
import ./scenes {
  add_staff, full_splitter, log_in, make_key, put_port, script_with, set_clock, tight_ports,
  with_cast,
}

with scenarios, Peers = FakeController()

test "an offer shows to its two providers, outlasts a power failure and does nothing else" {
  with_cast(full_splitter, cast => {
    caller = each(cast.acme, script_with(make_key(cast.acme)))
    usage = cast.operator.get("/ports/p1/usage").body
    set_clock("2027-03-01T12:00:00Z")
    made = offer(caller, "a3", "beta")
    expect made.status() == 200
    expect made.body.starts_with(`{"serial":"A3","port":"p1","from":"acme","to":"beta",`)
    expect made.text_at("expires_at").starts_with("2027-03-31T12:00:00.00")

    power_loss()
    start([])
    for party in [caller, cast.beta] { expect party.get("/offers").json_at("items.0") == made.body }
    expect offers_of(cast.gamma).is_empty() and cast.beta.get("/terminals/A3").status() == 404
    expect cast.operator.get("/ports/p1/usage").body == usage and Peers.log.size == 3
    expect caller.get("/jobs").int_at("items.size") == 3
  })
}

test "only a terminal's provider may offer it or withdraw the offer, and only to another provider" {
  with_cast(full_splitter, cast => {
    _ = offer(cast.acme, "A3", "beta")
    for to in ["acme", "nobody", "Beta", "", "no body", "b".repeat(60_000)] {
      refused = offer(cast.acme, "A3", to)
      expect refused.status() == 422 and refused.text_at("error") == "bad_provider"
    }

    for serial in ["A3", "Z9"] {
      for to in ["nobody", "beta", "gamma"] { expect offer(cast.beta, serial, to).status() == 404 }
      expect withdraw(cast.beta, serial).status() == 404
    }

    set_peer("controller", :down)
    submit(cast.acme, "j", activate("A4", "p2"))
    wait(1s)
    expect offer(cast.acme, "A4", "beta").status() == 404
    expect offers_of(cast.beta) == ["A3 p1 acme beta"]
  })
}

test "an offer can be replaced, and withdrawn even if there's none" {
  with_cast(full_splitter, cast => {
    for to in ["beta", "gamma"] { expect offer(cast.acme, "A3", to).status() == 200 }
    expect offers_of(cast.acme) == ["A3 p1 acme gamma"] and offers_of(cast.beta).is_empty()
    for _ in 0..2 { expect withdraw(cast.acme, "A3").status() == 204 }
    expect offers_of(cast.acme).is_empty() and offers_of(cast.gamma).is_empty()
  })
}

test "an offer ends when a move or a removal is applied, and outlasts any other job" {
  with_cast(full_splitter, cast => {
    _ = put_port(cast.operator, "dark")
    _ = offer(cast.acme, "A3", "beta")
    others = [
      reconfigure("A3", "fast"),
      reconfigure("A3", "max"),
      move("A3", "dark"),
      move("A3", "p1"),
    ]
    for i, body in others { _ = run_job(cast.acme, "j{i}", body) }
    _ = run_job(cast.beta, "j", remove("A3"))
    expect offers_of(cast.beta) == ["A3 p1 acme beta"]

    set_peer("controller", :slow(2s))
    submit(cast.acme, "last", each(move("A3", "p2"), remove("A3")))
    wait(1s)
    expect offer(cast.acme, "A3", "gamma").text_at("port") == "p1"
    _ = finished(cast.acme, "last")
    expect offers_of(cast.acme).is_empty() and offers_of(cast.gamma).is_empty()
  })
}

test "a move that finds no splitter port leaves the terminal and its offer as they were" {
  with_cast(tight_ports, cast => {
    _ = run_job(cast.beta, "b", activate("B1", "p2"))
    _ = offer(cast.acme, "A1", "beta")
    expect outcome(cast.acme, "j", move("A1", "p2")) == "no_splitter_port"
    expect Peers.log == ["activate A1", "activate B1"]

    terminal = cast.acme.get("/terminals/A1")
    expect terminal.text_at("port") == "p1"
    expect terminal.int_at("onu_id") == 0 and terminal.int_at("splitter_port") == 1
    for party in [cast.acme, cast.beta] { expect offers_of(party) == ["A1 p1 acme beta"] }
  })
}

test "a key outlasts its maker's password, and an offer outlasts the key that made it" {
  with_cast(tight_ports, cast => {
    ann_id = add_staff(cast.operator, "acme", "ann").text_at("id")
    ann = log_in("ann")
    script = script_with(make_key(ann))
    expect offer(script, "A1", "beta").status() == 200

    change = `{"password":"ann password","new_password":"only I know"}`
    expect ann.post("/password", change).status() == 200
    expect script.get("/provider").status() == 200

    expect cast.operator.delete("/providers/acme/staff/{ann_id}").status() == 204
    expect script.get("/provider").status() == 401
    expect outcome(cast.beta, "t", take_over("A1", "home")) == "changed"
  })
}

test "offers by and to a provider are paged together by serial, without those that have expired" {
  with_cast(full_splitter, cast => {
    for serial in ["A0", "B1"] { _ = run_job(cast.beta, serial, activate(serial, "p2")) }
    _ = offer(cast.acme, "A1", "beta")
    _ = offer(cast.beta, "B1", "acme")
    wait(day * 20, jumps: 2)
    for serial in ["A3", "A2"] { _ = offer(log_in("acme"), serial, "gamma") }
    _ = offer(log_in("beta"), "A0", "acme")
    wait(day * 10, jumps: 2)

    acme = log_in("acme")
    expect offers_of(acme) == ["A0 p2 beta acme", "A2 p1 acme gamma", "A3 p1 acme gamma"]
    first = acme.get("/offers?limit=2")
    expect first.text_at("items.1.serial") == "A2"
    second = acme.get("/offers?limit=1&from={first.text_at("next")}")
    expect second.text_at("items.0.serial") == "A3" and second.json_at("next") == "null"
  })
}
