// Switches from start to end, on a full splitter.
import server/scenarios { Peers, checkpoint, kill, last_as_reply, set_peer, start, wait }
import ./fake_controller { FakeController }
import ./job_helpers {
  activate, finished, move, outcome, reconfigure, remove, run_job, submit, take_over,
}
import ./offer_helpers { handovers, offer, offers_of, withdraw }
import ./scenes { full_splitter, last_slot, log_in, set_clock, usage, with_cast }

with scenarios, Peers = FakeController()

test "a terminal that's taken over keeps its ID and splitter port, though lower ones are free" {
  with_cast(full_splitter, cast => {
    _ = run_job(cast.acme, "j", remove("A1"))
    _ = offer(cast.acme, "a3", "beta")
    since = checkpoint()
    job = run_job(cast.beta, "t", take_over("A3", "fast"))
    line = `{"port":"p1","onu_id":2,"splitter_port":3,"profile":"fast","mbps":200}`
    expect job.text_at("action") == "take_over" and job.json_at("service") == line

    command = last_as_reply(since.outgoing_calls("POST"))
    expect since.outgoing_calls("POST").size == 1 and command.text_at("action") == "take_over"
    expect command.text_at("provider") == "beta" and command.text_at("from_provider") == "acme"
    expect command.json_at("to") == line and command.text_at("from.profile") == "home"

    expect usage(cast.operator, "p1") == (300, 0)
    expect last_slot(cast.operator, "p1") == "A3 beta"
    expect cast.acme.get("/terminals/A3").status() == 404
    expect cast.beta.get("/terminals").text_at("items.0.serial") == "A3"
    expect cast.acme.get("/terminals").int_at("items.size") == 1
    expect offers_of(cast.acme).is_empty() and offers_of(cast.beta).is_empty()
  })
}

test "the new profile has to fit in place of the old, and needs no free splitter port" {
  with_cast(full_splitter, cast => {
    _ = offer(cast.acme, "A3", "beta")
    expect outcome(cast.beta, "t1", take_over("A3", "max")) == "no_capacity" and Peers.log.size == 3
    unknown = cast.beta.put("/jobs/t2", take_over("A3", "gold"))
    expect unknown.status() == 422 and unknown.text_at("error") == "not_offered"
    expect outcome(cast.beta, "t2", take_over("A3", "fast")) == "changed"
    expect usage(cast.operator, "p1") == (400, 0)
    expect last_slot(cast.operator, "p1") == "A3 beta"
  })
}

test "a take-over without an offer fails alike, whether the serial is another's or nobody's" {
  with_cast(full_splitter, cast => {
    failures = ["A3", "Z9"].map(serial => run_job(cast.beta, serial, take_over(serial)))
    expect failures[0].text_at("failure.code") == "no_offer"
    expect failures[0].json_at("failure") == failures[1].json_at("failure")

    _ = offer(cast.acme, "A3", "beta")
    expect outcome(cast.gamma, "t", take_over("A3")) == "no_offer"
    expect outcome(cast.beta, "a", activate("A3")) == "serial_taken"
    expect withdraw(cast.beta, "A3").status() == 404
    expect offers_of(cast.beta) == ["A3 p1 acme beta"] and Peers.log.size == 3
  })
}

test "while a take-over runs the terminal is the old provider's, and a rejection leaves it so" {
  with_cast(full_splitter, cast => {
    (acme, beta) = (cast.acme, cast.beta)
    _ = offer(acme, "A3", "beta")
    set_peer("controller", :stall)
    since = checkpoint()
    submit(beta, "t", take_over("A3", "fast"))
    wait(1s)
    expect usage(cast.operator, "p1") == (300, 100)
    expect last_slot(cast.operator, "p1") == "A3 acme"
    expect beta.get("/terminals/A3").status() == 404
    slot = cast.operator.get("/ports/p1/usage")
    expect slot.int_at("slots.2.committed_mbps") == 100
      and slot.int_at("slots.2.reserved_mbps") == 100

    for i, body in [remove("A3"), move("A3", "p2"), reconfigure("A3", "max")] {
      expect outcome(acme, "busy{i}", body) == "terminal_busy"
    }

    for i, body in [reconfigure("A3", "home"), activate("A3"), take_over("A3")] {
      expect outcome(acme, "same{i}", body) == "unchanged"
    }

    for refused in [withdraw(acme, "A3"), offer(acme, "A3", "gamma"), offer(acme, "A3", "beta")] {
      expect refused.status() == 409 and refused.text_at("error") == "terminal_busy"
    }

    expect offer(acme, "A3", "nobody").status() == 422 and withdraw(beta, "A3").status() == 404
    expect outcome(cast.gamma, "t", take_over("A3")) == "no_offer"
    expect offers_of(beta) == ["A3 p1 acme beta"]

    kill()
    Peers.set_rejecting(true)
    set_peer("controller", :ok)
    start([])
    expect finished(beta, "t").text_at("failure.code") == "rejected"
    expect since.outgoing_calls("POST") is [first, second] and first.body == second.body
    expect usage(cast.operator, "p1") == (300, 0)
    expect last_slot(cast.operator, "p1") == "A3 acme"
    expect acme.get("/terminals/A3").text_at("profile") == "home"
    expect offers_of(beta) == ["A3 p1 acme beta"] and handovers(acme).is_empty()
  })
}

test "a take-over can't start during the old provider's job, and a downgrade frees capacity last" {
  with_cast(full_splitter, cast => {
    _ = offer(cast.acme, "A3", "beta")
    set_peer("controller", :slow(5s))
    submit(cast.acme, "up", reconfigure("A3", "fast"))
    wait(1s)
    for profile in ["slow", "max"] {
      expect outcome(cast.beta, profile, take_over("A3", profile)) == "terminal_busy"
    }

    _ = finished(cast.acme, "up")
    expect usage(cast.operator, "p1") == (400, 0)
    expect last_slot(cast.operator, "p1") == "A3 acme"

    submit(cast.beta, "t", take_over("A3", "slow"))
    wait(1s)
    expect outcome(cast.gamma, "g", activate("G1", "p1", "slow")) == "no_capacity"
    expect usage(cast.operator, "p1") == (400, 0)
    expect last_slot(cast.operator, "p1") == "A3 acme"
    _ = finished(cast.beta, "t")
    expect usage(cast.operator, "p1") == (250, 0)
    expect last_slot(cast.operator, "p1") == "A3 beta"
  })
}

test "a terminal can be handed back, and neither an old job nor an old offer takes it again" {
  with_cast(full_splitter, cast => {
    (acme, beta) = (cast.acme, cast.beta)
    _ = offer(acme, "A3", "beta")
    first = run_job(beta, "t1", take_over("A3"))
    expect first.json_at("changed") == "true"
    expect outcome(acme, "r", remove("A3")) == "unchanged"
    expect outcome(beta, "t2", take_over("A3")) == "unchanged"
    expect outcome(beta, "t3", take_over("A3", "slow")) == "already_active"

    _ = offer(beta, "A3", "acme")
    expect outcome(acme, "t1", take_over("A3")) == "changed"
    again = beta.put("/jobs/t1", take_over("A3"))
    expect again.status() == 200 and again.body == first.body
    expect outcome(beta, "t4", take_over("A3")) == "no_offer"
    expect Peers.log[3..] == ["take_over A3", "take_over A3"]
    expect usage(cast.operator, "p1") == (300, 0)
    expect last_slot(cast.operator, "p1") == "A3 acme"
    expect handovers(acme) == ["A3 beta"] and handovers(beta) == ["A3 acme"]
  })
}

type Ending = withdrawn | replaced | removed | moved | move_rejected

test "an offer that has ended can't be used, but a rejected move doesn't end one" {
  with_cast(full_splitter, cast => {
    _ = offer(cast.acme, "A3", "beta")
    ending = each(Ending.all)
    match ending {
      :withdrawn => _ = withdraw(cast.acme, "A3")
      :replaced => _ = offer(cast.acme, "A3", "gamma")
      :removed => for i, body in [remove("A3"), activate("A3")] {
        _ = run_job(cast.acme, "j{i}", body)
      }
      :moved | :move_rejected => {
        Peers.set_rejecting(ending is :move_rejected)
        _ = run_job(cast.acme, "j", move("A3", "p2"))
        Peers.set_rejecting(false)
      }
    }

    expect outcome(cast.beta, "t", take_over("A3"))
      == if ending is :move_rejected { "changed" } else { "no_offer" }
  })
}

test "an offer expires after 30 days, but not for a take-over that has started" {
  with_cast(full_splitter, cast => {
    set_clock("2027-03-01T12:00:00Z")
    for serial in ["A2", "A3"] { _ = offer(cast.acme, serial, "beta") }
    set_clock("2027-03-31T11:00:00Z")
    beta = log_in("beta")
    is_rejected = each(false, true)
    Peers.set_rejecting(is_rejected)
    set_peer("controller", :slow(6s))

    set_clock("2027-03-31T11:59:59Z")
    submit(beta, "t2", take_over("A2"))
    wait(900ms)
    expect offers_of(beta).size == 2

    set_clock("2027-03-31T12:00:00.010Z")  // The offers were made within those 10 ms.
    expect offers_of(beta) == ["A2 p1 acme beta"]
    expect outcome(beta, "t3", take_over("A3")) == "no_offer"
    expect finished(beta, "t2").text_at("status")
      == if is_rejected { "failed" } else { "succeeded" }
    expect offers_of(beta).is_empty()
  })
}
