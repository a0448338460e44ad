// Switches under races and faults. Each test runs many times, with its tasks in another order, or a
// crash, a power loss, a bad disk or a lost call at another point.
import tasks
import server/scenarios { Peers, power_loss, start, wait }
import ./fake_controller { FakeController }
import ./job_helpers { finished, reconfigure, remove, take_over }
import ./offer_helpers { handovers, offer, offers_of, withdraw }
import ./scenes { Cast, full_splitter, last_slot, usage, with_cast }

with scenarios, Peers = FakeController(delay: 200ms)

// A3 is in its place, with the one provider that the controller has, and acme knows whether that's
// still itself.
fn expect_owner(cast: Cast, owner: Str) {
  for provider in [cast.acme, cast.beta, cast.gamma] {
    terminal = provider.get("/terminals/A3")
    if provider.name == owner {
      expect terminal.int_at("onu_id") == 2 and terminal.int_at("splitter_port") == 3
    } else {
      expect terminal.status() == 404
    }
  }

  expect Peers.owners.get("A3") == some(owner)
  expect handovers(cast.acme).count(told => told.starts_with("A3"))
    == if owner == "acme" { 0 } else { 1 }
}

test "whatever fails, a take-over ends as the controller says, and the old provider is told once" {
  set_time_limit(5m)
  with_cast(full_splitter, cast => {
    _ = offer(cast.acme, "A3", "beta")
    is_rejected = each(false, true)
    Peers.set_rejecting(is_rejected)
    reply = simulate(() => {
      sent = cast.beta.put("/jobs/t", take_over("A3", "fast"))
      wait(1s)
      sent
    })

    status = cast.beta.put("/jobs/t", take_over("A3", "fast")).status()
    expect status == 200 or (status == 202 and reply.end is not :status(202))
    expect finished(cast.beta, "t").text_at("status")
      == if is_rejected { "failed" } else { "succeeded" }
    power_loss()
    start([])

    expect Peers.log[3..] == ["take_over A3"]
    expect_owner(cast, if is_rejected { "acme" } else { "beta" })
    expect usage(cast.operator, "p1") == if is_rejected { (300, 0) } else { (400, 0) }
    expect last_slot(cast.operator, "p1") == if is_rejected { "A3 acme" } else { "A3 beta" }
    expect offers_of(cast.beta).size == if is_rejected { 1 } else { 0 }
  })
}

test "whatever fails, an offer or a withdrawal that was confirmed is kept" {
  set_time_limit(5m)
  with_cast(full_splitter, cast => {
    _ = offer(cast.acme, "A2", "beta")
    (made, withdrawn) = simulate(() => (offer(cast.acme, "A3", "beta"), withdraw(cast.acme, "A2")))
    power_loss()
    start([])

    listed = offers_of(cast.beta)
    expect made.end is not :status(200) or listed.has("A3 p1 acme beta")
    expect withdrawn.end is not :status(204) or not listed.has("A2 p1 acme beta")
  })
}

test "of a take-over and a change to its offer, just one succeeds" {
  with_cast(full_splitter, cast => {
    _ = offer(cast.acme, "A3", "beta")
    is_withdrawal = each(true, false)
    delay = each(0ms, 100ms)
    statuses = simulate(only: [], () => tasks.map_index(2, i => {
      if i == 0 { return cast.beta.put("/jobs/t", take_over("A3")).status() }
      _ = tasks.sleep(delay)
      (if is_withdrawal {
        withdraw(cast.acme, "A3")
      } else {
        offer(cast.acme, "A3", "gamma")
      }).status()
    }))

    job = finished(cast.beta, "t")
    if statuses[1] is 200 | 204 {
      expect job.text_at("failure.code") == "no_offer"
      expect_owner(cast, "acme")
    } else {
      expect statuses[1] == 409 and offers_of(cast.gamma).is_empty()
      expect_owner(cast, "beta")
    }
  })
}

test "of a take-over and the old provider's job, one goes ahead and the other finds it busy" {
  with_cast(full_splitter, cast => {
    _ = offer(cast.acme, "A3", "beta")
    providers = each([cast.acme, cast.beta], [cast.beta, cast.acme])
    own = each(reconfigure("A3", "fast"), remove("A3"))
    simulate(only: [], () => {
      _ = tasks.map(
        providers,
        it => it.put("/jobs/j", if it.name == "acme" { own } else { take_over("A3") }),
      )
      wait(1s)
    })

    jobs = providers.map(provider => finished(provider, "j"))
    expect jobs.filter(job => job.text_at("status") == "failed") is [loser]
      and loser.text_at("failure.code") == "terminal_busy"
    expect Peers.log.size == 4
      and handovers(cast.acme).size == Peers.log.count(sent => sent == "take_over A3")
  })
}

test "of three take-overs at once, those that fit succeed, and each is told of" {
  with_cast(full_splitter, cast => {
    takers = [(cast.beta, "A1", "fast"), (cast.gamma, "A2", "fast"), (cast.beta, "A3", "home")]
    for (taker, serial, _) in takers { _ = offer(cast.acme, serial, taker.name) }
    simulate(only: [], () => {
      _ = tasks.map(
        takers,
        ((taker, serial, profile)) => taker.put("/jobs/{serial}", take_over(serial, profile)),
      )
      wait(1s)
    })

    won = takers.filter(
      ((taker, serial, _)) => finished(taker, serial).text_at("status") == "succeeded"
    )
    expect won.size == 2
    expect usage(cast.operator, "p1") == (400, 0)
    expect last_slot(cast.operator, "p1") == "A3 beta"
    expect handovers(cast.acme).sorted() == won.map(((taker, serial, _)) => "{serial} {taker.name}")
  })
}
