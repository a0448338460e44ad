// Jobs under faults. Each test runs many times, with a crash, a power loss, a bad disk or a lost
// call at another point.
import json
import tasks
import server/scenarios { Peers, TestClient, power_loss, start, wait }
import ./fake_controller { FakeController, Line }
import ./job_helpers {
  activate, expect_all_succeed, finished, move, reconfigure, remove, run_job, statuses, submit,
  submit_installs,
}
import ./scenes { add_provider, one_offer, put_port, set_up_network, with_cast, with_server }

// It's slow enough that the second job of a line arrives while the first is running.
with scenarios, Peers = FakeController(delay: 200ms)

test "whatever fails, accepted jobs are kept, and end as the controller says" {
  set_time_limit(5m)
  with_server(() => {
    Peers.set_delay(0s)
    operator = set_up_network()
    acme = add_provider(operator, "acme")
    _ = run_job(acme, "first", activate("A1"))
    bodies = [move("A1", "p2"), activate("BAD1"), activate("A2")]
    replies = simulate(() => {
      sent = tasks.map_index(3, i => acme.put("/jobs/j{i}", bodies[i]))
      wait(1s)
      sent
    })

    // A script that got no reply sends its job again.
    for i, reply in replies {
      status = acme.put("/jobs/j{i}", bodies[i]).status()
      expect status == 200 or (status == 202 and reply.end is not :status(202))
    }

    ends = List.filled_by(3, i => finished(acme, "j{i}").text_at("status"))
    expect ends == ["succeeded", "failed", "succeeded"]
    expect Peers.log.sorted() == ["activate A1", "activate A2", "activate BAD1", "move A1"]

    for serial, line in Peers.lines {
      terminal = acme.get("/terminals/{serial}")
      expect terminal.text_at("port") == line.port and terminal.int_at("onu_id") == line.onu_id
      usage = operator.get("/ports/{line.port}/usage")
      expect usage.int_at("slots.size") == 1 and usage.int_at("reserved_mbps") == 0
    }
  })
}

test "whatever fails, each job of a backlog is sent under one id, and ends"
    with Peers = FakeController(delay: 1s, capacity_mbps: 100_000) {
  set_time_limit(5m)
  with_cast(one_offer, cast => {
    submit_installs(cast.beta, "B", 6)
    submit(cast.beta, "behind", reconfigure("B0", "fast"))
    simulate(() => wait(1.5s))
    expect_all_succeed(cast.beta, 7)
    expect Peers.log.size == 8
  })
}

// A job, and how it has to end.
data Planned { action: Text, body: Text, end: Text }

// A1 starts out on p1 with the profile "pro", and has to end up with `final`.
fn run_in_line(plan: [Planned], final: Line?) {
  with_server(() => {
    operator = set_up_network()
    _ = put_port(operator, "dark")
    acme = add_provider(operator, "acme")
    _ = run_job(acme, "first", activate("A1", "p1", "pro"))

    // To keep its jobs in order, a script stops at the first that isn't accepted.
    accepted = simulate(() => {
      var count = 0
      while count < plan.size and acme.put("/jobs/j{count}", plan[count].body).end is :status(202) {
        count += 1
      }

      wait(1s)
      count
    })

    for i, job in plan {
      status = acme.put("/jobs/j{i}", job.body).status()
      expect status == 200 or (status == 202 and i >= accepted)
    }

    for i, job in plan { expect finished(acme, "j{i}").text_at("status") == job.end }
    power_loss()
    start([])

    expect Peers.log == ["activate A1"] + plan.map(job => "{job.action} A1")
    expect Peers.lines.get("A1") == final
    expect_records(operator, acme, final)
    for i, job in plan {
      expect statuses(acme, "j{i}") == ["queued", "running", job.end]
    }
  })
}

// The terminal is as the controller has it, and no port holds anything else.
fn expect_records(operator: TestClient, provider: TestClient, final: Line?) {
  terminal = provider.get("/terminals/A1")
  if final is some(line) {
    expect json.decode<Line>(terminal.body) == line
  } else {
    expect terminal.status() == 404
  }

  for port in ["p1", "p2", "dark"] {
    usage = operator.get("/ports/{port}/usage")
    (slots, mbps) = if final is some(line) and line.port == port { (1, line.mbps) } else { (0, 0) }
    expect usage.int_at("slots.size") == slots and usage.int_at("committed_mbps") == mbps
    expect usage.int_at("reserved_mbps") == 0
  }
}

test "whatever fails, an upgrade is applied before the removal behind it" {
  set_time_limit(5m)
  run_in_line(
    [
      Planned { action: "reconfigure", body: reconfigure("A1", "max"), end: "succeeded" },
      Planned { action: "remove", body: remove("A1"), end: "succeeded" },
    ],
    none,
  )
}

test "whatever fails, a rejected move frees its reservation, and a downgrade behind it runs" {
  set_time_limit(5m)
  run_in_line(
    [
      Planned { action: "move", body: move("A1", "dark"), end: "failed" },
      Planned { action: "reconfigure", body: reconfigure("A1", "home"), end: "succeeded" },
    ],
    Line { port: "p1", onu_id: 1, splitter_port: 1, profile: "home", mbps: 100 },
  )
}

test "whatever fails, a removal is applied before the activation behind it" {
  set_time_limit(5m)
  run_in_line(
    [
      Planned { action: "remove", body: remove("A1"), end: "succeeded" },
      Planned { action: "activate", body: activate("A1", "p2", "max"), end: "succeeded" },
    ],
    Line { port: "p2", onu_id: 1, splitter_port: 1, profile: "max", mbps: 1_000 },
  )
}
