// The whole server under races, faults and load. The fake controller checks each command as it
// comes.
import tasks
import server/scenarios { Peers, TestClient, becomes_true, kill, set_peer, start, wait }
import ./fake_controller { FakeController }
import ./job_helpers { activate, finished, move, run_job }
import ./scenes { add_provider, set_up_network, with_server }

with scenarios, Peers = FakeController()

// Has two providers submit a job each at the same time, and returns how the two jobs end, sorted.
fn race(operator: TestClient, first: Str, second: Str) -> List<Text> {
  providers = [add_provider(operator, "acme"), add_provider(operator, "beta")]
  bodies = [first, second]
  simulate(only: [], () => {
    _ = tasks.map_index(2, i => providers[i].put("/jobs/j", bodies[i]))
    wait(1s)
  })

  ends = providers.map(provider => {
    job = finished(provider, "j")
    job.text_at(if job.text_at("status") == "failed" { "failure.code" } else { "status" })
  })

  ends.sorted()
}

test "of two providers who want one serial, one gets it" {
  with_server(() => {
    ends = race(set_up_network(), activate("A1", "p1"), activate("A1", "p2"))
    expect ends == ["serial_taken", "succeeded"] and Peers.log == ["activate A1"]
  })
}

test "of two providers who want a port's last capacity, one gets it" {
  with_server(() => {
    ends = race(set_up_network(), activate("A1", "p1", "pro"), activate("B1", "p1", "pro"))
    expect ends == ["no_capacity", "succeeded"] and Peers.log.size == 1
  })
}

test "two installs on one port both succeed, with different IDs" {
  with_server(() => {
    expect race(set_up_network(), activate("A1"), activate("B1")) == ["succeeded", "succeeded"]
    expect Peers.lines.values().map(line => line.onu_id).sorted() == [1, 2]
  })
}

test "a job that's sent twice at once is accepted once" {
  with_server(() => {
    acme = add_provider(set_up_network(), "acme")
    statuses = simulate(only: [], () => {
      tasks.map_index(2, _ => acme.put("/jobs/j", activate("A1")).status())
    })

    _ = finished(acme, "j")
    expect statuses.sorted() == [200, 202] and Peers.log == ["activate A1"]
  })
}

// This runs many times, each with a crash, a power loss, a bad disk or a lost call at another
// point.
test "whatever fails, accepted jobs are kept, and end as the controller says" {
  set_time_limit(5m)
  with_server(() => {
    operator = set_up_network()
    acme = add_provider(operator, "acme")
    _ = run_job(acme, "first", activate("A1"))
    bodies = [move("A1", "p2"), activate("BAD1"), activate("A2")]
    replies = simulate(() => {
      sent = tasks.map_index(3, i => acme.put("/jobs/j{i}", bodies[i]))
      wait(1s)
      sent
    })

    // A script that got no reply sends its job again.
    for i, reply in replies {
      status = acme.put("/jobs/j{i}", bodies[i]).status()
      expect status == 200 or (status == 202 and reply.end is not :status(202))
    }

    ends = List.filled_by(3, i => finished(acme, "j{i}").text_at("status"))
    expect ends == ["succeeded", "failed", "succeeded"]
    expect Peers.log.sorted() == ["activate A1", "activate A2", "activate BAD1", "move A1"]

    for serial, line in Peers.lines {
      terminal = acme.get("/terminals/{serial}")
      expect terminal.text_at("port") == line.port and terminal.int_at("onu_id") == line.onu_id
      usage = operator.get("/ports/{line.port}/usage")
      expect usage.int_at("slots.size") == 1 and usage.int_at("reserved_mbps") == 0
    }
  })
}
