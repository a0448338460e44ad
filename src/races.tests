// Jobs that are sent at the same time. Each test runs many times, with its tasks in another order.
import tasks
import server/scenarios { Peers, TestClient, wait }
import ./fake_controller { FakeController }
import ./job_helpers { activate, finished }
import ./scenes { add_provider, set_up_network, with_server }

with scenarios, Peers = FakeController()

// Has two providers submit a job each at the same time, and returns how the two jobs end, sorted.
fn race(operator: TestClient, first: Str, second: Str) -> List<Text> {
  providers = [add_provider(operator, "acme"), add_provider(operator, "beta")]
  bodies = [first, second]
  simulate(only: [], () => {
    _ = tasks.map_index(2, i => providers[i].put("/jobs/j", bodies[i]))
    wait(1s)
  })

  ends = providers.map(provider => {
    job = finished(provider, "j")
    job.text_at(if job.text_at("status") == "failed" { "failure.code" } else { "status" })
  })

  ends.sorted()
}

test "of two providers who want one serial, one gets it" {
  with_server(() => {
    ends = race(set_up_network(), activate("A1", "p1"), activate("A1", "p2"))
    expect ends == ["serial_taken", "succeeded"] and Peers.log == ["activate A1"]
  })
}

test "of two providers who want a port's last capacity, one gets it" {
  with_server(() => {
    ends = race(set_up_network(), activate("A1", "p1", "pro"), activate("B1", "p1", "pro"))
    expect ends == ["no_capacity", "succeeded"] and Peers.log.size == 1
  })
}

test "two installs on one port both succeed, with different IDs" {
  with_server(() => {
    expect race(set_up_network(), activate("A1"), activate("B1")) == ["succeeded", "succeeded"]
    expect Peers.lines.values().map(line => line.onu_id).sorted() == [1, 2]
  })
}

test "a job that's sent twice at once is accepted once" {
  with_server(() => {
    acme = add_provider(set_up_network(), "acme")
    statuses = simulate(only: [], () => {
      tasks.map_index(2, _ => acme.put("/jobs/j", activate("A1")).status())
    })

    _ = finished(acme, "j")
    expect statuses.sorted() == [200, 202] and Peers.log == ["activate A1"]
  })
}
