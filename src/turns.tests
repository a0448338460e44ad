// Fair turns: how providers share the controller, and how one provider's jobs share its places.
import server/scenarios {
  FakeResponse, Peers, TestClient, becomes_true, kill, set_peer, start, wait,
}
import ./fake_controller { FakeController }
import ./job_helpers { activate, finished, status_of, submit, submit_installs }
import ./scenes { add_provider, large_ports, with_cast }

with scenarios, Peers = FakeController(delay: 5s, capacity_mbps: 100_000)

// Adds providers, each of which queues `size` installs whose serials start with `prefix`. Each
// queues all of its own before the next begins.
fn add_busy_providers(
  operator: TestClient,
  count: Size,
  size: Int,
  prefix: Str = "A",
) -> List<TestClient> {
  providers = List.filled_by(count, n => add_provider(operator, "bulk{n}"))
  for n, provider in providers { submit_installs(provider, "{prefix}{n}X", size) }
  providers
}

fn installed(provider: TestClient) -> Int { provider.get("/terminals").int_at("items.size") }

fn time_to_install(provider: TestClient, serial: Str) -> Duration {
  began = Clock.monotonic()
  submit(provider, serial, activate(serial))
  expect becomes_true(5m, () => status_of(provider, serial) == "succeeded")
  Clock.monotonic() - began
}

test "one provider's bulk migration doesn't stall another's single install" {
  with_cast(large_ports, cast => {
    submit_installs(cast.acme, "A", 100)
    submit(cast.beta, "j", activate("B1"))
    wait(6s)
    expect status_of(cast.beta, "j") == "succeeded" and Peers.log.size < 20
    expect becomes_true(3m, () => Peers.log.size == 101)
    expect finished(cast.acme, "A99").text_at("status") == "succeeded"
  })
}

test "a bulk migration doesn't stall another provider's install after an outage and a restart" {
  with_cast(large_ports, cast => {
    set_peer("controller", :down)
    submit_installs(cast.acme, "A", 100)
    submit(cast.beta, "j", activate("B1"))
    wait(5m)
    kill()
    set_peer("controller", :ok)
    start([])

    // It may have up to 30 s left to wait for its next try. The backlog takes two minutes.
    wait(40s)
    expect status_of(cast.beta, "j") == "succeeded" and Peers.log.size < 40
  })
}

test "a backlog has four commands with the controller at once, and all of them have eight" {
  (count, most) = each((1, 4), (4, 8))
  with_cast(large_ports, cast => {
    providers = add_busy_providers(cast.operator, count, 12)
    expect becomes_true(1m, () => providers.all(provider => installed(provider) == 12))
    expect Peers.most_at_once == most and Peers.most_for_one_provider == 4
    expect Peers.log.size == count * 12
  })
}

// Ten providers are more than there are places, and the first has queued all of its jobs before the
// last has any.
test "several backlogs share the controller, and an install waits for just one command to end" {
  (count, restarts) = (each(2, 4, 10), each(false, true))
  with_cast(large_ports, cast => {
    providers = add_busy_providers(cast.operator, count, 24)
    if restarts {
      kill()
      start([])
    }

    expect time_to_install(cast.beta, "B1") < 11s
    wait(10s)

    // The first had a head start of one round.
    counts = providers.map(provider => installed(provider)).sorted()
    expect counts[0] >= 2 and counts[count - 1] - counts[0] <= 4 and counts[count - 1] < 24
  })
}

test "commands that the controller never answers don't stall other jobs" {
  with_cast(large_ports, cast => {
    Peers.set_delay(0s)
    submit_installs(cast.acme, "STUCK", 10)
    wait(5m)

    for i, provider in [cast.acme, cast.beta] {
      submit(provider, "next", activate("B{i}"))
      wait(2s)
      expect status_of(provider, "next") == "succeeded"
    }
  })
}

test "several backlogs of commands that fail don't hold up an install" {
  with_cast(large_ports, cast => {
    _ = add_busy_providers(cast.operator, 4, 24, "STUCK")
    for serial in ["B1", "B2"] {
      expect time_to_install(cast.beta, serial) < 6s
      wait(2m)
    }
  })
}

test "commands that hang in every place give way to an install after their 10 s" {
  with_cast(large_ports, cast => {
    _ = add_busy_providers(cast.operator, 4, 24, "HUNG")
    for serial in ["B1", "B2"] {
      expect time_to_install(cast.beta, serial) < 16s
      wait(2m)
    }
  })
}

test "a command that's told to come back in an hour doesn't hold up another provider's install" {
  with_cast(large_ports, cast => {
    Peers.respond_to_stuck(FakeResponse { status: 503, headers: [("retry-after", "3600")] })
    submit(cast.acme, "stuck", activate("STUCK1", "p2"))
    wait(1s)
    expect time_to_install(cast.beta, "B1") < 6s
  })
}

// Each way in which HTTP lets a server ask its client to slow down, and none.
const hints: List<List<(Text, Text)>> = [
  [],
  [("retry-after", "20")],
  [("retry-after", "Wed, 01 Mar 2028 09:00:00 GMT")],
  [("retry-after-ms", "3600000")],
  [("x-ratelimit-remaining", "0"), ("x-ratelimit-reset", "3600")],
]

test "whatever one command gets in place of an answer, it's asked again and holds up no other" {
  set_time_limit(5m)
  status = each(200, 202, 303, 400, 401, 403, 404, 409, 410, 429, 500, 502, 503, 507)
  headers = each(hints)
  with_cast(large_ports, cast => {
    (acme, beta) = (cast.acme, cast.beta)
    Peers.respond_to_stuck(FakeResponse { status, headers })
    submit(acme, "stuck", activate("STUCK1"))
    for i, provider in [beta, acme, beta] {
      wait(10s)
      expect time_to_install(provider, "B{i}") < 6s
    }

    expect status_of(acme, "stuck") == "running"
    Peers.respond_to_stuck(FakeResponse { body: `{"result":"applied"}` })
    wait(31s)
    expect status_of(acme, "stuck") == "succeeded"
  })
}

test "while many of a provider's commands keep failing, its other jobs get turns" {
  (prefix, count) = each(("STUCK", 40), ("HUNG", 8))
  with_cast(large_ports, cast => {
    Peers.set_delay(0s)
    Peers.respond_to_stuck(FakeResponse { status: 503 })
    submit_installs(cast.acme, prefix, count)
    wait(30s)

    submit(cast.acme, "next", activate("A2", "p3"))
    submit(cast.beta, "next", activate("B1", "p3"))
    wait(5s)
    expect status_of(cast.beta, "next") == "succeeded"
    wait(55s)
    expect status_of(cast.acme, "next") == "succeeded"
  })
}

test "a backlog gets through beside twenty commands that hang" {
  with_cast(large_ports, cast => {
    Peers.set_delay(1s)
    submit_installs(cast.beta, "HUNG", 20)
    submit_installs(cast.beta, "B", 100)
    wait(6m)
    expect installed(cast.beta) == 100
  })
}

test "an install doesn't wait for all of its own provider's backlog, once that's a minute old" {
  with_cast(large_ports, cast => {
    Peers.set_delay(1s)
    submit_installs(cast.beta, "B", 400)
    wait(61s)
    submit(cast.beta, "urgent", activate("C1"))
    wait(4s)
    expect status_of(cast.beta, "urgent") == "succeeded" and Peers.log.size < 299
  })
}
