// How several providers share the controller. main.tests has the cases with one backlog.
import server/scenarios { FakeResponse, Peers, TestClient, becomes_true, kill, start, wait }
import ./fake_controller { FakeController }
import ./job_helpers { activate, status_of, submit }
import ./scenes { add_provider, put_port, set_up_network, with_server }

with scenarios, Peers = FakeController(delay: 5s)

// Adds providers, each of which queues `size` installs whose serials start with `prefix`. Each
// queues all of its own before the next begins.
fn add_backlogs(
  operator: TestClient,
  count: Size,
  size: Int,
  prefix: Str = "A",
) -> List<TestClient> {
  _ = put_port(operator, "big", last_onu_id: 256, splitter_ports: 256)
  _ = operator.put("/profiles/tiny", `{"mbps":1}`)
  providers = List.filled_by(count, n => add_provider(operator, "bulk{n}"))
  for n, provider in providers {
    for i in 0..size {
      submit(provider, "j{i}", activate("{prefix}{n}X{i}", "big", "tiny"))
    }
  }

  providers
}

fn installed(provider: TestClient) -> Int { provider.get("/terminals").int_at("items.size") }

fn time_to_install(provider: TestClient, serial: Str) -> Duration {
  began = Clock.monotonic()
  submit(provider, serial, activate(serial))
  expect becomes_true(5m, () => status_of(provider, serial) == "succeeded")
  Clock.monotonic() - began
}

test "a backlog has four commands with the controller at once, and all of them have eight" {
  (count, most) = each((1, 4), (4, 8))
  with_server(() => {
    providers = add_backlogs(set_up_network(), count, 12)
    expect becomes_true(1m, () => providers.all(provider => installed(provider) == 12))
    expect Peers.most_at_once == most and Peers.most_for_one_provider == 4
    expect Peers.log.size == count * 12
  })
}

// Ten providers are more than there are places, and the first has queued all of its jobs before the
// last has any.
test "several backlogs share the controller, and an install waits for just one command to end" {
  (count, restarts) = (each(2, 4, 10), each(false, true))
  with_server(() => {
    operator = set_up_network()
    beta = add_provider(operator, "beta")
    providers = add_backlogs(operator, count, 24)
    if restarts {
      kill()
      start([])
    }

    expect time_to_install(beta, "B1") < 11s
    wait(10s)

    // The first had a head start of one round.
    counts = providers.map(provider => installed(provider)).sorted()
    expect counts[0] >= 2 and counts[count - 1] - counts[0] <= 4 and counts[count - 1] < 24
  })
}

test "several backlogs of commands that fail don't hold up an install" {
  with_server(() => {
    operator = set_up_network()
    beta = add_provider(operator, "beta")
    _ = add_backlogs(operator, 4, 24, "STUCK")
    for serial in ["B1", "B2"] {
      expect time_to_install(beta, serial) < 6s
      wait(2m)
    }
  })
}

test "commands that hang in every place give way to an install after their 10 s" {
  with_server(() => {
    operator = set_up_network()
    beta = add_provider(operator, "beta")
    _ = add_backlogs(operator, 4, 24, "HUNG")
    for serial in ["B1", "B2"] {
      expect time_to_install(beta, serial) < 16s
      wait(2m)
    }
  })
}

test "a command that's told to come back in an hour doesn't hold up another provider's install" {
  with_server(() => {
    operator = set_up_network()
    beta = add_provider(operator, "beta")
    Peers.respond_to_stuck(FakeResponse { status: 503, headers: [("retry-after", "3600")] })
    _ = add_backlogs(operator, 1, 1, "STUCK")
    wait(1s)
    expect time_to_install(beta, "B1") < 6s
  })
}

// Each way in which HTTP lets a server ask its client to slow down, and none.
const hints: List<List<(Text, Text)>> = [
  [],
  [("retry-after", "20")],
  [("retry-after", "Wed, 01 Mar 2028 09:00:00 GMT")],
  [("retry-after-ms", "3600000")],
  [("x-ratelimit-remaining", "0"), ("x-ratelimit-reset", "3600")],
]

test "whatever one command gets in place of an answer, it's asked again and holds up no other" {
  set_time_limit(5m)
  status = each(200, 202, 303, 400, 401, 403, 404, 409, 410, 429, 500, 502, 503, 507)
  headers = each(hints)
  with_server(() => {
    operator = set_up_network()
    (acme, beta) = (add_provider(operator, "acme"), add_provider(operator, "beta"))
    Peers.respond_to_stuck(FakeResponse { status, headers })
    submit(acme, "stuck", activate("STUCK1"))
    for i, provider in [beta, acme, beta] {
      wait(10s)
      expect time_to_install(provider, "B{i}") < 6s
    }

    expect status_of(acme, "stuck") == "running"
    Peers.respond_to_stuck(FakeResponse { body: `{"result":"applied"}` })
    wait(31s)
    expect status_of(acme, "stuck") == "succeeded"
  })
}
