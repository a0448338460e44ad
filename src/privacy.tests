// Each two-worlds test plays its scene with and without a secret of acme's, and fails if another
// provider is sent anything different. It tries every route by itself, including any that's added.
import server/scenarios { Peers, TestClient, anonymous, set_peer, wait }
import server/two_worlds
import ./fake_controller { FakeController }
import ./job_helpers { activate, cancel, move, reconfigure, remove, run_job, submit, take_over }
import ./offer_helpers { offer, withdraw }
import ./scenes {
  add_provider, add_staff, make_key, put_port, script_with, set_up_network, with_server,
}

with scenarios, Peers = FakeController()

// Activating acme's serial is meant to tell that it's taken, so `probe` sends the other jobs.
const may_tell = "PUT /jobs/:id"

// These reply with a random token, which the random waits between a command's tries would shift.
// They're compared in the scene where no command is tried again.
const with_tokens: List<Str> = ["POST /login", "POST /password", "POST /keys"]

// Pages that end on or just before a provider's last row, where a `next` could name another's.
fn page_ends() -> List<Text> {
  lists: List<Text> = [
    "/terminals?", "/jobs?", "/events?", "/events?after=8&", "/events?after=9&", "/offers?",
  ]
  by_status = ["queued", "running", "succeeded", "failed"].map(status => "/jobs?status={status}&")
  (lists + by_status).flat_map(path => List.filled_by(4, i => "{path}limit={i + 1}"))
}

// Returns a provider that has a terminal on p1 that's on offer, and a job of each status.
fn add_neighbor(operator: TestClient, name: Str) -> TestClient {
  provider = add_provider(operator, name)
  _ = run_job(provider, "good", activate("{name}1"))
  _ = offer(provider, "{name}1", "acme")
  _ = run_job(provider, "bad", activate("BAD{name}"))
  for id in ["stuck", "behind"] { submit(provider, id, activate("STUCK{name}")) }
  provider
}

// Has the provider ask all that it can about acme's serials and job ids, short of activating them.
fn probe(provider: TestClient) {
  for serial in ["SECRET1", "STUCK1"] {
    for i, body in [
      move(serial, "p1"),
      reconfigure(serial, "pro"),
      remove(serial),
      take_over(serial),
    ] {
      _ = run_job(provider, "{serial}-{i}", body)
    }

    _ = offer(provider, serial, "acme")
    _ = withdraw(provider, serial)
  }

  for id in ["rejected", "running", "queued", "behind"] { _ = cancel(provider, id) }
  _ = run_job(provider, "install", activate("{provider.name}2"))
}

test "no list, count or refusal shows that another provider has jobs, terminals and offers" {
  set_time_limit(5m)
  name = each("acm", "acme2")  // Its rows are stored just before acme's, or just after them.
  two_worlds.run(with_server, worlds => {
    operator = set_up_network()
    (acme, neighbor) = (add_provider(operator, "acme"), add_neighbor(operator, name))
    script = script_with(make_key(neighbor))
    _ = add_provider(operator, "gamma")
    _ = worlds.secretly(owner: acme, outsiders: [neighbor, script, anonymous()], () => {
      _ = run_job(acme, "rejected", activate("BAD1", "p2"))
      for id in ["running", "queued"] { submit(acme, id, activate("STUCK1", "p2")) }
      _ = run_job(acme, "install", activate("SECRET1", "p2"))
      offer(acme, "SECRET1", "gamma")
    })

    for path in page_ends() { _ = neighbor.get(path) }
    probe(neighbor)
  }, except: with_tokens + [may_tell])
}

// A provider's own ID shows that the lower ones on its port are in use, but nothing else of them.
test "sharing a port doesn't show another provider's serial, profile, staff or keys" {
  set_time_limit(5m)
  two_worlds.run(
    with_server,
    worlds => {
      operator = set_up_network()
      (acme, beta) = (add_provider(operator, "acme"), add_provider(operator, "beta"))
      _ = worlds.secretly_either(
        owner: acme,
        outsiders: [beta],
        () => {
          _ = add_staff(operator, "acme", "ann")
          _ = make_key(acme)
          run_job(acme, "j1", activate("SECRET1", "p1", "home"))
        },
        () => run_job(acme, "j1", activate("SECRET2", "p1", "pro")),
      )

      probe(beta)
      expect run_job(beta, "big", activate("B1", "p1", "max")).text_at("failure.code")
        == "no_capacity"
    },
    except: [may_tell],
  )
}

test "a serial that's taken doesn't show who has it, where, or whether it's in service yet" {
  set_time_limit(5m)
  two_worlds.run(with_server, worlds => {
    operator = set_up_network()
    (acme, beta) = (add_provider(operator, "acme"), add_provider(operator, "beta"))
    gamma = add_provider(operator, "gamma")
    _ = put_port(operator, "p3")
    _ = worlds.secretly_either(
      owner: acme,
      outsiders: [beta],
      () => run_job(acme, "j1", activate("SECRET1", "p2", "home")),
      () => {
        set_peer("controller", :down)
        gamma.put("/jobs/j1", activate("SECRET1", "p3", "pro"))
      },
    )

    wait(1s)
    for i, body in [activate("SECRET1", "p2", "home"), activate("SECRET1", "p3", "max")] {
      expect run_job(beta, "j{i}", body).text_at("failure.code") == "serial_taken"
    }

    _ = cancel(beta, "j1")
  }, except: with_tokens)
}

test "a switch doesn't show the new provider the old one's profile or job ids" {
  set_time_limit(5m)
  two_worlds.run(with_server, worlds => {
    operator = set_up_network()
    (acme, beta) = (add_provider(operator, "acme"), add_provider(operator, "beta"))
    _ = worlds.secretly_either(
      owner: acme,
      outsiders: [beta],
      () => run_job(acme, "j1", activate("A1", "p1", "home")),
      () => run_job(acme, "j2", activate("A1", "p1", "pro")),
    )

    _ = offer(acme, "A1", "beta")
    _ = beta.get("/offers")
    _ = cancel(beta, "j1")
    expect run_job(beta, "t", take_over("A1", "home")).json_at("changed") == "true"
  })
}

test "a switch doesn't show the old provider the new one's profile or job ids" {
  set_time_limit(5m)
  two_worlds.run(
    with_server,
    worlds => {
      operator = set_up_network()
      (acme, beta) = (add_provider(operator, "acme"), add_provider(operator, "beta"))
      _ = run_job(acme, "j1", activate("A1"))
      _ = offer(acme, "A1", "beta")
      _ = worlds.secretly_either(
        owner: beta,
        outsiders: [acme],
        () => run_job(beta, "t1", take_over("A1", "home")),
        () => run_job(beta, "t2", take_over("A1", "pro")),
      )

      expect acme.get("/events").contains("handed_over")
      _ = cancel(acme, "t1")
    },
    except: [may_tell],
  )
}
