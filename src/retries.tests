// When a command that got no answer is sent again. turns.tests has what that leaves for other jobs.
import server/scenarios { FakeResponse, Peers, TestClient, becomes_true, kill, start, wait }
import ./fake_controller { FakeController, Try }
import ./job_helpers { expect_all_succeed, status_of, submit, submit_installs, take_over }
import ./offer_helpers { handovers }
import ./scenes { one_offer, with_cast }

with scenarios, Peers = FakeController(delay: 1s, capacity_mbps: 100_000)

fn busy() -> FakeResponse { FakeResponse { status: 503 } }

fn late() -> FakeResponse {
  FakeResponse { body: `{"result":"applied"}`, delay_ms: 12_000 }
}

fn tries_of(serial: Str) -> List<Try> { Peers.tries.filter(it => it.serial == serial) }

// A1's first command was its activation.
fn take_over_tries() -> List<Try> { copy tries_of("A1")[1..] }

test "a take-over that's answered late is sent again ahead of 400 activations" {
  with_cast(one_offer, cast => {
    Peers.respond_next("A1", [late()])
    submit(cast.beta, "t", take_over("A1", "fast"))
    submit_installs(cast.beta, "B", 400)
    expect becomes_true(20s, () => status_of(cast.beta, "t") == "succeeded")
    expect take_over_tries() is [first, second] and second.began - first.began < 20s

    expect_all_succeed(cast.beta, 401)
    expect handovers(cast.acme) == ["A1 beta"] and Peers.log.size == 402
    expect Peers.most_for_one_provider == 4
  })
}

test "a take-over that gets three 503s is sent again ahead of 400 activations, even after a kill" {
  with_cast(one_offer, cast => {
    Peers.respond_next("A1", List.filled(3, FakeResponse { ..busy(), delay_ms: 1_000 }))
    submit(cast.beta, "t", take_over("A1", "fast"))
    submit_installs(cast.beta, "B", 400)
    expect becomes_true(45s, () => take_over_tries().size == 2)
    kill()
    start([])

    expect becomes_true(45s, () => status_of(cast.beta, "t") == "succeeded")
    expect take_over_tries() is [first, _, _, last] and last.ends - first.began < 44s
    expect_all_succeed(cast.beta, 401)
  })
}

type Mishap = busy | late | dropped | junk

fn Mishap.response(self) -> FakeResponse {
  match self {
    :busy => busy()
    :late => late()
    :dropped => FakeResponse { status: 0 }
    :junk => FakeResponse { body: "OK" }
  }
}

type Position = Int where 0 <= it < 60
type BacklogSize = Int where 60 <= it <= 200
type Mishaps = List<Mishap> where 1 <= it.size <= 6

// One job of the backlog, and what its first tries get.
data Trouble { position: Position, mishaps: Mishaps }
type Troubles = List<Trouble> where 1 <= it.size <= 3

type DelayMs = Int where 500 <= it <= 1_000

// The waits that NOTES.md gives.
const waits: [Duration] = [1s, 2s, 4s, 8s, 16s, 30s]

test "whatever its backlog, a provider with a few failing commands has each sent again on time" (
  troubles: Troubles,
  count: BacklogSize,
  delay_ms: DelayMs,
  has_rival: Bool,
) {
  set_time_limit(5m)
  with_cast(one_offer, cast => {
    Peers.set_delay(Duration.from_ms(delay_ms))
    for trouble in troubles {
      Peers.respond_next("B{trouble.position}", trouble.mishaps.map(it => it.response()))
    }

    if has_rival { submit_installs(cast.gamma, "G", 60) }
    submit_installs(cast.beta, "B", count)
    expect_all_succeed(cast.beta, count)

    for trouble in troubles {
      tries = tries_of("B{trouble.position}")
      for i in 1..tries.size {
        due = tries[i - 1].ends + waits[i - 1]
        expect due - 100ms <= tries[i].began <= due + 3s
      }
    }

    expect Peers.most_for_one_provider <= 4
  })
}
