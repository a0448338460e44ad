// Cancelling under races and faults, and against a plain model of one provider's lines.
import tasks
import time
import server/scenarios { Peers, TestClient, checkpoint, kill, power_loss, start, wait }
import ./fake_controller { FakeController }
import ./job_helpers {
  activate, cancel, finished, hold, is_cancelled, is_too_late, move, reconfigure, remove, status_of,
  statuses, submit,
}
import ./scenes { one_terminal, with_cast }

with scenarios, Peers = FakeController(delay: 1s)

// Has acme take all four of its places, so that a job at the front of its line stays queued.
fn fill_places(acme: TestClient) {
  for i in 0..4 { hold(acme, "b{i}", activate("B{i}", "p2", "slow")) }
}

fn commands_for(serial: Str) -> List<Text> {
  Peers.log.filter_map(sent => sent.strip_suffix(" {serial}").map(action => copy action))
}

// The removal "cut" was either cancelled or carried out, and the move behind it ran afterward.
// Returns whether it was cancelled.
fn expect_one_end(acme: TestClient, ahead: List<Text>) -> Bool {
  behind = finished(acme, "behind")
  was_cancelled = is_cancelled(acme.get("/jobs/cut"))
  if was_cancelled {
    expect statuses(acme, "cut") == ["queued", "failed"] and commands_for("A1") == ahead + ["move"]
    expect behind.text_at("service.port") == "p2"
  } else {
    expect statuses(acme, "cut") == ["queued", "running", "succeeded"]
    expect commands_for("A1") == ahead + ["remove"]
    expect behind.text_at("failure.code") == "not_active"
  }

  was_cancelled
}

test "whatever fails, a cancellation that was confirmed is kept, and the job behind it runs" {
  set_time_limit(5m)
  with_cast(one_terminal, cast => {
    acme = cast.acme
    is_at_front = each(false, true)
    if is_at_front { fill_places(acme) } else { hold(acme, "j1", reconfigure("A1", "fast")) }
    submit(acme, "cut", remove("A1"))
    submit(acme, "behind", move("A1", "p2"))

    // The second reply may be about a change that the first is still saving.
    replies = simulate(() => tasks.map_index(2, _ => cancel(acme, "cut")))
    power_loss()
    start([])

    ahead: List<Text> = if is_at_front { ["activate"] } else { ["activate", "reconfigure"] }
    if expect_one_end(acme, ahead) {
      expect replies.all(reply => reply.end is not :status(409))
    } else {
      expect replies.all(reply => reply.end is not :status(200))
    }
  })
}

test "of a job's start and its cancellation, just one happens" {
  with_cast(one_terminal, cast => {
    acme = cast.acme
    hold(acme, "j1", reconfigure("A1", "fast"))
    submit(acme, "cut", remove("A1"))
    submit(acme, "behind", move("A1", "p2"))

    // The job ahead ends a few milliseconds more than a second after it began.
    began = time.parse(acme.get("/jobs/j1").text_at("updated_at")) else panic("it isn't a time")
    wait(began + 1ms * each(1_000..1_016) - Moment.from_ms(checkpoint().at))
    reply = simulate(only: [], () => cancel(acme, "cut"))
    was_cancelled = expect_one_end(acme, ["activate", "reconfigure"])
    expect if was_cancelled { is_cancelled(reply) } else { is_too_late(reply) }
  })
}

test "when neighbors in a line are cancelled at once, the job behind them runs once" {
  with_cast(one_terminal, cast => {
    acme = cast.acme
    fill_places(acme)
    ids = ["first", "cut", "third"]
    for id in ids { submit(acme, id, remove("A1")) }
    submit(acme, "behind", move("A1", "p2"))
    replies = simulate(only: [], () => tasks.map(ids, id => cancel(acme, id)))
    expect replies.all(reply => is_cancelled(reply)) and expect_one_end(acme, ["activate"])
    expect statuses(acme, "behind") == ["queued", "running", "succeeded"]
  })
}

test "the jobs that are left of a cancelled migration don't wait for it" {
  with_cast(one_terminal, cast => {
    acme = cast.acme
    fill_places(acme)
    for i in 0..40 { submit(acme, "m{i}", activate("M{i}")) }
    submit(acme, "behind", activate("M0", "p1", "fast"))
    submit(acme, "other", reconfigure("A1", "fast"))
    for i in 0..40 { expect is_cancelled(cancel(acme, "m{i}")) }

    // That's the rest of the four commands, and then their own.
    wait(2.2s)
    expect status_of(acme, "behind") == "succeeded" and status_of(acme, "other") == "succeeded"
    expect Peers.log.size == 7
  })
}

type Few = Int where 0 <= it < 6
type Step = send(terminal: Few, is_removal: Bool) | cancel_recent(back: Few) | pause | crash
type Steps = List<Step> where it.size <= 30

data Sent { id: Text, serial: Text, is_removal: Bool, is_cancelled: Bool = false }

// There are more serials than places, so a job may wait behind another or for a place.
test "whatever is cancelled, the other jobs do just what they'd have done alone" (steps: Steps) {
  set_time_limit(5m)
  with_cast(one_terminal, cast => {
    acme = cast.acme
    fill_places(acme)
    var sent = List<Sent>()
    for i, step in steps {
      match step {
        :send(terminal, is_removal) => {
          serial = "C{terminal}"
          submit(acme, "j{i}", if is_removal { remove(serial) } else { activate(serial) })
          sent.push(Sent { id: "j{i}", serial, is_removal })
        }
        :cancel_recent(back) => if not sent.is_empty() {
          edit job = sent[sent.size - 1 - back % sent.size]
          reply = cancel(acme, job.id)
          if is_cancelled(reply) {
            job.is_cancelled = true
          } else {
            expect is_too_late(reply) and not job.is_cancelled
            expect status_of(acme, job.id) is "running" | "succeeded"
          }
        }
        :pause => wait(700ms)
        :crash => {
          power_loss()
          start([])
        }
      }
    }

    var in_service = Set<Text>(), commands = List<(Text, Text)>()
    for job in sent {
      reply = finished(acme, job.id)
      expect is_cancelled(reply) == job.is_cancelled
      if job.is_cancelled { continue }

      changes = job.is_removal == in_service.has(job.serial)
      expect reply.json_at("changed") == "{changes}"
      if changes {
        commands.push((job.serial, if job.is_removal { "remove" } else { "activate" }))
      }

      if job.is_removal {
        _ = in_service.swap_remove(job.serial)
      } else {
        in_service.add(job.serial)
      }
    }

    wait(1m)
    for serial in List.filled_by(6, i => "C{i}") {
      expect commands_for(serial) == commands.filter(it => it.0 == serial).map(it => copy it.1)
    }
  })
}
