// How many new jobs a provider may have accepted in one UTC day.
import tasks
import server/scenarios {
  Peers, TestClient, checkpoint, kill, move_clock, power_loss, program_is_running, start, wait,
}
import ./fake_controller { FakeController }
import ./job_helpers { activate, finished, move, remove, run_job, submit }
import ./scenes { add_provider, make_key, script_with, set_up_network, with_server }

with scenarios, Peers = FakeController()

fn now() -> Moment { Moment.from_ms(checkpoint().at) }

test "every accepted job counts until midnight, even through a kill, and nothing else does" {
  with_server(() => {
    start(["MAX_JOBS_PER_DAY=3"])
    operator = set_up_network()
    (acme, beta) = (add_provider(operator, "acme"), add_provider(operator, "beta"))
    expect run_job(acme, "j1", activate("A1")).text_at("status") == "succeeded"
    expect run_job(acme, "j2", move("A2", "p2")).text_at("status") == "failed"
    expect run_job(acme, "j3", remove("A3")).json_at("changed") == "false"

    refused = acme.put("/jobs/j4", activate("A4"))
    expect refused.status() == 429 and refused.text_at("error") == "daily_limit"
    expect acme.get("/jobs/j4").status() == 404
    expect acme.put("/jobs/j1", activate("A1")).status() == 200
    expect acme.put("/jobs/j1", remove("A1")).status() == 409
    expect acme.put("/jobs/j4", activate("A4", "p9")).status() == 422
    expect acme.put("/jobs/j4", "[]").status() == 400
    submit(beta, "j1", activate("B1"))

    kill()
    start([])
    midnight = now().round_up(24h)
    move_clock(midnight - 30s - now())
    late = acme.put("/jobs/j4", activate("A4"))
    expect late.status() == 429 and late.header("retry-after") == "30"

    move_clock(midnight - 100ms - now())
    expect acme.put("/jobs/j4", activate("A4")).header("retry-after") == "1"

    move_clock(midnight - now())
    submit(acme, "j4", activate("A4"))
  })
}

test "of 50 jobs that a key and a person send at once, just the limit is accepted, and those run" {
  with_server(() => {
    start(["MAX_JOBS_PER_DAY=10"])
    acme = add_provider(set_up_network(), "acme")
    callers = [acme, script_with(make_key(acme))]
    statuses = tasks.map_index(50, i => callers[i % 2].put("/jobs/j{i}", activate("A{i}")).status())
    expect statuses.count(status => status == 202) == 10
    expect statuses.count(status => status == 429) == 40
    for i, status in statuses {
      if status == 202 {
        expect finished(acme, "j{i}").text_at("status") == "succeeded"
      }
    }
  })
}

test "the service doesn't start unless the limit is a whole number of at least 1" {
  with_server(() => {
    kill()
    since = checkpoint()
    start(["MAX_JOBS_PER_DAY={each("0", "lots", "-1", "2.5")}"])
    expect not program_is_running() and since.exit_codes() == [2]
    expect since.was_logged("MAX_JOBS_PER_DAY")
  })
}

type Few = Int where 0 <= it < 3
type Step = send_new(is_acme: Bool, kind: Few) | repeat_last | later | earlier | lose_power
type Steps = List<Step> where it.size <= 30

// The clock goes back as well as forward, so a day may come twice.
test "whatever is sent, a job is refused just when its own provider's day is full" (steps: Steps) {
  set_time_limit(5m)
  with_server(() => {
    start(["MAX_JOBS_PER_DAY=2"])
    operator = set_up_network()
    (acme, beta) = (add_provider(operator, "acme"), add_provider(operator, "beta"))
    var hour = 9, days = List<(Text, Int)>(), accepted = List<(TestClient, Text, Text)>()
    for i, step in steps {
      match step {
        :send_new(is_acme, kind) => {
          provider = if is_acme { acme } else { beta }
          body = [activate("A{i}"), activate("BAD{i}"), remove("A{i}")][kind]
          today = (provider.name, hour.floor_div(24))
          reply = provider.put("/jobs/j{i}", body)
          if days.count(day => day == today) < 2 {
            expect reply.status() == 202
            days.push(today)
            accepted.push((provider, "/jobs/j{i}", body))
          } else {
            expect reply.status() == 429 and reply.text_at("error") == "daily_limit"
            expect provider.get("/jobs/j{i}").status() == 404
          }
        }
        :repeat_last => if accepted.last() is some((provider, path, body)) {
          expect provider.put(path, body).status() == 200
        }
        :later | :earlier => {
          hours = if step is :later { 12 } else { -12 }
          move_clock(1h * hours)
          hour += hours
        }
        :lose_power => {
          power_loss()
          start([])
        }
      }
    }
  })
}

test "whatever fails, a day's allowance is spent on just the jobs that were kept" {
  set_time_limit(5m)
  with_server(() => {
    start(["MAX_JOBS_PER_DAY=2"])
    acme = add_provider(set_up_network(), "acme")
    simulate(() => {
      _ = tasks.map_index(3, i => acme.put("/jobs/j{i}", remove("A{i}")))
      wait(1s)
    })

    for i in 3..6 { _ = acme.put("/jobs/j{i}", remove("A{i}")) }
    expect acme.get("/jobs").int_at("items.size") == 2
  })
}
