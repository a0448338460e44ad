// Uses up a provider's default daily limit through the built server, and then kills it. It takes
// too long for the gate, so run it by hand, and not just before midnight UTC. Start it in an empty
// folder, with PROGRAM, PORT and URL set as for a script in test/.
import exec
import json { Json }
import net
import settings
import tasks
import web
import ../test/run { check, log_in, set_up, start }

const limit = 200_000

data Reply is Json { error: Text? }

// Returns the reply's status and error. The serial isn't in service, so the job needs no command.
// Jobs can arrive faster than they end, so this waits while too many are unfinished.
fn submit(script: web.Client, id: Str) -> (u16, Text?) {
  removal = web.Request { method: "PUT", body: :json(`{"action":"remove","serial":"A1"}`) }
  deadline = Clock.monotonic() + 1m
  loop {
    :response(response) = script.send("/jobs/{id}", removal) else panic("there was no response")
    code = json.decode<Reply>(response.body).error
    if code != "too_many_jobs" { return (response.status, code) }
    check(Clock.monotonic() < deadline, "jobs keep ending")
    _ = tasks.sleep(100ms)
  }
}

fn main() {
  url = settings.url("URL") else panic("URL isn't set")
  no_controller = net.Port((settings.port("PORT") else panic("PORT isn't set")) + 1)
  var server = start(no_controller)
  script = set_up(url, log_in(url, "operator"))

  numbers = List.filled_by(limit + 100, i => i)
  replies = tasks.map(numbers, max_tasks: 64, i => submit(script, "j{i}"))
  check(replies.count(reply => reply.0 == 202) == limit, "the whole limit is accepted")
  check(replies.count(reply => reply.1 == "daily_limit") == 100, "the rest are refused")

  _ = exec.stop(server, :kill, 0s)
  server = start(no_controller)
  check(submit(script, "new").1 == "daily_limit", "the count outlasts a kill")
  check(submit(script, "j0").0 == 200, "a repeat is still answered")
  check(exec.stop(server, :term, 10s) is :exited(0), "the server stops cleanly")
}
