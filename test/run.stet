// Fills several of the largest ports through the built server, over real sockets and files, and
// kills it while jobs are still waiting. Then it switches every terminal to another provider, who
// cancels a removal of them all, and fills its quota of unfinished jobs.
import error
import exec
import json { Json }
import net
import settings
import tasks
import web
import ../demo/controller

const port_count = 4
const splitter_ports = 256
const quota = 100_000

data Token is Json { token: Text }
data Key is Json { key: Text }
data Slot is Json { serial: Text, onu_id: Int, splitter_port: Int }
data Usage is Json { committed_mbps: Int, reserved_mbps: Int, slots: List<Slot> }
data Failure is Json { code: Text }
data Job is Json { id: Text, failure: Failure? }
data Jobs is Json { items: List<Job> }
data Terminal is Json { serial: Text }
data Terminals is Json { items: List<Terminal>, next: Text? }
data Event is Json { handed_over: Terminal? }
data Feed is Json { items: List<Event>, latest: Int }

pub fn check(holds: Bool, what: Str) {
  if not holds { panic("expected that {what}") }
}

pub fn start(controller_port: net.Port) -> exec.Child {
  program = settings.program("PROGRAM") else panic("PROGRAM isn't set")
  options = exec.Start {
    output: :pipe,
    error: :inherit,
    overrides: exec.any_environment(),
    env: [
      exec.Variable { name: "OPERATOR_NAME", value: "operator" },
      exec.Variable { name: "OPERATOR_PASSWORD", value: "a long password" },
      exec.Variable { name: "CONTROLLER_URL", value: "http://127.0.0.1:{controller_port}" },
      exec.Variable { name: "CONTROLLER_TOKEN", value: "anything" },
    ],
  }

  :started(server) = exec.start(program, options) else panic("the server didn't start")
  if Exec.stream(server, :output)?.next() is none { panic("the server didn't start") }
  server
}

fn login(name: Str) -> Text {
  json.object().put("name", name).put("password", "a long password").finish()
}

fn client_with(url: Url, token: Str) -> web.Client {
  web.Client { site: web.site(url), auth: web.bearer_from_secret(token, url) }
}

pub fn log_in(url: Url, name: Str) -> web.Client {
  client_with(url, web.Client { site: web.site(url) }.post_json<Token>("/login", login(name)).token)
}

fn put(api: web.Client, path: Url, body: Str) {
  _ = api.request(path, web.Request { method: "PUT", body: :json(body) })
}

// Returns a provider's script.
pub fn set_up(url: Url, operator: web.Client) -> web.Client {
  put(operator, "/profiles/home", `{"mbps":100}`)
  limits = json.object()
    .put("first_onu_id", 0)
    .put("last_onu_id", 65_535)
    .put("splitter_ports", splitter_ports)
    .put("capacity_mbps", 1_000_000)
    .finish()
  for i in 0..port_count { put(operator, "/ports/p{i}", limits) }
  add_provider(url, operator, "acme", "ann")
}

fn add_provider(url: Url, operator: web.Client, name: Str, staff: Str) -> web.Client {
  _ = operator.post_json<json.RawJson>("/providers", json.object().put("name", name).finish())
  _ = operator.post_json<json.RawJson>("/providers/{name}/staff", login(staff))
  key = log_in(url, staff).post_json<Key>("/keys", `{"label":"a","password":"a long password"}`).key
  client_with(url, key)
}

// Asks for one more terminal than each port has room for, with the longest serials.
fn submit_installs(script: web.Client) {
  numbers = List.filled_by(port_count * (splitter_ports + 1), i => i)
  _ = tasks.map(numbers, max_tasks: 32, i => {
    order = json.object()
      .put("action", "activate")
      .put("serial", i.zero_pad(64))
      .put("port", "p{i % port_count}")
      .put("profile", "home")
    put(script, "/jobs/j{i}", order.finish())
  })
}

fn jobs(script: web.Client, status: Str) -> List<Job> {
  script.get_json<Jobs>("/jobs?status={status}").items
}

fn wait_for_jobs(script: web.Client) {
  deadline = Clock.monotonic() + 2m
  while not (jobs(script, "queued").is_empty() and jobs(script, "running").is_empty()) {
    check(Clock.monotonic() < deadline, "every job ends")
    _ = tasks.sleep(100ms)
  }
}

fn check_ports_fill(operator: web.Client, script: web.Client) {
  wait_for_jobs(script)
  failures = jobs(script, "failed").filter_map(job => job.failure?.code)
  check(failures == List.filled(port_count, "no_splitter_port"), "one job fails on each port")
  for i in 0..port_count {
    usage = operator.get_json<Usage>("/ports/p{i}/usage")
    check(usage.committed_mbps == 100 * splitter_ports and usage.reserved_mbps == 0, "it's full")
    check(Set.of(usage.slots.map(slot => slot.onu_id)).size == splitter_ports, "IDs differ")
    check(Set.of(usage.slots.map(slot => slot.splitter_port)).size == splitter_ports, "legs differ")
  }
}

// Returns the serials in a list that takes up to two of the largest pages.
fn serials_in(script: web.Client, list: Str) -> List<Text> {
  first = script.get_json<Terminals>("/{list}?limit=1000")
  next = first.next else return first.items.map(item => item.serial)
  second = script.get_json<Terminals>("/{list}?limit=1000&from={next}")
  (first.items + second.items).map(item => item.serial)
}

fn check_switch(operator: web.Client, giver: web.Client, taker: web.Client, to: Str) {
  serials = serials_in(giver, "terminals")
  check(serials.size == port_count * splitter_ports, "every terminal is listed")
  offer = json.object().put("to", to).finish()
  _ = tasks.map(serials, max_tasks: 32, serial => put(giver, "/terminals/{serial}/offer", offer))
  check(serials_in(taker, "offers") == serials, "every offer is listed")

  before = operator.get_json<Usage>("/ports/p0/usage")
  seen = giver.get_json<Feed>("/events?limit=1").latest
  _ = tasks.map(serials, max_tasks: 32, serial => {
    order = json.object().put("action", "take_over").put("serial", serial).put("profile", "home")
    put(taker, "/jobs/t{serial}", order.finish())
  })

  wait_for_jobs(taker)
  check(serials_in(taker, "terminals") == serials, "every terminal is taken over")
  check(operator.get_json<Usage>("/ports/p0/usage") == before, "each keeps its place")
  events = [seen, seen + 1_000].flat_map(
    after => giver.get_json<Feed>("/events?after={after}&limit=1000").items
  )
  check(
    events.filter_map(event => event.handed_over?.serial).sorted() == serials,
    "each is told once",
  )
}

fn cancel(script: web.Client, id: Str) -> u16? {
  script.send("/jobs/{id}/cancel", web.Request { method: "POST" }).status()
}

// Sends a removal of every terminal, and cancels each while later ones are still being sent.
// Returns the serials whose cancellation was confirmed.
fn cancel_migration(script: web.Client) -> List<Text> {
  serials = serials_in(script, "terminals")
  statuses = tasks.map(serials, max_tasks: 32, serial => {
    put(
      script,
      "/jobs/r{serial}",
      json.object().put("action", "remove").put("serial", serial).finish(),
    )
    cancel(script, "r{serial}")
  })

  check(statuses.all(status => status is some(200 | 409)), "each is cancelled or too late")
  var spared = List<Text>()
  for i, serial in serials {
    if statuses[i] == some(200) { spared.push(serial) }
  }

  check(not spared.is_empty(), "some are cancelled")
  spared
}

// The controller is down, so the first of these stays running and the rest wait behind it.
fn check_quota(script: web.Client) {
  terminal = script.get_json<Terminals>("/terminals?limit=1").items[0]
  order = json.object().put("action", "remove").put("serial", terminal.serial).finish()
  removal = web.Request { method: "PUT", body: :json(order) }
  statuses = tasks.map(List.filled_by(quota + 1, i => i), max_tasks: 64, i => {
    script.send("/jobs/q{i}", removal).status()
  })

  check(statuses.count(status => status == some(202)) == quota, "the whole quota is accepted")
  check(statuses.count(status => status == some(429)) == 1, "one more job gets 429")
  check(script.send("/jobs/q0", removal).status() == some(200), "a repeat is still answered")

  waiting = jobs(script, "queued")[0].id
  check(cancel(script, waiting) == some(200), "a job can be cancelled at the limit")
  check(script.send("/jobs/another", removal).status() == some(202), "that makes room for one")
  check(script.send("/jobs/extra", removal).status() == some(429), "and for no more")
}

fn with_controller(port: net.Port, work: concurrent fn() fails error.Error) {
  _ = tasks.race(
    () => work() catch e { panic("a request failed: {e}") },
    () => controller.serve(port) catch e { panic("the controller failed: {e}") },
  )
}

fn main() {
  url = settings.url("URL") else panic("URL isn't set")
  controller_port = net.Port((settings.port("PORT") else panic("PORT isn't set")) + 1)
  var server = start(controller_port)
  operator = log_in(url, "operator")
  script = set_up(url, operator)

  // The controller isn't up yet, so these are all unfinished when the server is killed.
  submit_installs(script)
  _ = exec.stop(server, :kill, 0s)
  server = start(controller_port)

  longest_name = "b".repeat(100)
  taker = add_provider(url, operator, longest_name, "bob")
  with_controller(controller_port, () => {
    check_ports_fill(operator, script)
    check_switch(operator, script, taker, longest_name)
  })

  spared = cancel_migration(taker)
  _ = exec.stop(server, :kill, 0s)
  server = start(controller_port)
  with_controller(controller_port, () => wait_for_jobs(taker))
  check(serials_in(taker, "terminals") == spared, "just the cancelled removals are left undone")

  check_quota(taker)
  check(exec.stop(server, :term, 10s) is :exited(0), "the server stops cleanly")
}
