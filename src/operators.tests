import tasks
import server/scenarios {
  Reply, TestClient, anonymous, checkpoint, fill_in_path, move_clock, power_loss, served_routes,
  start, wait,
}
import ./scenes { add_provider, add_staff, log_in, make_key, restart_as, script_with, with_server }

with scenarios

fn try_login(name: Str) -> Reply {
  anonymous().post("/login", "name={name}&password={name}+password", :form)
}

fn id_of(name: Str) -> Text { try_login(name).text_at("id") }

pub fn listed(caller: TestClient) -> List<Text> {
  list = caller.get("/operators")
  List.filled_by(list.int_at("items.size"), i => list.text_at("items.{i}.name"))
}

test "a later operator shuts an earlier one out for good, and providers carry on" {
  with_server(() => {
    first = log_in("operator")
    acme = add_provider(first, "acme")
    script = script_with(make_key(acme))
    restart_as("second")
    second = log_in("second")
    (first_id, second_id) = (id_of("operator"), id_of("second"))
    expect listed(first) == ["operator", "second"]
    expect second.get("/operators").text_at("items.0.id") == first_id

    expect first.delete("/operators/{second_id}").status() == 403
    expect second.delete("/operators/{second_id}").status() == 403
    expect second.delete("/operators/{first_id}").status() == 204
    expect first.get("/providers").status() == 401 and try_login("operator").status() == 401

    restart_as("operator")
    expect first.get("/providers").status() == 401 and try_login("operator").status() == 401
    expect listed(second) == ["second"]
    for caller in [acme, script, log_in("acme")] { expect caller.get("/provider").status() == 200 }
  })
}

test "only operators use these routes, and only on operators" {
  with_server(() => {
    operator = log_in("operator")
    acme = add_provider(operator, "acme")
    for (caller, refusal) in [(acme, 403), (script_with(make_key(acme)), 401), (anonymous(), 401)] {
      expect caller.get("/providers").status() == refusal
      expect caller.get("/operators").status() == refusal
      expect caller.delete("/operators/{id_of("operator")}").status() == refusal
    }

    for id in [id_of("acme"), "nobody"] {
      expect operator.delete("/operators/{id}").status() == 404
    }

    expect try_login("acme").status() == 200 and listed(operator) == ["operator"]
  })
}

// Restarts the service, and returns whether it warns about the operator's name.
fn restart_warns(name: Str) -> Bool {
  since = checkpoint()
  restart_as(name)
  since.was_logged("no working admin has the admin's name")
}

test "a restart warns about the operator's name only once that operator has been removed" {
  with_server(() => {
    for name in ["operator", "second", "operator", "second"] { expect not restart_warns(name) }
    expect log_in("second").delete("/operators/{id_of("operator")}").status() == 204
    expect restart_warns("operator") and try_login("operator").status() == 401
  })
}

test "a restart doesn't change an operator's password, or add one whose password is too weak" {
  with_server(() => {
    start(["OPERATOR_PASSWORD=a new password"])
    expect try_login("operator").status() == 200
    expect anonymous().post("/login", "name=operator&password=a+new+password", :form).status()
      == 401

    since = checkpoint()
    start(["OPERATOR_NAME=second", "OPERATOR_PASSWORD=x"])
    expect since.was_logged("WARNING: the admin can't be added")
    expect listed(log_in("operator")) == ["operator"]
  })
}

pub data Operator { id: Text, client: TestClient, is_removed: Bool = false }

pub fn logged_in(name: Str) -> Operator { Operator { id: id_of(name), client: log_in(name) } }

pub fn added(name: Str) -> Operator {
  restart_as(name)
  logged_in(name)
}

pub fn Operator.remove(self, other: Operator) -> Reply { @client.delete("/operators/{other.id}") }

// It tries every route by itself, including any that's added later.
pub fn expect_shut_out(operator: Operator) {
  expect try_login(operator.client.name).status() == 401
  for (method, pattern) in served_routes() {
    if pattern is "/login" | "/healthz" { continue }
    for path in fill_in_path(pattern, ["x"]) {
      expect operator.client.call(method, path, "").status() == 401
    }
  }
}

type Pick = Int where 0 <= it < 4
type Step = add | restart_as(Pick) | remove(caller: Pick, other: Pick) | set_clock_back
type Steps = List<Step> where it.size <= 12

test "however operators come and go, only a later one removes another, and one is always left" (
  steps: Steps,
) {
  set_time_limit(5m)
  with_server(() => {
    var all: List<Operator> = [logged_in("operator"), added("second")]  // in the order added
    for step in steps {
      match step {
        :add => all.push(added("operator{all.size}"))
        :restart_as(pick) => {
          power_loss()
          restart_as(all[pick % all.size].client.name)
        }
        :set_clock_back => move_clock(-1h)
        :remove(caller_pick, other_pick) => {
          (caller, other) = (caller_pick % all.size, other_pick % all.size)
          status = all[caller].remove(all[other]).status()
          if all[caller].is_removed {
            expect status == 401
          } else if all[other].is_removed {
            expect status == 404
          } else {
            expect status == if other < caller { 204 } else { 403 }
            all[other].is_removed = other < caller
          }
        }
      }
    }

    left = all.filter(operator => not operator.is_removed).map(operator => operator.client.name)
    expect not left.is_empty()
    for operator in all {
      if operator.is_removed {
        expect_shut_out(operator)
      } else {
        expect listed(operator.client).sorted() == left.sorted()
      }
    }
  })
}

test "of two operators who remove each other at once, the later one is left" {
  with_server(() => {
    (first, second) = (logged_in("operator"), added("second"))
    (by_first, by_second) = simulate(only: [], () => {
      tasks.all(() => first.remove(second).status(), () => second.remove(first).status())
    })

    expect by_first is 401 | 403 and by_second == 204
    expect listed(second.client) == ["second"]
  })
}

test "a request that's under way when its operator is removed saves nothing" {
  with_server(() => {
    (first, second) = (logged_in("operator"), added("second"))
    _ = add_provider(second.client, "acme")
    (late, _) = tasks.all(
      () => add_staff(first.client.with_slow_body(2s), "acme", "mole"),
      () => {
        wait(1s)
        expect second.remove(first).status() == 204
      },
    )

    expect late.status() == 401 and try_login("mole").status() == 401
  })
}

test "the list has pages, which skip a provider's staff and outlast a removal" {
  with_server(() => {
    first = logged_in("operator")
    _ = add_provider(first.client, "acme")
    (second, third) = (added("second"), added("third"))
    _ = add_provider(third.client, "beta")
    page = third.client.get("/operators?limit=2")
    expect page.int_at("items.size") == 2 and page.text_at("items.1.id") == second.id

    expect third.remove(second).status() == 204
    rest = third.client.get("/operators?limit=1&from={page.text_at("next")}")
    expect rest.text_at("items.0.name") == "third" and rest.json_at("next") == "null"
  })
}

// The operators are added in this order, and "acme" is one of a provider's staff.
const account_names: [Str] = ["operator", "ann@example.com", "third", "acme"]

test "a restart warns just if its name isn't a working operator's, and adds nobody" (
  removes_first: Bool,
  removes_second: Bool,
) {
  with_server(() => {
    _ = add_provider(log_in("operator"), "acme")
    for name in account_names[1..3] { expect not restart_warns(name) }
    last = log_in("third")
    for i, is_removed in [removes_first, removes_second] {
      if is_removed {
        expect last.delete("/operators/{id_of(account_names[i])}").status() == 204
      }
    }

    working = listed(last)
    for name in account_names {
      for spelling in [copy name, name.upper_ascii(), " {name} "] {
        expect restart_warns(spelling) == not working.has(name)
        expect listed(last) == working
      }
    }
  })
}
