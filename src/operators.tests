import server/scenarios { Reply, TestClient, anonymous, start }
import ./scenes { add_provider, log_in, make_key, script_with, with_server }

with scenarios

// Restarts the service with this operator's name and password.
fn restart_as(name: Str) {
  start(["OPERATOR_NAME={name}", "OPERATOR_PASSWORD={name} password"])
}

fn try_login(name: Str) -> Reply {
  anonymous().post("/login", "name={name}&password={name}+password", :form)
}

fn id_of(name: Str) -> Text { try_login(name).text_at("id") }

fn listed(caller: TestClient) -> List<Text> {
  list = caller.get("/operators")
  List.filled_by(list.int_at("items.size"), i => list.text_at("items.{i}.name"))
}

test "a later operator shuts an earlier one out for good, and providers carry on" {
  with_server(() => {
    first = log_in("operator")
    acme = add_provider(first, "acme")
    script = script_with(make_key(acme))
    restart_as("second")
    second = log_in("second")
    (first_id, second_id) = (id_of("operator"), id_of("second"))
    expect listed(first) == ["operator", "second"]
    expect second.get("/operators").text_at("items.0.id") == first_id

    expect first.delete("/operators/{second_id}").status() == 403
    expect second.delete("/operators/{second_id}").status() == 403
    expect second.delete("/operators/{first_id}").status() == 204
    expect first.get("/providers").status() == 401 and try_login("operator").status() == 401

    restart_as("operator")
    expect first.get("/providers").status() == 401 and try_login("operator").status() == 401
    expect listed(second) == ["second"]
    for caller in [acme, script, log_in("acme")] { expect caller.get("/provider").status() == 200 }
  })
}

test "only operators use these routes, and only on operators" {
  with_server(() => {
    operator = log_in("operator")
    acme = add_provider(operator, "acme")
    for (caller, refusal) in [(acme, 403), (script_with(make_key(acme)), 401), (anonymous(), 401)] {
      expect caller.get("/providers").status() == refusal
      expect caller.get("/operators").status() == refusal
      expect caller.delete("/operators/{id_of("operator")}").status() == refusal
    }

    for id in [id_of("acme"), "nobody"] {
      expect operator.delete("/operators/{id}").status() == 404
    }

    expect try_login("acme").status() == 200 and listed(operator) == ["operator"]
  })
}
