import server/scenarios { anonymous }
import ./scenes { log_in, with_server }

test "staff act for their own provider until they're removed" with scenarios {
  with_server(() => {
    operator = log_in("operator")
    acme = scenes.add_provider(operator, "acme")
    _ = scenes.add_provider(operator, "beta")
    expect acme.get("/provider").text_at("name") == "acme"
    expect operator.get("/provider").status() == 403
    expect operator.get("/providers").int_at("items.size") == 2

    id = operator.get("/providers/acme/staff").text_at("items.0.id")
    expect operator.delete("/providers/beta/staff/{id}").status() == 404
    expect operator.delete("/providers/acme/staff/{id}").status() == 204
    expect acme.get("/provider").status() == 401
    expect operator.get("/providers/acme/staff").int_at("items.size") == 0
  })
}

test "only the operator adds providers, staff and ports, and no name is used twice" with scenarios {
  with_server(() => {
    operator = log_in("operator")
    acme = scenes.add_provider(operator, "acme")
    expect acme.post("/providers", `{"name":"mine"}`).status() == 403
    expect scenes.add_staff(acme, "acme", "friend").status() == 403
    expect scenes.put_port(acme, "a").status() == 403

    expect operator.post("/providers", `{"name":"acme"}`).status() == 409
    expect scenes.add_staff(operator, "acme", "operator").status() == 409
    expect scenes.add_staff(operator, "nobody", "ann").status() == 404
  })
}

test "staff can replace the password that the operator gave them" with scenarios {
  with_server(() => {
    acme = scenes.add_provider(log_in("operator"), "acme")
    changed = acme.post("/password", `{"password":"acme password","new_password":"only I know"}`)
    expect acme.get("/provider").status() == 401
    expect anonymous().with_login(changed).get("/provider").status() == 200
    expect anonymous().post("/login", `{"name":"acme","password":"acme password"}`).status() == 401
    expect anonymous().post("/login", `{"name":"acme","password":"only I know"}`).status() == 200
  })
}
