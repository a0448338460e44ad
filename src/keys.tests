import server/scenarios
import ./scenes { add_provider, add_staff, log_in, make_key, script_with, with_server }

test "a key acts for its provider until that provider revokes it" with scenarios {
  with_server(() => {
    operator = log_in("operator")
    (acme, beta) = (add_provider(operator, "acme"), add_provider(operator, "beta"))
    expect acme.post("/keys", `{"label":"a","password":"a wrong guess"}`).status() == 403

    key = make_key(acme)
    script = script_with(key)
    expect script.get("/provider").text_at("name") == "acme"
    expect script.get("/ports").status() == 200
    expect script.get("/keys").status() == 401 and make_key(script).status() == 401
    expect acme.get("/keys").int_at("items.size") == 1
    expect beta.get("/keys").int_at("items.size") == 0

    expect beta.delete("/keys/{key.text_at("id")}").status() == 404
    expect acme.delete("/keys/{key.text_at("id")}").status() == 204
    expect script.get("/provider").status() == 401
  })
}

test "the keys that someone made end when they're removed, and no others do" with scenarios {
  with_server(() => {
    operator = log_in("operator")
    kept = script_with(make_key(add_provider(operator, "acme")))
    ann_id = add_staff(operator, "acme", "ann").text_at("id")
    ended = script_with(make_key(log_in("ann")))

    expect operator.delete("/providers/acme/staff/{ann_id}").status() == 204
    expect ended.get("/provider").status() == 401
    expect kept.get("/provider").status() == 200
  })
}
