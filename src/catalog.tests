import server/scenarios { anonymous, kill, start }
import ./scenes { log_in, put_port, with_server }

test "the operator defines a profile, which outlasts a crash and never changes" with scenarios {
  with_server(() => {
    operator = log_in("operator")
    expect anonymous().put("/profiles/home", `{"mbps":100}`).status() == 401
    expect operator.put("/profiles/home", `{"mbps":0}`).status() == 400
    expect operator.put("/profiles/home", `{"mbps":100}`).status() == 200

    kill()
    start([])
    expect operator.put("/profiles/home", `{"mbps":200}`).text_at("error") == "profile_exists"
    expect operator.put("/profiles/home", `{"mbps":100}`).status() == 200
  })
}

test "the operator defines ports, which are listed in pages" with scenarios {
  with_server(() => {
    operator = log_in("operator")
    for name in ["a", "b"] { expect put_port(operator, name).status() == 200 }
    expect put_port(operator, "a", capacity_mbps: 500).status() == 200

    first = operator.get("/ports?limit=1")
    expect first.int_at("items.size") == 1 and first.int_at("items.0.capacity_mbps") == 500
    second = operator.get("/ports?limit=1&from={first.text_at("next")}")
    expect second.text_at("items.0.name") == "b" and second.json_at("next") == "null"
  })
}

test "a port's limits have to make sense" with scenarios {
  with_server(() => {
    operator = log_in("operator")
    expect put_port(operator, "a", last_onu_id: 0).status() == 400
    expect put_port(operator, "a", last_onu_id: 65_536).status() == 400
    expect put_port(operator, "a", splitter_ports: 0).status() == 400
    expect put_port(operator, "a", capacity_mbps: -1).status() == 400
    expect operator.get("/ports").int_at("items.size") == 0
  })
}
