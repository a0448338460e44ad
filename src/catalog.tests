import server/scenarios { anonymous, kill, start }
import ./scenes { log_in, with_server }

test "the operator defines a profile, which outlasts a crash and never changes" with scenarios {
  with_server(() => {
    operator = log_in("operator")
    expect anonymous().put("/profiles/home", `{"mbps":100}`).status() == 401
    expect operator.put("/profiles/home", `{"mbps":0}`).status() == 400
    expect operator.put("/profiles/home", `{"mbps":100}`).status() == 200

    kill()
    start([])
    expect operator.put("/profiles/home", `{"mbps":200}`).text_at("error") == "profile_exists"
    expect operator.put("/profiles/home", `{"mbps":100}`).status() == 200
  })
}
