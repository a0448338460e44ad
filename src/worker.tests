import server/scenarios {
  Peers, TestClient, checkpoint, consistently, day, kill, last_as_reply, set_peer, start, wait,
}
import ./fake_controller { FakeController, Line }
import ./job_helpers { activate, finished, move, reconfigure, remove, run_job, status_of, submit }
import ./scenes { add_provider, log_in, put_port, set_up_network, with_server }

with scenarios, Peers = FakeController()

test "one serial's jobs reach the controller in the order that they were submitted" {
  with_server(() => {
    acme = add_provider(set_up_network(), "acme")
    set_peer("controller", :slow(1s))
    bodies = [activate("A1"), reconfigure("A1", "pro"), move("A1", "p2")]
    for i, body in bodies { submit(acme, "j{i}", body) }

    expect finished(acme, "j2").text_at("status") == "succeeded"
    expect Peers.lines.get("A1")
      == some(Line { port: "p2", onu_id: 1, splitter_port: 1, profile: "pro", mbps: 600 })

    expect run_job(acme, "j3", remove("A1")).text_at("status") == "succeeded"
    expect Peers.log == ["activate A1", "reconfigure A1", "move A1", "remove A1"]
  })
}

test "a command says whose terminal it is, where that was and where it goes" {
  with_server(() => {
    operator = set_up_network()
    (acme, beta) = (add_provider(operator, "acme"), add_provider(operator, "beta"))
    _ = run_job(acme, "j1", activate("A1", "p2"))
    _ = run_job(beta, "j1", activate("b1", "p1", "pro"))

    since = checkpoint()
    job = run_job(beta, "j2", move("b1", "p2"))
    command = last_as_reply(since.outgoing_calls("POST"))
    expect command.text_at("action") == "move" and command.text_at("serial") == "B1"
    expect command.text_at("provider") == "beta" and not command.contains("from_provider")
    expect command.json_at("from")
      == `{"port":"p1","onu_id":1,"splitter_port":1,"profile":"pro","mbps":600}`
    expect command.json_at("to")
      == `{"port":"p2","onu_id":2,"splitter_port":2,"profile":"pro","mbps":600}`
    expect job.json_at("service") == command.json_at("to")
  })
}

fn failure_of(provider: TestClient, id: Str, body: Str) -> Text {
  run_job(provider, id, body).text_at("failure.code")
}

test "a finished job that's sent again changes nothing, whatever has happened since" {
  with_server(() => {
    acme = add_provider(set_up_network(), "acme")
    bodies = [
      activate("A1"),
      reconfigure("A1", "pro"),
      move("A1", "p2"),
      remove("A1"),
      activate("BAD1"),
    ]
    results = List.filled_by(bodies.size, i => run_job(acme, "j{i}", bodies[i]).body)

    since = checkpoint()
    kill()
    start([])
    wait(day * 30, jumps: 3)
    later = log_in("acme")
    for i, body in bodies {
      again = later.put("/jobs/j{i}", body)
      expect again.status() == 200 and again.body == results[i]
    }

    expect consistently(1m, () => since.outgoing_calls("POST").is_empty())
    expect failure_of(later, "probe", move("A1", "p1")) == "not_active"
  })
}

test "a new job that asks for what's already so sends nothing" {
  with_server(() => {
    acme = add_provider(set_up_network(), "acme")
    first = run_job(acme, "first", activate("ALCL0000ABCD"))
    expect first.json_at("changed") == "true"

    since = checkpoint()
    serial = "414c434c0000abcd"
    for i, body in [activate(serial), reconfigure(serial, "home"), move(serial, "p1")] {
      job = run_job(acme, "j{i}", body)
      expect job.json_at("changed") == "false"
        and job.json_at("service") == first.json_at("service")
    }

    expect run_job(acme, "gone", remove("B1")).json_at("changed") == "false"
    expect since.outgoing_calls("POST").is_empty()
  })
}

test "a job that can't be done says why, and sends nothing" {
  with_server(() => {
    operator = set_up_network()
    (acme, beta) = (add_provider(operator, "acme"), add_provider(operator, "beta"))
    _ = put_port(operator, "one-id", last_onu_id: 1)
    _ = put_port(operator, "one-leg", splitter_ports: 1)
    for i, port in ["p1", "one-id", "one-leg"] { _ = run_job(acme, "j{i}", activate("A{i}", port)) }

    expect failure_of(acme, "a", activate("A0", "p2")) == "already_active"
    expect failure_of(beta, "b", activate("A0", "p2")) == "serial_taken"
    expect failure_of(beta, "c", move("A0", "p2")) == "not_active"
    expect failure_of(beta, "d", reconfigure("A0", "pro")) == "not_active"
    expect failure_of(beta, "e", activate("B1", "p1", "max")) == "no_capacity"
    expect failure_of(beta, "f", activate("B1", "one-id")) == "no_onu_id"
    expect failure_of(beta, "g", activate("B1", "one-leg")) == "no_splitter_port"
    expect run_job(beta, "h", remove("A0")).json_at("changed") == "false"
    expect Peers.log.size == 3
  })
}

test "what a rejected job reserved is free by the time that it's reported" {
  with_server(() => {
    acme = add_provider(set_up_network(), "acme")
    failed = run_job(acme, "j1", activate("BAD1", "p1", "max"))
    expect failed.json_at("failure") == `{"code":"rejected","message":"no light"}`

    next = run_job(acme, "j2", activate("A1", "p1", "max"))
    expect next.int_at("service.onu_id") == 1 and next.int_at("service.splitter_port") == 1
  })
}

test "a job keeps its reservation for as long as the controller gives no answer" {
  with_server(() => {
    acme = add_provider(set_up_network(), "acme")
    set_peer(
      "controller",
      each(:down, :stall, :drop, :status(500), :status(401), :status(200), :late(2s)),
    )
    submit(acme, "j1", activate("A1", "p1", "max"))
    wait(day * 4, jumps: 4)
    expect status_of(acme, "j1") == "running"
    expect failure_of(acme, "j2", activate("A2")) == "no_capacity"

    set_peer("controller", :ok)
    expect finished(acme, "j1").text_at("status") == "succeeded"
    expect Peers.log == ["activate A1"]
  })
}

test "the controller has 10 s to answer, and is then asked again" {
  with_server(() => {
    acme = add_provider(set_up_network(), "acme")
    set_peer("controller", :slow(9s))
    since = checkpoint()
    _ = run_job(acme, "j1", activate("A1"))
    expect since.outgoing_calls("POST").size == 1

    set_peer("controller", :stall)
    submit(acme, "j2", activate("A2"))
    wait(1s)
    set_peer("controller", :ok)
    wait(11s)
    expect status_of(acme, "j2") == "succeeded"
  })
}
