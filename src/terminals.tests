import server/scenarios { Peers, TestClient, set_peer, wait }
import ./fake_controller { FakeController }
import ./job_helpers {
  activate, finished, hold, move, reconfigure, remove, run_job, status_of, submit,
}
import ./scenes {
  add_provider, put_port, set_up_network, tight_ports, usage, with_cast, with_server,
}

with scenarios, Peers = FakeController()

test "a provider sees its own terminals, and can take one that another has removed" {
  with_server(() => {
    operator = set_up_network()
    (acme, beta) = (add_provider(operator, "acme"), add_provider(operator, "beta"))
    _ = run_job(acme, "j1", activate("A1"))
    expect acme.get("/terminals/a1").body
      == `{"serial":"A1","port":"p1","onu_id":1,"splitter_port":1,"profile":"home","mbps":100}`
    expect beta.get("/terminals/A1").status() == 404
    expect beta.get("/terminals").int_at("items.size") == 0
    expect beta.get("/ports/p1/usage").status() == 403

    _ = run_job(acme, "j2", remove("A1"))
    _ = run_job(beta, "j1", activate("A1"))
    expect acme.get("/terminals").int_at("items.size") == 0
    expect beta.get("/terminals").text_at("items.0.serial") == "A1"
  })
}

test "a terminal stays where it is until its move is applied" {
  with_server(() => {
    operator = set_up_network()
    acme = add_provider(operator, "acme")
    _ = put_port(operator, "dark")
    _ = run_job(acme, "j1", activate("A1"))

    expect run_job(acme, "j2", move("A1", "dark")).text_at("status") == "failed"
    expect usage(operator, "p1") == (100, 0) and usage(operator, "dark") == (0, 0)

    set_peer("controller", :slow(2s))
    submit(acme, "j3", move("A1", "p2"))
    wait(1s)
    expect acme.get("/terminals/A1").text_at("port") == "p1"
    expect usage(operator, "p1") == (100, 0) and usage(operator, "p2") == (0, 100)
    expect put_port(operator, "p2", capacity_mbps: 99).text_at("error") == "port_in_use"

    _ = finished(acme, "j3")
    expect acme.get("/terminals/A1").text_at("port") == "p2"
    expect usage(operator, "p1") == (0, 0) and usage(operator, "p2") == (100, 0)
  })
}

test "an upgrade takes its capacity first, and a downgrade frees it last" {
  with_server(() => {
    operator = set_up_network()
    acme = add_provider(operator, "acme")
    _ = run_job(acme, "j1", activate("A1", "p1", "pro"))
    set_peer("controller", :slow(2s))

    submit(acme, "up", reconfigure("A1", "max"))
    submit(acme, "down", reconfigure("A1", "home"))
    wait(1s)
    expect usage(operator, "p1") == (600, 400)
    wait(2s)
    expect usage(operator, "p1") == (1_000, 0)
    _ = finished(acme, "down")
    expect usage(operator, "p1") == (100, 0)
  })
}

test "a change to a profile of the same speed reserves nothing, and so fits a full port" {
  with_cast(tight_ports, cast => {
    _ = run_job(cast.beta, "b", activate("B1"))
    set_peer("controller", :slow(2s))
    hold(cast.acme, "j", reconfigure("A1", "office"))
    wait(1s)
    expect usage(cast.operator, "p1") == (200, 0) and status_of(cast.acme, "j") == "running"

    job = finished(cast.acme, "j")
    expect job.text_at("status") == "succeeded" and job.json_at("changed") == "true"
    expect job.int_at("service.onu_id") == 0 and job.int_at("service.splitter_port") == 1
    expect Peers.log == ["activate A1", "activate B1", "reconfigure A1"]
  })
}

test "a terminal whose vendor's code has a digit is one terminal under both spellings" {
  with_server(() => {
    operator = set_up_network()
    _ = put_port(operator, "p1", last_onu_id: 127, capacity_mbps: 2_488, first_onu_id: 0)
    (acme, beta) = (add_provider(operator, "acme"), add_provider(operator, "beta"))
    first = run_job(acme, "j1", activate("H3CT1234ABCD"))
    expect first.int_at("service.onu_id") == 0 and first.int_at("service.splitter_port") == 1

    again = run_job(acme, "j2", activate("483343541234abcd"))
    expect again.text_at("status") == "succeeded" and again.json_at("changed") == "false"
    expect again.text_at("serial") == "H3CT1234ABCD"
    expect Peers.log == ["activate H3CT1234ABCD"] and usage(operator, "p1") == (100, 0)

    rival = run_job(beta, "j1", activate("483343541234ABCD"))
    expect rival.text_at("failure.code") == "serial_taken"

    _ = run_job(acme, "j3", remove("483343541234ABCD"))
    expect operator.get("/ports/p1/usage").int_at("slots.size") == 0 and Peers.lines.is_empty()
  })
}

test "sixteen hex digits are shortened only if they start with four capital letters or digits" {
  with_server(() => {
    acme = add_provider(set_up_network(), "acme")
    _ = run_job(acme, "j1", activate("3132333400000001"))
    expect acme.get("/terminals/123400000001").status() == 200

    for serial in ["00112233AABBCCDD", "616C636C1234ABCD"] {
      expect run_job(acme, serial, activate(serial)).text_at("serial") == serial
      expect acme.get("/terminals/{serial}").text_at("serial") == serial
    }
  })
}
