import server/scenarios { Peers, set_peer }
import ./fake_controller { FakeController, Line }
import ./scenes {
  activate, add_provider, finished, move, reconfigure, remove, run_job, set_up_network, with_server,
}

with scenarios, Peers = FakeController()

test "one serial's jobs reach the controller in the order that they were submitted" {
  with_server(() => {
    acme = add_provider(set_up_network(), "acme")
    set_peer("controller", :slow(1s))
    bodies = [activate("A1"), reconfigure("A1", "pro"), move("A1", "p2")]
    for i, body in bodies { expect acme.put("/jobs/j{i}", body).status() == 202 }

    expect finished(acme, "j2").text_at("status") == "succeeded"
    expect Peers.lines.get("A1")
      == some(Line { port: "p2", onu_id: 1, splitter_port: 1, profile: "pro", mbps: 600 })

    expect run_job(acme, "j3", remove("A1")).text_at("status") == "succeeded"
    expect Peers.log == ["activate A1", "reconfigure A1", "move A1", "remove A1"]
  })
}
