import server/scenarios { Peers, power_loss, start }
import ./fake_controller { FakeController }
import ./job_helpers { activate, move, reconfigure, remove, run_job }
import ./scenes { add_provider, make_key, script_with, set_up_network, with_server }

with scenarios, Peers = FakeController()

test "a script submits a job, which outlasts a power failure, and its staff can poll it" {
  with_server(() => {
    acme = add_provider(set_up_network(), "acme")
    script = script_with(make_key(acme))
    accepted = script.put("/jobs/j1", activate("alcl0001"))
    expect accepted.status() == 202 and accepted.text_at("status") == "queued"

    power_loss()
    start([])
    job = each(script, acme).get("/jobs/j1")
    expect job.text_at("action") == "activate" and job.text_at("serial") == "ALCL0001"
    expect job.text_at("port") == "p1" and job.text_at("profile") == "home"
  })
}

test "an id stands for one job of one provider" {
  with_server(() => {
    operator = set_up_network()
    (acme, beta) = (add_provider(operator, "acme"), add_provider(operator, "beta"))
    expect acme.put("/jobs/j1", activate("A1")).status() == 202
    expect acme.put("/jobs/j1", activate("a1")).status() == 200
    expect acme.put("/jobs/j1", remove("A1")).text_at("error") == "id_taken"

    expect beta.get("/jobs/j1").status() == 404
    expect beta.put("/jobs/j1", activate("B1")).status() == 202
    expect acme.get("/jobs/j1").text_at("serial") == "A1"
  })
}

test "a job that could never run is refused, and doesn't use up its id" {
  with_server(() => {
    acme = add_provider(set_up_network(), "acme")
    unknown = [
      activate("A1", "p9"),
      activate("A1", "p1", "x"),
      move("A1", "p9"),
      reconfigure("A1", "x"),
    ]
    for body in unknown { expect acme.put("/jobs/j1", body).status() == 422 }
    for body in [activate("A 1"), `{"action":"move","serial":"A1"}`, "[]"] {
      expect acme.put("/jobs/j1", body).status() == 400
    }

    expect acme.get("/jobs/j1").status() == 404
  })
}

test "a provider lists its own jobs, or those that have one status" {
  with_server(() => {
    operator = set_up_network()
    (acme, neighbor) = (add_provider(operator, "acme"), add_provider(operator, "acme2"))
    _ = run_job(acme, "good", activate("A1"))
    _ = run_job(acme, "bad", activate("BAD1"))
    _ = run_job(neighbor, "other", activate("BAD2"))

    expect acme.get("/jobs").int_at("items.size") == 2
    failed = acme.get("/jobs?status=failed")
    expect failed.int_at("items.size") == 1 and failed.text_at("items.0.id") == "bad"
    expect acme.get("/jobs?status=queued").int_at("items.size") == 0
    expect acme.get("/jobs?status=lost").status() == 400
  })
}
