// These tests find every route by themselves, including any that's added later.
import json
import server/access_test { Customer }
import server/request_search
import server/scenarios { FakeResponse, PeerRequest, Peers }
import ./job_helpers { activate, cancel, move, reconfigure, remove, run_job, submit, take_over }
import ./offer_helpers { offer }
import ./scenes {
  add_provider, add_staff, log_in, make_key, restart_as, script_with, set_up_network,
  with_first_operator,
}

// Each test starts many servers, so this controller remembers nothing.
shared type Forgetful {}

Forgetful is Peers {
  fn respond(edit self, request: PeerRequest) -> FakeResponse {
    if request.text_at("serial").starts_with("STUCK") { return FakeResponse { status: 500 } }
    result = if request.text_at("serial").starts_with("BAD") { "rejected" } else { "applied" }
    FakeResponse { body: "\{\"result\":\"{result}\"\}" }
  }
}

with scenarios, Peers = Forgetful {}

// The operator has an earlier one to remove.
fn with_server(scene: fn()) {
  with_first_operator("earlier", () => {
    restart_as("operator")
    scene()
  })
}

fn set_up_provider(name: Str) -> Customer {
  operator = set_up_network()
  same_again =
    json.object().put("password", "{name} password").put("new_password", "{name} password")
  _ = add_provider(operator, name).post("/password", same_again.finish())
  staff = log_in(name)
  script = script_with(make_key(staff))
  serial = "{name}1"
  bodies = [
    activate(serial),
    reconfigure(serial, "pro"),
    move(serial, "p2"),
    activate("BAD{name}"),
    activate("{name}2"),
    remove("{name}2"),
  ]
  for i, body in bodies { _ = run_job(script, "{name}-job-{i}", body) }

  // It cancels one of two jobs that wait behind a command which gets no answer.
  for id in ["stuck", "waiting", "mistake"] {
    submit(script, "{name}-{id}", activate("STUCK{name}", "p2"))
  }

  expect cancel(script, "{name}-mistake").status() == 200

  // It takes one terminal over from a partner, and offers that partner another.
  partner = add_provider(operator, "{name}-partner")
  _ = run_job(partner, "install", activate("{name}3"))
  _ = offer(partner, "{name}3", name)
  _ = run_job(script, "{name}-switch", take_over("{name}3"))
  _ = offer(script, serial, "{name}-partner")

  spare_id = add_staff(operator, name, "{name}-spare").text_at("id")
  spare_key = make_key(staff)
  Customer {
    people: [staff, script],
    staff: [operator],
    staff_only: [
      "/operators/*",
      "/providers/*",
      "PUT /ports/:name",
      "PUT /profiles/:name",
      "/ports/:name/usage",
    ],
    refused: [(script, "/keys/*")],
    leavers: [
      (
        log_in("{name}-spare"),
        operator.new_request("DELETE", "/providers/{name}/staff/{spare_id}", ""),
      ),
      (script_with(spare_key), staff.new_request("DELETE", "/keys/{spare_key.text_at("id")}", "")),
    ],
  }
}

test "each route keeps providers apart" {
  set_time_limit(5m)

  // Providers' names aren't secret, and any of them may be made an offer.
  access_test.run(with_server, set_up_provider, [
    :shared_input("PUT /terminals/:serial/offer", "to"),
  ])
}

test "no sequence of requests breaks a rule" (seed: request_search.Seed) {
  set_time_limit(5m)
  request_search.run(with_server, seed, set_up_provider)
}
