// Which of the controller's replies end a job. controller.tests has more of them, without a server.
import server/scenarios { FakeResponse, Peers, wait }
import ./fake_controller { FakeController }
import ./job_helpers { run_job, status_of, submit, take_over }
import ./offer_helpers { handovers, withdraw }
import ./scenes { one_offer, usage, with_cast }

with scenarios, Peers = FakeController(capacity_mbps: 100_000)

// Has every try of the take-over in the next few minutes get this reply.
fn always_respond(take body: List<u8>, status: Int = 200) {
  Peers.respond_next("A1", List.filled(100, FakeResponse { status, binary_body: body }))
}

const e_acute: [u8] = [0xE9]  // in Latin-1

test "a rejection ends its job, whatever its reason is" {
  (reason, message) = each(
    (concat([`"refus`, e_acute, `"`]), "refus\u{FFFD}"),
    (concat(["42"]), ""),
    (concat([`{"code":7}`]), ""),
  )
  with_cast(one_offer, cast => {
    Peers.set_rejecting(true)
    always_respond(concat([`{"result":"rejected","reason":`, reason, `}`]))
    job = run_job(cast.beta, "t", take_over("A1", "fast"))
    expect job.text_at("failure.code") == "rejected" and job.text_at("failure.message") == message

    expect usage(cast.operator, "p1") == (100, 0)
    expect withdraw(cast.acme, "A1").status() == 204
  })
}

test "a command that was applied ends its job, whatever else the reply says" {
  field = each(concat([`"reason":0`]), concat([`"note":"caf`, e_acute, `"`]))
  with_cast(one_offer, cast => {
    always_respond(concat([`{"result":"applied",`, field, `}`]))
    expect run_job(cast.beta, "t", take_over("A1", "fast")).text_at("status") == "succeeded"
    expect handovers(cast.acme) == ["A1 beta"]
  })
}

test "after a reply that is no answer, the job keeps running and its command is sent again" {
  (status, body) =
    each((200, `{"result":"maybe"}`), (200, `{"result":"applied"`), (500, `{"result":"applied"}`))
  with_cast(one_offer, cast => {
    always_respond(concat([body]), status)
    submit(cast.beta, "t", take_over("A1", "fast"))
    wait(5s)
    expect status_of(cast.beta, "t") == "running"
    expect Peers.tries.count(it => it.provider == "beta") == 3
  })
}
