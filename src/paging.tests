import server/scenarios { Peers, Reply, anonymous }
import ./fake_controller { FakeController }
import ./switch_scenes { with_one_offer }

with scenarios, Peers = FakeController(capacity_mbps: 100_000)

fn is_refused_for(reply: Reply, field: Str) -> Bool {
  reply.status() == 400
    and reply.text_at("error") == "bad_request"
    and reply.text_at("field") == field
}

test "a list refuses a filter that it doesn't have, once the caller is let in" {
  with_one_offer(cast => {
    expect is_refused_for(cast.acme.get("/terminals?port=p2"), "port")
    expect is_refused_for(cast.acme.get("/jobs?stauts=queued"), "stauts")
    expect is_refused_for(cast.acme.get("/offers?to=beta"), "to")
    expect is_refused_for(cast.acme.get("/events?since=1"), "since")
    expect is_refused_for(cast.operator.get("/providers?name=acme"), "name")

    expect anonymous().get("/terminals?port=p2").status() == 401
    expect cast.operator.get("/terminals?port=p2").status() == 403
    expect cast.acme.get("/providers?name=acme").status() == 403
    expect cast.acme.get("/jobs?status=succeeded&limit=1&from=").text_at("items.0.id") == "A1"
  })
}
