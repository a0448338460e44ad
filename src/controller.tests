import json
import ./network { Change }
import ./orders { Order }

// Returns the answer that's read from a reply with this body.
fn answer_in(body: Str, status: u16 = 200) -> Answer {
  order = json.decode<Order>(`{"action":"remove","serial":"A1"}`)
  command = Command { order, change: Change { provider: "acme", from: none, to: none } }
  with Http = web.FakeHttp { replies: [web.reply(status, body)] } {
    Controller { api: web.Client { site: web.site("http://controller") } }.send("c1", command)
  }
}

test "a rejection stands whether its reason is missing, null or too long" {
  expect answer_in(each(`{"result":"rejected"}`, `{"result":"rejected","reason":null}`))
    == :rejected("")
  long = json.object().put("result", "rejected").put("reason", "é".repeat(600)).finish()
  expect answer_in(long) == :rejected("é".repeat(500))
}

test "a reply that doesn't say what was done is no answer" {
  expect answer_in(each("", "OK", `{}`, `{"result":"pending"}`)) fails _
}

test "a 202 is no answer, whatever its body says" {
  expect answer_in(each(`{"result":"applied"}`, `{"result":"rejected"}`), 202) fails _
}
