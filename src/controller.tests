import json
import ./network { Change }
import ./orders { Order }

// Returns the answer that's read from a reply with this body.
fn answer_in(body: [u8], status: u16 = 200) -> Answer {
  order = json.decode<Order>(`{"action":"remove","serial":"A1"}`)
  command = Command { order, change: Change { provider: "acme", from: none, to: none } }
  with Http = web.FakeHttp { replies: [:response(web.Response { status, body })] } {
    Controller { api: web.Client { site: web.site("http://controller") } }.send("c1", command)
  }
}

test "a rejection stands whether its reason is missing, null or too long" {
  expect answer_in(each(`{"result":"rejected"}`, `{"result":"rejected","reason":null}`))
    == :rejected("")
  long = json.object().put("result", "rejected").put("reason", "é".repeat(600)).finish()
  expect answer_in(long) == :rejected("é".repeat(500))
}

test "a reply that doesn't say what was done is no answer" {
  expect answer_in(each("", "OK", `{}`, `{"result":"pending"}`)) fails _
}

test "a 202 is no answer, whatever its body says" {
  expect answer_in(each(`{"result":"applied"}`, `{"result":"rejected"}`), 202) fails _
}

// A JSON value, but for its strings, which hold any bytes.
type Value = string(List<u8>) | word(Word) | list(List<u8>) | repeated_name | nested(depth: u8)

table Word | text: Str {
  null     | "null"
  yes      | "true"
  zero     | "0"
  fraction | "-1.5"
  huge     | "1e999"
}

fn quoted(content: [u8]) -> List<u8> {
  var out = concat([`"`])
  for byte in content {
    if byte is '"' | '\\' | 0..=31 { out.extend("\\u{byte.hex(4)}") } else { out.push(byte) }
  }

  concat([out, `"`])
}

fn Value.written(self) -> List<u8> {
  match self {
    :string(content) => quoted(content)
    :word(word) => concat([word.text])
    :list(content) => concat(["[", quoted(content), "]"])
    :repeated_name => concat([`{"result":"applied","result":"rejected"}`])
    :nested(depth) => concat(["[".repeat(1 + Int(depth) * 100), "]".repeat(1 + Int(depth) * 100)])
  }
}

// Two fields may have the same name.
fn fields(others: [(List<u8>, Value)]) -> List<u8> {
  others.flat_map(((name, value)) => concat([
    quoted(concat(["x", name])),
    ":",
    value.written(),
    ",",
  ]))
}

test "just the result decides how a job ends, and a reply that's cut short is no answer" (
  is_applied: Bool,
  reason: Value?,
  before: List<(List<u8>, Value)>,
  after: List<(List<u8>, Value)>,
  cut: u16,
) {
  body = concat([
    "\{",
    fields(before),
    if is_applied { `"result":"applied",` } else { `"result":"rejected",` },
    fields(after),
    if reason is some(value) { concat([`"reason":`, value.written()]) } else { concat([`"x":0`]) },
    "\}",
  ])
  message = if reason is some(:string(content)) { content.utf8_lossy() } else { "" }
  expect answer_in(body)
    == if is_applied { :applied } else { :rejected(message.first_bytes(1_000)) }
  expect answer_in(body[..Int(cut) % body.size]) fails _
}

test "a reply that could only be guessed at is no answer" {
  body = each(
    `{"result":"applied","result":"rejected"}`,
    `{"result":"rejected","result":"applied"}`,
    `{"result":"pending","result":"applied"}`,
    `{"result":"Applied"}`,
    `{"result":["applied"]}`,
    `{"result":true}`,
    `{"reply":{"result":"applied"}}`,
    `[{"result":"applied"}]`,
    `"applied"`,
    `{"result":"applied"}{"result":"rejected"}`,
  )
  expect answer_in(body) fails _
  expect answer_in(concat([`{"result":"applied`, [u8(0xE9)], `"}`])) fails _
}
