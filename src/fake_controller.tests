// A controller as README.md describes it. It keeps its own record of the network, and fails the
// test at any command that would do harm there.
import json { Json }
import server/scenarios { FakeResponse, PeerRequest, Peers }

pub data Line is Json { port: Text, onu_id: Int, splitter_port: Int, profile: Text, mbps: Int }

data Message is Json {
  id: Text,
  action: Text,
  provider: Text,
  from_provider: Text?,
  serial: Text,
  from: Line?,
  to: Line?,
}

// One try of a command. At `ends` it was answered, or its 10 s were up.
pub data Try { provider: Text, serial: Text, began: Moment, ends: Moment }

// It rejects the serials that start with "BAD", and every command for a port called "dark". It
// responds with `stuck_response` for those that start with "STUCK", and too late for "HUNG".
pub shared type FakeController {
  pub lines: Map<Text, Line> = Map(),   // by serial
  pub owners: Map<Text, Text> = Map(),  // by serial
  pub log: List<Text> = [],             // each command, once
  bodies: Map<Text, Text> = Map(),      // by the command's id
  rejected_ids: Set<Text> = Set(),
  is_rejecting: Bool = false,
  delay: Duration,
  capacity_mbps: Int,
  stuck_response: FakeResponse = FakeResponse { status: 500 },
  next_responses: Map<Text, List<FakeResponse>> = Map(),  // by serial
  pub tries: List<Try> = [],
  pub most_at_once: Int = 0,
  pub most_for_one_provider: Int = 0,
}

// Each answer takes `delay`, and each port has `capacity_mbps`.
pub fn FakeController.new(delay: Duration = 0s, capacity_mbps: Int = 1_000) -> FakeController {
  FakeController { delay, capacity_mbps }
}

pub fn FakeController.set_delay(edit self, delay: Duration) { @delay = delay }

// The serial's next tries are acted on as usual, but get these in place of their answers.
pub fn FakeController.respond_next(edit self, serial: Str, take responses: List<FakeResponse>) {
  @next_responses[serial] = responses
}

pub fn FakeController.respond_to_stuck(edit self, take response: FakeResponse) {
  @stuck_response = response
}

// While this is set, it rejects every command that it hasn't answered before.
pub fn FakeController.set_rejecting(edit self, is_rejecting: Bool) { @is_rejecting = is_rejecting }

pub FakeController is Peers {
  fn respond(edit self, request: PeerRequest) -> FakeResponse {
    expect request.route == ["POST", "commands"]
    expect request.header("authorization") == "Bearer [REDACTED]"
    message = json.decode_strict<Message>(request.body) catch e { panic("bad command: {e}") }
    var response = @answer(message, request.body)
    if edit @next_responses.get(message.serial) is some(next) and not next.is_empty() {
      response = next.remove(0)
    }

    ends = request.at + min(Duration.from_ms(response.delay_ms), 10s)
    @tries.push(Try { provider: message.provider, serial: message.serial, began: request.at, ends })
    open = @tries.filter(it => it.ends > request.at)
    @most_at_once = max(@most_at_once, open.size)
    for_provider = open.count(it => it.provider == message.provider)
    @most_for_one_provider = max(@most_for_one_provider, for_provider)
    response
  }
}

fn FakeController.answer(edit self, message: Message, sent: Str) -> FakeResponse {
  if message.serial.starts_with("STUCK") { return @stuck_response }
  if message.serial.starts_with("HUNG") { return FakeResponse { status: 500, delay_ms: 60_000 } }

  if @bodies.get(message.id) is some(earlier) {
    expect earlier == sent
  } else {
    @bodies[message.id] = sent
    @log.push("{message.action} {message.serial}")
    expect @lines.get(message.serial) == message.from
    check_owner(message, @owners.get(message.serial))
    if @is_rejecting or message.serial.starts_with("BAD") or message.to?.port == "dark" {
      @rejected_ids.add(message.id)
    } else {
      apply(edit @lines, message, @capacity_mbps)
      @owners[message.serial] = message.provider
    }
  }

  body = if @rejected_ids.has(message.id) {
    `{"result":"rejected","reason":"no light"}`
  } else {
    `{"result":"applied"}`
  }

  FakeResponse { body, delay_ms: @delay.ms() }
}

// A take-over changes a line's provider and leaves it in its place. Any other command is from the
// line's own provider, and changes it.
fn check_owner(message: Message, owner: Str?) {
  if message.action == "take_over" {
    expect message.from_provider == owner and owner != some(message.provider)
    expect message.from is some(from)
      and message.to is some(to)
      and to == Line { ..from, profile: to.profile, mbps: to.mbps }
  } else {
    expect message.from_provider is none and message.to != message.from
    expect message.from is none or owner == some(message.provider)
  }
}

fn apply(edit lines: Map<Text, Line>, message: Message, capacity_mbps: Int) {
  _ = lines.swap_remove(message.serial)
  line = message.to else return
  neighbors = lines.values().filter(other => other.port == line.port)
  expect neighbors.all(
    other => other.onu_id != line.onu_id and other.splitter_port != line.splitter_port
  )
  expect neighbors.sum(other => other.mbps) + line.mbps <= capacity_mbps
  lines[message.serial] = line
}
