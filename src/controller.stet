// The client for the operator's line-terminal controller. README.md describes its protocol.
import error
import json { Json }
import web
import ./book { Answer, Command }
import ./network { Service }

pub type Controller { api: web.Client }

pub fn from_settings() -> Controller {
  Controller { api: web.from_env(url: "CONTROLLER_URL", bearer: "CONTROLLER_TOKEN") }
}

// A command may be sent again by a later release, so these types have to keep their shape.
data Message is Json {
  id: Text,
  action: Text,
  provider: Text,
  from_provider: Text?,
  serial: Text,
  from: Line?,
  to: Line?,
}

data Line is Json { port: Text, onu_id: Int, splitter_port: Int, profile: Text, mbps: Int }

const max_reason_bytes = 1_000

// Inside a job, a call would otherwise get the try's whole minute, and other providers' jobs would
// wait that long for its place.
const answer_timeout = 10s

// Fails unless the controller says what it did. After a timeout or an error it may have applied the
// command, so neither counts as a rejection.
pub fn Controller.send(self, id: Str, command: Command) -> Answer {
  // Only a 200 from the controller can end a job.
  claim if succeeds {
    any web.Http.send(_, _, _) returned :ok(sent) { sent.status() == some(200) }
  }

  message = Message {
    id,
    action: command.order.action.value.name(),
    provider: command.change.provider,
    from_provider: command.change.from_provider,
    serial: command.order.serial.text,
    from: command.change.from.map(service => line(service)),
    to: command.change.to.map(service => line(service)),
  }

  request = web.Request {
    method: "POST",
    body: :json(json.encode(message)),
    effect: :repeatable,
    timeout: answer_timeout,
  }

  // The library's failure for a status carries its Retry-After, for which the queue would pause
  // every provider's jobs.
  sent = @api.send("/commands", request)
  if sent.status() is some(status) and status != 200 {
    fail error.new(502, "the controller responded {status}")
  }

  read_answer(sent.require_success(request).full_body())
    else fail error.new(502, "the controller's reply doesn't say what it did")
}

// The controller answers a repeat as it first did, so refusing a reply for any field but `result`
// would leave its job running for good.
fn read_answer(body: [u8]) -> Answer? {
  lenient = json.Options { allow_duplicates: true, keep_deeper_raw: true }
  reply = json.parse_with(body.utf8_lossy(), lenient) catch _ { return none }
  result = try reply.at("result").as_text()

  // To choose between two different results would be a guess.
  fields = (try reply.root().as_object()).list()
  if fields.any(it => it.name == "result" and it.value.as_text() != some(result)) { return none }

  match result {
    "applied" => :applied
    "rejected" => :rejected((reply.at("reason").as_text() else "").first_bytes(max_reason_bytes))
    else => none
  }
}

fn line(service: Service) -> Line {
  Line {
    port: service.port,
    onu_id: service.slot.onu_id,
    splitter_port: service.slot.splitter_port,
    profile: service.profile,
    mbps: service.slot.mbps,
  }
}
