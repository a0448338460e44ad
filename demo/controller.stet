// A stand-in for the operator's controller, to try the service with. It checks no token and
// configures nothing. It says that it applied each command, unless the serial starts with "BAD".
import json
import net
import settings
import server/auth
import server/http { Anyone }
import server/verbs { Verbs }

fn answer(_: Anyone, command: json.Doc) -> http.Response {
  if command.at("serial").text().starts_with("BAD") {
    http.json(200, `{"result":"rejected","reason":"No light from this terminal."}`)
  } else {
    http.json(200, `{"result":"applied"}`)
  }
}

pub fn serve(port: net.Port) {
  http.serve("127.0.0.1", port, http.Config {}, auth.no_sign_in, http.coded_errors, router => {
    router.read("POST /commands", answer)
  })
}

fn main() { serve(settings.port("PORT") else 8081) }
