// A service through which retail providers activate terminals on one operator's optical network.
// NOTES.md lists what must always hold, and this is where each of its rules is kept:
// - One ID and splitter port for each serial, in range and not shared, and no port oversold: the
//   claims on `ports.Port`, which audit.stet carries over to the terminals. `orders.Serial` gives
//   each serial one spelling.
// - A repeated job does nothing: `Book.submit`, `Book.start` and the rule that a finished job never
//   changes.
// - A failed job's reservation is released: `network.Reservation` has to be finished, and
//   `Book.settle` saves that with the status. job_audit.stet ties each one to its running job.
// - Providers are kept apart, and take turns: `access.Provider`, privacy.stet and worker.stet.
// - No accepted job is lost: its run is saved with it, and retried until the controller answers.
//   The claims on `Book.start` and `Book.settle` say how it ends, in the terms of promises.stet.
// - No provider passes its daily limit: the claims on `Book.submit`, and the rule that every new
//   job is counted.
// - A removed operator can do nothing, and one is always left: the roles in operators.stet.
// - A terminal changes provider only by a standing offer, which is used once, and keeps its place,
//   and the old provider is told once: the rules in switch_audit.stet, which state.stet applies.
// - A switch shows neither provider the other's profile or job ids: `network.Offer` and
//   `book.Handover` hold none. `no_capacity` can still show the old profile's speed.
// - A cancellation is never undone, and its job is never sent: the rules that only a queued job is
//   cancelled, and that a finished job never changes.
// - Cancelling drops, holds up and reorders no other job: the claims on `Book.cancel`.
// - The wait for a command's next try doesn't grow with a backlog: `room` in backlog.stet.
// - A job ends on the controller's answer, and never on a guess: `read_answer` in controller.stet.
// - A list never looks filtered when it isn't: `paging.read_query`.

import client
import cores
import settings
import system
import server/auth
import server/config
import server/http
import server/members
import server/saved_state
import server/saved_state_disk
import ./accounts
import ./catalog
import ./controller
import ./events
import ./job_routes
import ./keys
import ./offers
import ./operators
import ./privacy
import ./providers
import ./quotas
import ./state { database }
import ./terminals
import ./worker

fn add_routes(edit router: http.Router<Text>) {
  accounts.add_routes(edit router)
  operators.add_routes(edit router)
  catalog.add_routes(edit router)
  providers.add_routes(edit router)
  keys.add_routes(edit router)
  job_routes.add_routes(edit router)
  terminals.add_routes(edit router)
  offers.add_routes(edit router)
  events.add_routes(edit router)
  router.background(() => worker.run())
  router.health("/healthz", () => true)
}

fn sign_in(request: http.SignInRequest) -> auth.SignIn<Text> {
  members.identify_caller(request, database.members())
}

fn main() {
  system.private_file_modes()  // so that this machine's other users can't read what it saves
  host = settings.host("HOST") else "127.0.0.1"
  port = settings.port("PORT") else 8080
  quota = quotas.from_settings()
  http_config = http.Config {
    max_body: 65_536,
    staff_role: operators.lowest_role,
    logged_params: ["name", "id"],
  }

  // Check the settings first, since opening the data may upgrade it, and that can't be undone.
  http_config.validate(host)
  _ = controller.from_settings()
  with saved_state.Store = saved_state_disk.open(database), settings.Given = settings.give(quota) {
    operators.add_from_settings()
    cores.each(config.core_count(port), _ => {
      // Each core has its own connections.
      with settings.Given = settings.give(controller.from_settings()), Http = client.new_pool() {
        http.serve(
          host,
          port,
          http_config,
          sign_in,
          http.coded_errors,
          add_routes,
          store: database.upkeep(),
        )
      }
    })
  }
}
