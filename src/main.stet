// A service through which retail providers activate terminals on one operator's optical network.
//
// NOTES.md numbers the rules that must always hold, and this is where each is kept. A name in
// quotes is one of `State.rules` in state.stet.
//  1. One ID and splitter port for each serial: `audit.is_sound`. `orders.Serial` gives each serial
//     one spelling.
//  2. Those are in range and not shared: the claims on `ports.Port`, which audit.stet carries over
//     to the terminals.
//  3. A repeated job does nothing: `Book.submit`, `Book.start` and "a finished job never changes".
//  4. No port is oversold: the claims on `ports.Port`, and "a profile never changes".
//  5. A failed job's reservation is released: `network.Reservation` has to be finished, and
//     `Book.settle` saves that with the status. job_audit.stet ties each one to its running job.
//  6. Providers are kept apart: `access.Provider` and privacy.stet. `network.Offer` and
//     `event_log.Handover` hold no profile and no job id.
//  7. No accepted job is lost, or ends on a guess: it's saved in its line, and backlog.stet says
//     how it gets its run. worker.stet tries that until `controller.read_answer` finds an answer.
//     The claims on `Book.start` and `Book.settle` say how it ends, in the terms of promises.stet.
//  8. No provider passes its daily limit: the claims on `Book.submit`, and `count_rules`.
//  9. A removed operator can do nothing, and one is always left: the roles in operators.stet.
// 10. A terminal changes provider only by a standing offer, which is used once: `switch_rules`.
// 11. It has one provider throughout, and keeps its place: "a terminal only gets what was pending",
//     and `switch_rules`.
// 12. The old provider is told once: `Book.settle` and `switch_rules`.
// 13. No other provider's backlog stalls an install: `backlog.Runs` and the options in worker.stet.
// 14. A cancellation is never undone, and its job is never sent: `job_rules`.
// 15. Cancelling drops, holds up and reorders no other job: the claims on `Book.cancel`.
// 16. The wait for a command's next try doesn't grow with a backlog: `room_for` in backlog.stet.
// 17. A list never looks filtered when it isn't: `paging.read_query`.

import client
import cores
import settings
import system
import server/auth
import server/config
import server/http
import server/members
import server/saved_state
import server/saved_state_disk
import ./accounts
import ./catalog
import ./controller
import ./events
import ./job_routes
import ./keys
import ./offers
import ./operators
import ./privacy
import ./providers
import ./quotas
import ./state { database }
import ./terminals
import ./worker

fn add_routes(edit router: http.Router<Text>) {
  accounts.add_routes(edit router)
  operators.add_routes(edit router)
  catalog.add_routes(edit router)
  providers.add_routes(edit router)
  keys.add_routes(edit router)
  job_routes.add_routes(edit router)
  terminals.add_routes(edit router)
  offers.add_routes(edit router)
  events.add_routes(edit router)
  router.background(() => worker.run())
  router.health("/healthz", () => true)
}

fn sign_in(request: http.SignInRequest) -> auth.SignIn<Text> {
  members.identify_caller(request, database.members())
}

fn main() {
  system.private_file_modes()  // so that this machine's other users can't read what it saves
  host = settings.host("HOST") else "127.0.0.1"
  port = settings.port("PORT") else 8080
  quota = quotas.from_settings()
  http_config = http.Config {
    max_body: 65_536,
    staff_role: operators.lowest_role,
    logged_params: ["name", "id"],
  }

  // Check the settings first, since opening the data may upgrade it, and that can't be undone.
  http_config.validate(host)
  _ = controller.from_settings()
  with saved_state.Store = saved_state_disk.open(database), settings.Given = settings.give(quota) {
    operators.add_from_settings()
    cores.each(config.core_count(port), _ => {
      // Each core has its own connections.
      with settings.Given = settings.give(controller.from_settings()), Http = client.new_pool() {
        http.serve(
          host,
          port,
          http_config,
          sign_in,
          http.coded_errors,
          add_routes,
          store: database.upkeep(),
        )
      }
    })
  }
}
