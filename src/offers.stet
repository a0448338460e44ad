// The routes with which a provider offers a terminal to another, who can then take it over by a
// job.
import error
import json { Json }
import server/http { Later, Request, Response }
import server/verbs { Verbs }
import ./access { Provider }
import ./orders { Serial }
import ./paging { Listing, PageQuery, read_query }
import ./state { database }
import ./views { OfferView, offer_view }

pub fn add_routes(edit router: http.Router<Text>) {
  router.with(access.keys_too, group => {
    group.write("PUT /terminals/:serial/offer", make_offer)
    group.write("DELETE /terminals/:serial/offer", withdraw_offer)
    group.read("GET /offers", list)
  })
}

// `to` isn't a Name, so that any text that names no provider gets the same refusal.
data NewOffer is Json { to: Text }

fn make_offer(provider: Provider, request: Request, serial: Serial, new: NewOffer) -> Response {
  database.write(request, provider.caller, (state, tx) => {
    _ = error.found(state.network.service_of(provider.name, serial.text))
    if new.to == provider.name or not state.providers.has(new.to) {
      fail error.new(422, "An offer has to be to another provider.", code: "bad_provider")
    }

    if state.network.is_being_taken_over(serial.text) { fail terminal_busy() }

    // allow(slow-guard): it's only the lookups above again.
    offer = state.network.make_offer(provider.name, serial.text, new.to, tx.now)
    http.json_of(200, offer_view(serial.text, offer))
  })
}

fn withdraw_offer(provider: Provider, request: Request, serial: Serial) -> Response {
  database.write(request, provider.caller, (state, _) => {
    _ = error.found(state.network.service_of(provider.name, serial.text))
    if state.network.is_being_taken_over(serial.text) { fail terminal_busy() }

    // allow(slow-guard): it's only the lookups above again.
    state.network.withdraw_offer(provider.name, serial.text)
    http.empty(204)
  })
}

fn terminal_busy() -> error.Error {
  error.conflict("This terminal is being taken over.", code: "terminal_busy")
}

fn list(provider: Provider, request: Request, query: Later<PageQuery>) -> Listing<OfferView> {
  page = read_query(request, query)
  now = Clock.now()
  database.read(request, state => {
    rows = state.network.offers.all_with_key(it => it.party, provider.name)
    page.of_rows(rows, (serial, offer) => {
      stands = not offer.has_expired(now) or state.network.is_being_taken_over(serial)
      if stands { offer_view(serial, offer) } else { none }
    })
  })
}
