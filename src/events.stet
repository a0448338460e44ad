// How a provider's staff watch its jobs and hand-overs. A stream tells them as soon as there are
// new events, and they then read those from a feed, which misses no status however long they've
// been away.
import error
import json { Json }
import server/http { Later, Request }
import server/store
import server/updates
import server/verbs { Verbs }
import ./access { Provider }
import ./paging { PageSize, default_page_size, read_query }
import ./state { database }
import ./views { EventView, event_view }

pub fn add_routes(edit router: http.Router<Text>) {
  router.with(access.keys_too, group => {
    group.read("GET /events", list)
    group.stream("GET /events/live", watch)
  })
}

data FeedQuery is http.Query { after: Int = 0, limit: PageSize = default_page_size }
data Feed is Json { items: List<EventView>, latest: Int }

fn list(provider: Provider, request: Request, query: Later<FeedQuery>) -> Feed {
  wanted = read_query(request, query)
  database.read(request, state => {
    latest = state.book.events.latest(provider.name)
    error.check(0 <= wanted.after <= latest, "No event has that number.", code: "unknown_event")

    rows =
      state.book.events.by_number.all().under(provider.name).after((provider.name, wanted.after))
    items =
      rows.limit(wanted.limit).to_list().map((((_, number), event)) => event_view(number, event))

    Feed { items, latest }
  })
}

fn watch(provider: Provider, edit out: http.Stream, request: Request) {
  updates.notify_on_change(request, provider.caller.id, edit out, () => {
    latest = store.read_state(database.state(), state => state.book.events.latest(provider.name))
    if provider.still_has_access() { some(latest) } else { none }
  })
}
