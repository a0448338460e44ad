// The stream on which a provider's staff watch its jobs.
import error
import json
import sse
import server/http { Request }
import server/rules
import server/updates
import server/verbs { Verbs }
import ./access { Provider }
import ./book { Book }
import ./state { database }
import ./views { job_view }

pub fn add_routes(edit router: http.Router<Text>) {
  router.with(access.keys_too, group => group.stream("GET /events", watch))
}

const batch_size = 100

data Resume is http.Header { last_event_id: Int? }
data Position { last_sent: Int, has_sent_ready: Bool = false }

fn watch(provider: Provider, edit out: http.Stream, request: Request, resume: Resume) {
  latest = database.read(request, state => state.book.last_event(provider.name))
  last_sent = resume.last_event_id else latest
  error.check(0 <= last_sent <= latest, "No event has that id.", code: "unknown_event")

  updates.stream(
    request,
    rules.caller(provider.caller),
    updates.Options {},
    edit out,
    Position { last_sent },
    () => (database.state(), database.members()),
    (state, position, events) => next_events(state.book, provider.name, edit position, edit events),
  )
}

fn next_events(
  book: Book,
  provider: Str,
  edit position: Position,
  edit events: List<sse.Event>,
) -> updates.Next {
  // This gives a client an id to resume from, even if it's cut off before any job changes.
  if not position.has_sent_ready {
    events.push(sse.Event { name: "ready", id: "{position.last_sent}", data: "\{\}" })
    position.has_sent_ready = true
  }

  rows = book.events.all().under(provider).after((provider, position.last_sent)).limit(batch_size)
  batch = rows.to_list()
  for ((_, number), event) in batch {
    data = json.encode(job_view(event.id, event.job))
    events.push(sse.Event { name: "job", id: "{number}", data })
    position.last_sent = number
  }

  if batch.size == batch_size { :more } else { :wait }
}
