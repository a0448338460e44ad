import server/scenarios { Peers, Reply, TestClient, anonymous, fill_in_path, served_routes, wait }
import ./fake_controller { FakeController }
import ./job_helpers { activate, move, remove, run_job }
import ./offer_helpers { offer }
import ./scenes { Cast, add_staff, make_key, one_offer, restart_as, tight_ports, with_cast }

with scenarios, Peers = FakeController(capacity_mbps: 100_000)

fn is_refused_for(reply: Reply, field: Str) -> Bool {
  reply.status() == 400
    and reply.text_at("error") == "bad_request"
    and reply.text_at("field") == field
}

test "a list refuses a filter that it doesn't have, once the caller is let in" {
  with_cast(one_offer, cast => {
    expect is_refused_for(cast.acme.get("/terminals?port=p2"), "port")
    expect is_refused_for(cast.acme.get("/jobs?stauts=queued"), "stauts")
    expect is_refused_for(cast.acme.get("/offers?to=beta"), "to")
    expect is_refused_for(cast.acme.get("/events?since=1"), "since")
    expect is_refused_for(cast.operator.get("/providers?name=acme"), "name")

    expect anonymous().get("/terminals?port=p2").status() == 401
    expect cast.operator.get("/terminals?port=p2").status() == 403
    expect cast.acme.get("/providers?name=acme").status() == 403
    expect cast.acme.get("/jobs?status=succeeded&limit=1&from=").text_at("items.0.id") == "a"
  })
}

// Returns every route that replies with `items`, including any that's added later, and someone who
// may call it.
fn find_lists(cast: Cast) -> List<(Text, TestClient)> {
  var lists = List<(Text, TestClient)>()
  for (method, pattern) in served_routes() {
    if method != "GET" or pattern == "/events/live" { continue }
    path = fill_in_path(pattern, ["acme"])[0]
    if [cast.acme, cast.operator].first_where(it => it.get(path).contains(`"items"`))
        is some(caller) {
      lists.push((path, caller))
    }
  }

  expect lists.size >= 10
  lists
}

table parameters_of(path: Str) -> [Str] {
  "/events" => ["after", "limit"]
  "/jobs"   => ["status", "from", "limit"]
  else      => ["from", "limit"]
}

type ParameterName = Text where 1 <= it.size <= 200

test "every list refuses and names every parameter but its own" (drawn: ParameterName) {
  with_cast(one_offer, cast => {
    for (path, caller) in find_lists(cast) {
      for name in [drawn[..], "after", "from", "status", "Limit", "limit[]"] {
        if parameters_of(path).has(name) { continue }
        sent = name.percent_encode()
        for query in [
          "{sent}=1",
          "{sent}=",
          sent,
          "limit=1&{sent}=1&{sent}=2",
          "limit=0&{sent}=1",
        ] {
          expect is_refused_for(caller.get("{path}?{query}"), name)
        }
      }
    }
  })
}

test "every list acts on the parameters that it takes" {
  with_cast(one_offer, cast => {
    // Each list gets at least two items.
    restart_as("second")
    _ = run_job(cast.acme, "A2", activate("A2"))
    _ = offer(cast.acme, "A2", "beta")
    _ = add_staff(cast.operator, "acme", "ann")
    for _ in 0..2 { _ = make_key(cast.acme) }

    for (path, caller) in find_lists(cast) {
      (all, first) = (caller.get("{path}?"), caller.get("{path}?%6Cimit=1&"))
      expect first.int_at("items.size") == 1 and first.json_at("items.0") == all.json_at("items.0")
      rest = if path == "/events" { "after=1" } else { "from={first.text_at("next")}" }
      expect caller.get("{path}?{rest}").json_at("items.0") == all.json_at("items.1")
    }
  })
}

test "a page has 1 to 1,000 items" {
  with_cast(tight_ports, cast => {
    for path in ["/jobs", "/events", "/terminals", "/keys"] {
      for limit in [0, 1_001] {
        expect is_refused_for(cast.acme.get("{path}?limit={limit}"), "limit")
      }

      expect cast.acme.get("{path}?limit=1000").status() == 200
    }
  })
}

// Returns the ids on each page of a list, following `next` until it's null.
fn pages_of(caller: TestClient, list: Str) -> List<List<Text>> {
  var pages = List<List<Text>>(), page = caller.get(list)
  loop {
    pages.push(ids_on(page))
    if page.json_at("next") == "null" { return pages }
    page = caller.get("{list}&from={page.text_at("next")}")
  }
}

fn ids_on(page: Reply) -> List<Text> {
  List.filled_by(page.int_at("items.size"), i => page.text_at("items.{i}.id"))
}

test "jobs are paged by the bytes of their ids, with or without a status" {
  with_cast(tight_ports, cast => {
    for id in ["j2", "j10", "J3"] { _ = run_job(cast.acme, id, remove("Z1")) }
    _ = run_job(cast.acme, "bad", move("Z1", "p2"))

    expect pages_of(cast.acme, "/jobs?limit=2") == [["J3", "a"], ["bad", "j10"], ["j2"]]
    expect pages_of(cast.acme, "/jobs?limit=2&status=succeeded") == [["J3", "a"], ["j10", "j2"]]
    expect pages_of(cast.acme, "/jobs?status=") == [["J3", "a", "bad", "j10", "j2"]]
  })
}

test "keys are paged oldest first, and a page's `next` outlasts its last key" {
  with_cast(tight_ports, cast => {
    ids = List.filled_by(4, _ => {
      wait(5ms)
      make_key(cast.acme).text_at("id")
    })

    first = cast.acme.get("/keys?limit=2")
    expect ids_on(first) == ids[..2]
    expect cast.acme.delete("/keys/{ids[1]}").status() == 204

    second = cast.acme.get("/keys?limit=2&from={first.text_at("next")}")
    expect ids_on(second) == ids[2..] and second.json_at("next") == "null"
  })
}

test "a route that isn't a list still ignores its query" {
  with_cast(one_offer, cast => {
    for path in ["/provider", "/jobs/a", "/terminals/A1", "/healthz"] {
      expect cast.acme.get("{path}?port=p2").status() == 200
    }

    expect cast.operator.get("/ports/p1/usage?port=p2").status() == 200
  })
}
