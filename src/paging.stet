// How every list is asked for and sent.
import error
import format
import json { Json }
import url
import server/http { Later, Request }
import server/store

pub type PageSize = Int where 1 <= it <= 1_000

// `from` is the `next` of the page before.
pub data Wanted { from: Text = "", limit: PageSize = 100 }
pub Wanted is http.Query

// Every list reads its query with this. The library would skip a parameter that T doesn't have, and
// the list would then look filtered when it isn't.
pub fn read_query<T: http.Query + http.Input>(request: Request, query: Later<T>) -> T {
  known = format.names_of<T, http.InQuery>() catch _ { panic("a query is a record") }
  sent = url.parse_query(request.target().cut('?').1 else "")
  if sent.first_where(param => not known.has(param.name)) is some(unknown) {
    fail error.with_field(error.bad_request("isn't a parameter of this list"), unknown.name)
  }

  query.read()
}

pub data Listing<T> { items: List<T>, next: Text? }
pub Listing<T: Json> is Json { writes_null = true }

pub fn listing<T: Owned>(take page: store.Page<T>) -> Listing<T> {
  Listing { items: page.items, next: page.next }
}
