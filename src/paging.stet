// How every list is asked for and sent.
import error
import format
import json { Json }
import url
import server/http { Later, Request }
import server/store { Iter, Order, Place, SavedKey, Table }

pub type PageSize = Int where 1 <= it <= 1_000

pub const default_page_size = 100

// `from` is the `next` of the page before.
pub data PageQuery { from: Text = "", limit: PageSize = default_page_size }
pub PageQuery is http.Query

// Every list reads its query with this. The library would skip a parameter that T doesn't have, and
// the list would then look filtered when it isn't.
pub fn read_query<T: http.Query + http.Input>(request: Request, query: Later<T>) -> T {
  known = format.names_of<T, http.InQuery>() catch _ { panic("a query is a record") }
  sent = url.parse_query(request.target().cut('?').1 else "")
  if sent.first_where(param => not known.has(param.name)) is some(unknown) {
    fail error.with_field(error.bad_request("isn't a parameter of this list"), unknown.name)
  }

  query.read()
}

pub data Listing<T> { items: List<T>, next: Text? }
pub Listing<T: Json> is Json { writes_null = true }

// Returns the page that's asked for. A row is left out if `to_item` returns none for it.
pub fn PageQuery.of_rows<K: SavedKey, V: Copy + Owned, In: Place<V>, O: Order<K, V, In>, T: Owned>(
  self,
  take rows: Iter<K, V, In, O>,
  to_item: fn(K, V) -> T?,
) -> Listing<T> {
  require not rows.has_started

  page = rows.page<T>(@from, @limit, to_item)
  Listing { items: page.items, next: page.next }
}

// The same for a short list that isn't a table, in the order of `key_of`. It goes through a table
// that isn't saved, so that its `next` is like any other, and outlasts the removal of an item.
pub fn PageQuery.of_list<K: SavedKey, V: Copy + Owned, T: Owned>(
  self,
  values: [V],
  key_of: fn(V) -> K,
  to_item: fn(V) -> T,
) -> Listing<T> {
  @of_rows(table_of(values, key_of).all(), (_, value) => to_item(value))
}

fn table_of<K: SavedKey, V: Copy + Owned>(values: [V], key_of: fn(V) -> K) -> Table<K, V> {
  var table = Table<K, V>()
  for value in values { table.insert(key_of(value), value) }
  table
}
