// The routes with which a provider's staff manage its scripts' keys. No key can use them.
import json { Json }
import server/account
import server/api_keys
import server/http { Later, Request, Response }
import server/members
import server/saved_state { Tx }
import server/verbs { Verbs }
import ./access { Provider }
import ./paging { Listing, PageQuery, read_query }
import ./state { database }

pub fn add_routes(edit router: http.Router<Text>) {
  router.with(members.slow, group => group.write("POST /keys", create))
  router.read("GET /keys", list)
  router.write("DELETE /keys/:id", revoke)
}

// The password is asked for so that a stolen session can't make a key that outlasts it.
data NewKey is Json { label: Text, password: account.Password }

fn create(provider: Provider, request: Request, new: NewKey) -> Response {
  api_keys.create(
    request,
    provider.caller,
    new.password,
    new.label,
    database,
    password_grace: 0s,
    (_, _, key) => http.json_of(201, key),
    rights: :team(provider.name),
  )
}

fn list(provider: Provider, request: Request, query: Later<PageQuery>) -> Listing<api_keys.Key> {
  page = read_query(request, query)
  keys = api_keys.list(database.members(), :team(provider.name))  // There are at most 100.
  page.of_list(keys, key => (key.created_at, key.id), key => key)
}

fn revoke(provider: Provider, request: Request, id: Str) -> Response {
  database.write(request, provider.caller, (_, tx) => {
    api_keys.revoke(edit tx, :team(provider.name), id)
    http.empty(204)
  })
}

// Someone who leaves has seen the keys that they made, so those end with their account.
pub fn revoke_made_by(edit tx: Tx, provider: Str, member_id: Str) {
  for key in api_keys.list(tx.members, :team(provider)) {
    if key.creator == some(member_id) { api_keys.revoke(edit tx, :team(provider), key.id) }
  }
}
