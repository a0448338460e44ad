// The routes with which the operator adds providers, and adds and removes their staff.
import error
import json { Json }
import server/http { Created, Later, Reply, Request, Response, Staff }
import server/members
import server/verbs { Verbs }
import ./access { Provider }
import ./keys
import ./names { Name }
import ./paging { Listing, PageQuery, read_query }
import ./state { Employee, ProviderRow, database }

pub fn add_routes(edit router: http.Router<Text>) {
  router.write("POST /providers", add_provider)
  router.read("GET /providers", list_providers)
  router.read("GET /providers/:name/staff", list_staff)
  router.write("DELETE /providers/:name/staff/:id", remove_staff)
  router.with(members.slow, group => { group.write("POST /providers/:name/staff", add_staff) })

  router.with(access.keys_too, group => {
    group.read("GET /provider", (provider: Provider) => ProviderView { name: provider.name })
  })
}

data NewProvider is Json { name: Name }
data ProviderView is Json { name: Text }

fn add_provider(operator: Staff<Text>, request: Request, new: NewProvider) -> Response {
  database.write(request, operator, (state, tx) => {
    if state.providers.has(new.name) { fail error.conflict(code: "taken") }
    state.providers.insert(new.name, ProviderRow { added_at: tx.now })
    Created(ProviderView { name: new.name }).respond()
  })
}

fn list_providers(
  _: Staff<Text>,
  request: Request,
  query: Later<PageQuery>,
) -> Listing<ProviderView> {
  page = read_query(request, query)
  database.read(request, state => {
    page.of_rows(state.providers.all(), (name, _) => ProviderView { name })
  })
}

data NewStaff is Json { name: Text, password: Text }
data StaffView is Json { id: Text, name: Text }

fn add_staff(operator: Staff<Text>, request: Request, name: Name, new: NewStaff) -> Response {
  password = members.hash_password(new.password, database)
  database.write(request, operator, (state, tx) => {
    _ = error.found(state.providers.get(name))
    member = members.add_account(edit tx, new.name, password, database)
    state.staff.insert(member.id, Employee { provider: name, name: member.name })
    Created(StaffView { id: member.id, name: member.name }).respond()
  })
}

fn list_staff(
  _: Staff<Text>,
  request: Request,
  name: Name,
  query: Later<PageQuery>,
) -> Listing<StaffView> {
  page = read_query(request, query)
  database.read(request, state => {
    _ = error.found(state.providers.get(name))
    rows = state.staff.all_with_key(it => it.provider, name)
    page.of_rows(rows, (id, row) => StaffView { id, name: row.name })
  })
}

fn remove_staff(operator: Staff<Text>, request: Request, name: Name, id: Str) -> Response {
  database.write(request, operator, (state, tx) => {
    if state.staff.get(id)?.provider != some(name) { fail error.new(404) }
    keys.revoke_made_by(edit tx, name, id)
    members.remove_account(edit tx, id, members.as_staff(operator), database)
    state.staff.remove(id)
    http.empty(204)
  })
}
