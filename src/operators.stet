// The operator's own accounts. Each is added with a higher role than any that's there, and the
// library only lets a caller remove a lower role. So the roles say who may remove whom, whatever
// the clock does, and the latest operator always remains.
import error
import json { Json }
import server/http { Later, Request, Response, Staff }
import server/members { Member }
import server/verbs { Verbs }
import ./paging { Listing, PageQuery, read_query }
import ./state { database }

// The library calls those who have at least this role `Staff`. Here they're the operators, and a
// provider's staff have no role. Every operator that an earlier release added has just this one.
pub const lowest_role = 1

pub fn add_routes(edit router: http.Router<Text>) {
  router.read("GET /operators", list)
  router.write("DELETE /operators/:id", remove)
}

// The library uses each name only once, so this doesn't bring back an operator who was removed.
pub fn add_from_settings() {
  // The library would warn of an operator who's there already, since they have a lower role.
  named = database.members().by_name((Env.get("OPERATOR_NAME") else "").trim())
  if named is some(member) and is_operator(member) { return }

  role = find_operators().map(operator => operator.role + 1).max() else lowest_role
  members.add_admin_from_env("OPERATOR_NAME", "OPERATOR_PASSWORD", database, role)
}

fn is_operator(member: Member) -> Bool { member.role >= lowest_role }

fn find_operators() -> List<Member> {
  database.members().list().items.filter(member => is_operator(member))
}

data OperatorView is Json { id: Text, name: Text }

fn list(_: Staff<Text>, request: Request, query: Later<PageQuery>) -> Listing<OperatorView> {
  page = read_query(request, query)
  page.of_list(find_operators(), it => it.id, it => OperatorView { id: it.id, name: it.name })
}

fn remove(caller: Staff<Text>, request: Request, id: Str) -> Response {
  database.write(request, caller, (_, tx) => {
    if not is_operator(error.found(tx.members.get(id))) { fail error.new(404) }
    members.remove_account(edit tx, id, members.as_staff(caller), database)
    http.empty(204)
  })
}
