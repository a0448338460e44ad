// Logging in and out, and changing a password. Nobody signs up by themselves.
import json { Json }
import server/account
import server/http { Anyone, NoLimit, Request, Response, SignedIn }
import server/members
import server/verbs { Verbs }
import ./state { database }

pub fn add_routes(edit router: http.Router<Text>) {
  router.write("POST /logout", log_out)

  // Hashing a password needs a longer time limit.
  router.with(members.slow, group => {
    group.write("POST /login", log_in)
    group.write("POST /password", change_password)
  })
}

// server/members limits the rate of logins itself.
fn log_in(_: Anyone<NoLimit>, request: Request) -> Response {
  members.log_in_by_name(request, database)
}

fn log_out(caller: SignedIn<Text>, request: Request) -> Response {
  members.log_out(request, caller, database)
}

data PasswordChange is Json { password: account.Password, new_password: account.Password }

// This ends the caller's sessions, and the response has a new token.
fn change_password(caller: SignedIn<Text>, request: Request, change: PasswordChange) -> Response {
  (current, new) = (change.password, change.new_password)
  members.new_password(request, caller, current, new, database, (_, member) => member.to_response())
}
