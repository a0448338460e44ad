// Which provider a caller acts for. Handlers take a provider's name only from here.
import error
import server/api_keys
import server/http { SignedIn }
import server/verbs
import ./state { database }

// For the routes that a provider's keys may use. The rest need a login.
pub const keys_too = http.Options { caller_kinds: ["_", "team_key"] }

// One of a provider's staff or keys. Neither ever moves to another provider, and the library checks
// in each change that the caller is still signed in, so this can't go stale.
pub check Provider { pub name: Text, pub caller: SignedIn<Text> }

pub Provider is verbs.Caller<Text> {
  checks = ["provider"]

  fn admit(take by: SignedIn<Text>, _given: (), edit _tx: verbs.NoDatabase) -> Provider {
    name = provider_of(by) else fail error.forbidden(code: "not_a_provider")
    Provider { name, caller: by }
  }
}

// A stream outlasts `admit`, so it asks this before it tells of anything.
pub fn Provider.still_has_access(self) -> Bool { provider_of(@caller) is not none }

fn provider_of(caller: SignedIn<Text>) -> Text? {
  api_keys.team_of(database.members(), caller) else database.state().staff.get(caller.id)?.provider
}
