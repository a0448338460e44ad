// Which provider a caller acts for. Handlers take a provider's name only from here.
import error
import server/http { SignedIn }
import server/verbs
import ./state { database }

// A caller who works for a provider. Nobody moves from one provider to another, and the library
// checks in each change that the caller is still signed in, so this can't go stale.
pub check Provider { pub name: Text, pub caller: SignedIn<Text> }

pub Provider is verbs.Caller<Text> {
  checks = ["provider"]

  fn admit(take by: SignedIn<Text>, _given: (), edit _tx: verbs.NoDatabase) -> Provider {
    name =
      database.state().staff.get(by.id)?.provider else fail error.forbidden(code: "not_a_provider")
    Provider { name, caller: by }
  }
}
