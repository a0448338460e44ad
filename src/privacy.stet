// Proves that the reply about one job or one terminal, or its 404, depends on nothing but the
// provider's own row. Nothing calls this code. It trusts each handler to pass the real caller, and
// privacy.tests covers that, and the lists.
import error
import ./job_routes
import ./promises { own_service }
import ./orders { Serial }
import ./state { State }
import ./terminals

type Outcome<T> = replied(T) | refused(error.Error)

fn outcome<T>(reply: fn() -> T fails error.Error) -> Outcome<T> {
  :replied(reply() catch refusal { return :refused(refusal) })
}

pub fn job_reply_hides_the_rest(one: State, other: State, provider: Str, id: Str) -> ProofOnly<Bool>
    fails nothing {
  claim result

  first = outcome(() => job_routes.own_job(one, provider, id))
  second = outcome(() => job_routes.own_job(other, provider, id))
  proof_only(
    if one.book.jobs.row((provider, id)) == other.book.jobs.row((provider, id)) {
      identical(first, second)
    }
  )
}

// So another provider's terminal can't be told from none.
pub fn terminal_reply_hides_the_rest(
  one: State,
  other: State,
  provider: Str,
  serial: Serial,
) -> ProofOnly<Bool> fails nothing {
  claim result

  first = outcome(() => terminals.own_terminal(one, provider, serial))
  second = outcome(() => terminals.own_terminal(other, provider, serial))
  proof_only(
    if own_service(one.network, provider, serial.text)
        == own_service(other.network, provider, serial.text) {
      identical(first, second)
    }
  )
}
