// The stored data, and the rules that every change to it has to pass.
import server/saved_state { Tx }
import server/store
import ./audit
import ./book { Book }
import ./job_audit { jobs_are_sound }
import ./network { Network }

pub data ProviderRow { added_at: Moment }

// One of a provider's staff.
pub data Employee { provider: Text, name: Text }
pub data EmployeeIndexes { provider: store.Index<Text> }

pub EmployeeIndexes is store.Indexes<Text, Employee> {
  fn add_keys(edit self, _id: Text, employee: Employee) { @provider.add(employee.provider) }
}

pub type State {
  pub providers: store.Table<Text, ProviderRow> = store.Table(),
  // Keyed by the member's id.
  pub staff: store.Table<Text, Employee, store.InMemory, EmployeeIndexes> = store.Table(),
  pub network: Network = Network(),
  pub book: Book = Book(),
}

pub State is store.Tables

pub const database = saved_state.Database<State>.new()

pub State is saved_state.Stored {
  keeps_members = true
  keeps_jobs = true

  fn rules(before: State, after: State, edit tx: Tx) {
    (was, now) = (before.network, after.network)
    tx.guard_rule("a profile never changes", now.profiles.all_old_rows(was.profiles, _ => false))
    tx.guard_rule("ports hold just what's in service or reserved", audit.holds_since(was, now))

    jobs = after.book.jobs
    finished_are_fixed = jobs.all_old_rows(before.book.jobs, job => not job.status.is_final())
    tx.guard_rule("a finished job never changes", finished_are_fixed)

    are_paired = job_audit.reservations_hold_since(before.book, was, after.book, now)
    tx.guard_rule("a job has a reservation just while it runs", are_paired)

    // No route or job makes a sound state unsound.
    if not tx.skips_proof {
      proved require if audit.is_sound(was) { audit.is_sound(now) }
      proved require if jobs_are_sound(before.book, was) { jobs_are_sound(after.book, now) }
    }
  }
}

pub proof fn new_state_is_sound() {
  claim audit.is_sound(State {}.network) and jobs_are_sound(State {}.book, State {}.network)
}
