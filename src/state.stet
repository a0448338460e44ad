// The stored data, and the rules that every change to it has to pass.
import server/saved_state { Tx }
import server/store
import ./audit
import ./book { Book }
import ./network { Network }

pub data ProviderRow { added_at: Moment }

// One of a provider's staff.
pub data Employee { provider: Text, name: Text }
pub data EmployeeIndexes { provider: store.Index<Text> }

pub EmployeeIndexes is store.Indexes<Text, Employee> {
  fn add_keys(edit self, _id: Text, employee: Employee) { @provider.add(employee.provider) }
}

pub type State {
  pub providers: store.Table<Text, ProviderRow> = store.Table(),
  // Keyed by the member's id.
  pub staff: store.Table<Text, Employee, store.InMemory, EmployeeIndexes> = store.Table(),
  pub network: Network = Network(),
  pub book: Book = Book(),
}

pub State is store.Tables

pub const database = saved_state.Database<State>.new()

pub State is saved_state.Stored {
  keeps_members = true

  fn rules(before: State, after: State, edit tx: Tx) {
    (was, now) = (before.network, after.network)
    tx.guard_rule("a profile never changes", now.profiles.all_old_rows(was.profiles, _ => false))
    tx.guard_rule("ports hold just what's in service or reserved", audit.holds_since(was, now))
  }
}
