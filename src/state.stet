// The stored data, and the rules that every change to it has to pass.
import server/saved_state { Tx }
import server/store
import ./network { Network }

pub type State { pub network: Network = Network() }
pub State is store.Tables

pub const database = saved_state.Database<State>.new()

pub State is saved_state.Stored {
  keeps_members = true

  fn rules(before: State, after: State, edit tx: Tx) {
    profiles_are_fixed = after.network.profiles.all_old_rows(before.network.profiles, _ => false)
    tx.guard_rule("a profile never changes", profiles_are_fixed)
  }
}
