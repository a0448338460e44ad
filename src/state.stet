// The stored data, and the rules that every change to it has to pass.
import server/saved_state { Tx }
import server/store
import ./audit
import ./book { Book }
import ./job_audit { jobs_are_sound }
import ./network { Network }
import ./switch_audit

pub data ProviderRow { added_at: Moment }

// One of a provider's staff.
pub data Employee { provider: Text, name: Text }
pub data EmployeeIndexes { provider: store.Index<Text> }

pub EmployeeIndexes is store.Indexes<Text, Employee> {
  fn add_keys(edit self, _id: Text, employee: Employee) { @provider.add(employee.provider) }
}

pub type State {
  pub providers: store.Table<Text, ProviderRow> = store.Table(),
  // Keyed by the member's id.
  pub staff: store.Table<Text, Employee, store.InMemory, EmployeeIndexes> = store.Table(),
  pub network: Network = Network(),
  pub book: Book = Book(),
}

pub State is store.Tables

pub const database = saved_state.Database<State>.new()

pub State is saved_state.Stored {
  keeps_members = true
  keeps_jobs = true

  // The audits say what each rule means, and these functions say how it's enforced:
  // - `guard_rule` checks a rule at every save, and a change that breaks it saves nothing.
  // - `keeps_rule` does the same, and the `proved require` after it proves that no route or job can
  //   break the rule, whatever rows it starts from. The rules that have just `guard_rule` are only
  //   true of a change that starts from a sound state, so they can't be proved that way.
  // - A `proved require` under `skips_proof` is proved and never run. Most of those start from a
  //   sound state. The `if` lets state.tests break the rules on purpose.
  fn rules(before: State, after: State, edit tx: Tx) {
    port_rules(before.network, after.network, edit tx)
    job_rules(before.book, after.book, edit tx)
    reservation_rules(before, after, edit tx)
    count_rules(before.book, after.book, edit tx)
    switch_rules(before, after, edit tx)

    // No route or job makes a sound state unsound. These have to stay here, since only a function
    // that has a `proved require` of its own passes its helpers' on to its callers.
    if not tx.skips_proof {
      (was, now) = (before.network, after.network)
      proved require if audit.is_sound(was) { audit.is_sound(now) }
      proved require if jobs_are_sound(before.book, was) { jobs_are_sound(after.book, now) }
    }
  }
}

fn port_rules(was: Network, now: Network, edit tx: Tx) {
  profiles_are_fixed = tx.keeps_rule("a profile never changes", audit.profiles_are_fixed(was, now))
  proved require profiles_are_fixed

  tx.guard_rule("ports hold just what's in service or reserved", audit.holds_since(was, now))
}

fn job_rules(was: Book, now: Book, edit tx: Tx) {
  finished_are_fixed =
    tx.keeps_rule("a finished job never changes", job_audit.finished_are_fixed(was, now))
  proved require finished_are_fixed

  jobs_go_on =
    tx.keeps_rule("a job is never lost, rewritten or put back", job_audit.jobs_go_on(was, now))
  proved require jobs_go_on

  // No job is ever queued again, so one that's cancelled never had a command.
  if not tx.skips_proof {
    proved require job_audit.only_queued_are_cancelled(was, now)
  }
}

fn reservation_rules(before: State, after: State, edit tx: Tx) {
  (was, now) = (before.network, after.network)
  pending_are_fixed =
    tx.keeps_rule("a pending change is never edited", audit.pending_are_fixed(was, now))
  proved require pending_are_fixed

  only_by_commit =
    tx.keeps_rule("a terminal only gets what was pending", audit.only_by_commit(was, now))
  proved require only_by_commit

  are_paired = job_audit.reservations_hold_since(before.book, was, after.book, now)
  tx.guard_rule("a job has a reservation just while it runs", are_paired)
}

fn count_rules(was: Book, now: Book, edit tx: Tx) {
  are_counted = tx.keeps_rule("every new job is counted", job_audit.new_jobs_are_counted(was, now))
  proved require are_counted

  counts_rise =
    tx.keeps_rule("a day's count never goes down", job_audit.counts_never_fall(was, now))
  proved require counts_rise
}

fn switch_rules(before: State, after: State, edit tx: Tx) {
  (was, now) = (before.network, after.network)
  were_offered = tx.keeps_rule(
    "a take-over begins only on a standing offer",
    switch_audit.begin_on_standing_offers(was, now, tx.now),
  )
  proved require were_offered

  offers_are_used = switch_audit.use_up_offers(was, now)
  tx.guard_rule("a switch uses up the old provider's offer to the new", offers_are_used)

  places_are_kept = switch_audit.keep_their_places(was, now)
  tx.guard_rule("a switch keeps the terminal's place", places_are_kept)

  are_told = switch_audit.are_told(before.book, was, after.book, now)
  tx.guard_rule("the old provider is told of each switch", are_told)

  if not tx.skips_proof {
    proved require if audit.is_sound(was) { offers_are_used and places_are_kept }
    proved require if audit.is_sound(was) and jobs_are_sound(before.book, was) { are_told }

    // These aren't checked at each save too, since reading its events back slows every job.
    proved require switch_audit.events_are_kept(before.book, after.book)
    proved require if audit.is_sound(was) and jobs_are_sound(before.book, was) {
      switch_audit.are_all_that_is_told(before.book, was, after.book, now)
    }
  }
}

// No change makes a sound state unsound, so with this, every state is sound.
pub proof fn new_state_is_sound() {
  claim audit.is_sound(State {}.network) and jobs_are_sound(State {}.book, State {}.network)
}
