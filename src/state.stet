// The stored data, and the rules that every change to it has to pass.
import server/saved_state { Tx }
import server/store
import ./audit
import ./book { Book }
import ./job_audit { jobs_are_sound }
import ./network { Network }
import ./switch_audit

pub data ProviderRow { added_at: Moment }

// One of a provider's staff.
pub data Employee { provider: Text, name: Text }
pub data EmployeeIndexes { provider: store.Index<Text> }

pub EmployeeIndexes is store.Indexes<Text, Employee> {
  fn add_keys(edit self, _id: Text, employee: Employee) { @provider.add(employee.provider) }
}

pub type State {
  pub providers: store.Table<Text, ProviderRow> = store.Table(),
  // Keyed by the member's id.
  pub staff: store.Table<Text, Employee, store.InMemory, EmployeeIndexes> = store.Table(),
  pub network: Network = Network(),
  pub book: Book = Book(),
}

pub State is store.Tables

pub const database = saved_state.Database<State>.new()

pub State is saved_state.Stored {
  keeps_members = true
  keeps_jobs = true

  fn rules(before: State, after: State, edit tx: Tx) {
    (was, now) = (before.network, after.network)
    profiles_are_fixed = now.profiles.all_old_rows(was.profiles, _ => false)
    kept_profiles_are_fixed = tx.keeps_rule("a profile never changes", profiles_are_fixed)
    proved require kept_profiles_are_fixed

    tx.guard_rule("ports hold just what's in service or reserved", audit.holds_since(was, now))

    jobs = after.book.jobs
    finished_are_fixed = jobs.all_old_rows(before.book.jobs, job => not job.status.is_final())
    kept_finished_are_fixed = tx.keeps_rule("a finished job never changes", finished_are_fixed)
    proved require kept_finished_are_fixed

    jobs_go_on = jobs.all_changes(before.book.jobs, (_, old_job, new_job) => {
      earlier = old_job else return true
      new_job is some(job)
        and job.order == earlier.order
        and (earlier.status is :queued or job.status is not :queued)
    })

    kept_jobs_go_on = tx.keeps_rule("a job is never lost, rewritten or put back", jobs_go_on)
    proved require kept_jobs_go_on

    // So the change that a job commits is the one that each of its tries sent.
    pending_are_fixed = now.pending.all_changes(was.pending, (_, old_change, new_change) => {
      old_change is none or new_change is none
    })

    kept_pending_are_fixed = tx.keeps_rule("a pending change is never edited", pending_are_fixed)
    proved require kept_pending_are_fixed

    only_by_commit = now.terminals.all_changes(was.terminals, (serial, _, terminal) => {
      was.pending.get(serial) is some(change)
        and not now.pending.has(serial)
        and terminal?.service == change.to
        and (terminal is not some(owned) or owned.provider == change.provider)
    })

    kept_only_by_commit = tx.keeps_rule("a terminal only gets what was pending", only_by_commit)
    proved require kept_only_by_commit

    are_paired = job_audit.reservations_hold_since(before.book, was, after.book, now)
    tx.guard_rule("a job has a reservation just while it runs", are_paired)

    are_counted = jobs.all_changes(before.book.jobs, ((provider, _), old_job, new_job) => {
      job = new_job else return true
      old_job is not none
        or after.book.daily_counts.on(provider, job.submitted_at)
          > before.book.daily_counts.on(provider, job.submitted_at)
    })

    kept_are_counted = tx.keeps_rule("every new job is counted", are_counted)
    proved require kept_are_counted

    counts = after.book.daily_counts.by_day
    counts_rise = counts.all_changes(before.book.daily_counts.by_day, (_, old_count, new_count) => {
      (new_count else 0) >= (old_count else 0)
    })

    kept_counts_rise = tx.keeps_rule("a day's count never goes down", counts_rise)
    proved require kept_counts_rise

    were_offered = switch_audit.begin_on_standing_offers(was, now, tx.now)
    kept_were_offered = tx.keeps_rule("a take-over begins only on a standing offer", were_offered)
    proved require kept_were_offered

    offers_are_used = switch_audit.use_up_offers(was, now)
    tx.guard_rule("a switch uses up the old provider's offer to the new", offers_are_used)

    places_are_kept = switch_audit.keep_their_places(was, now)
    tx.guard_rule("a switch keeps the terminal's place", places_are_kept)

    are_told = switch_audit.are_told(before.book, was, after.book, now)
    tx.guard_rule("the old provider is told of each switch", are_told)

    // No route or job makes a sound state unsound, or breaks a rule about switches in one.
    if not tx.skips_proof {
      proved require if audit.is_sound(was) { audit.is_sound(now) }
      proved require if jobs_are_sound(before.book, was) { jobs_are_sound(after.book, now) }
      proved require if audit.is_sound(was) { offers_are_used and places_are_kept }
      proved require if audit.is_sound(was) and jobs_are_sound(before.book, was) { are_told }

      // No job is ever put back in the queue, so one that's cancelled never had a command.
      proved require job_audit.only_queued_are_cancelled(before.book, after.book)

      // These aren't checked at each save too, since reading its events back slows every job.
      proved require switch_audit.events_are_kept(before.book, after.book)
      proved require if audit.is_sound(was) and jobs_are_sound(before.book, was) {
        switch_audit.are_all_that_is_told(before.book, was, after.book, now)
      }
    }
  }
}

pub proof fn new_state_is_sound() {
  claim audit.is_sound(State {}.network) and jobs_are_sound(State {}.book, State {}.network)
}
