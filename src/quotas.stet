// The limits on each provider's jobs, which `Book.submit` enforces, and the counts for the daily
// one.
import settings
import server/store

// How many it may have accepted in a day, and may have unfinished.
pub data Quota { per_day: Int = 200_000, unfinished: Int = 100_000 }

pub fn from_settings() -> Quota {
  // `settings` would take an empty value for none.
  if Env.get("MAX_JOBS_PER_DAY") == "" { fail settings.invalid("MAX_JOBS_PER_DAY", "it's empty") }
  Quota { per_day: settings.int("MAX_JOBS_PER_DAY", 1) else Quota {}.per_day }
}

// Returns the midnight, in UTC, at which that day began.
pub fn day_of(at: Moment) -> Moment { at.round_down(24h) }

pub type DailyCounts {
  // How many jobs were accepted, by provider and `day_of`. Past days are kept, since the clock may
  // be set back into one.
  pub readonly by_day: store.Table<(Text, Moment), Int> = store.Table(),
}

pub DailyCounts is store.Tables {
  may edit
  by_day as "daily_counts"
}

pub fn DailyCounts.new() -> DailyCounts { DailyCounts {} }

// Returns how many of the provider's jobs were accepted on the day that has this moment.
pub fn DailyCounts.on(self, provider: Str, at: Moment) -> Int {
  @by_day.get((provider, day_of(at))) else 0
}

pub fn DailyCounts.add_one(edit self, provider: Str, now: Moment) {
  @by_day.put((provider, day_of(now)), @on(provider, now) + 1)
}
