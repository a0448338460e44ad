// The limits on each provider's jobs, which `Book.submit` enforces.
import settings

// How many it may have accepted in a day, and may have unfinished.
pub data Quota { per_day: Int = 200_000, unfinished: Int = 100_000 }

pub fn from_settings() -> Quota {
  // `settings` would take an empty value for none.
  if Env.get("MAX_JOBS_PER_DAY") == "" { fail settings.invalid("MAX_JOBS_PER_DAY", "it's empty") }
  Quota { per_day: settings.int("MAX_JOBS_PER_DAY", 1) else Quota {}.per_day }
}
