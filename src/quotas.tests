import system { FakeEnv }

test "the daily limit is 200,000 if it isn't set, and can't be empty" with Env = FakeEnv {} {
  expect from_settings().per_day == 200_000
  Env.vars["MAX_JOBS_PER_DAY"] = ""
  expect from_settings() fails settings.Invalid { .. }
}
