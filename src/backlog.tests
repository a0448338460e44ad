// For upgrades.tests. Leaves every job with a legacy run, as the release before the backlog did.
pub fn dissolve(edit backlog: Backlog, edit tx: Tx) {
  while backlog.untried.all().limit(1).keys().pop() is some(key) {
    backlog.untried.remove(key)
    backlog.give_runs(edit tx, key.0, room: 1_000_000)
  }
}
