// These tests break each rule in `State.rules` on purpose. The routes never do, so nothing else
// would notice if a rule were weakened or removed.
import ./network { Profile }
import ./ports { Mbps }

fn broken_rule(before: State, after: State) -> Text? {
  var tx = saved_state.fake_tx("", Moment.epoch())
  saved_state.run_rules(before, after, edit tx)
  (tx.broken_rule?.text()).map(line => copy Str(line))
}

fn with_profile(mbps: Mbps) -> State {
  var state = State {}
  expect state.network.define_profile("home", Profile { mbps })
  state
}

test "a profile never changes" {
  expect broken_rule(State {}, with_profile(100)) is none
  expect broken_rule(with_profile(100), with_profile(200)) == "a profile never changes"
  expect broken_rule(with_profile(100), State {}) == "a profile never changes"
}
