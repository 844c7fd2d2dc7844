// These tests break each rule in `State.rules` on purpose. The routes never do, so nothing else
// would notice if a rule were weakened or removed.
import ./samples { small_game }

// Returns the rule that `user_id` would break by making this edit, if any.
fn broken_rule(before: State, user_id: Str, make_edit: fn(edit State)) -> Text? {
  var after = copy before, tx = saved_state.fake_tx(user_id, Moment.epoch())
  make_edit(edit after)
  saved_state.run_rules(before, after, edit tx)
  tx.broken_rule.map(failure => "{failure.text()}")
}

fn add_games(edit state: State, count: Int) {
  for i in 0..count { state.games.put("{i}", Private("{i}", small_game())) }
}

test "an agent runs at most 100 games" {
  expect broken_rule(State {}, "agent", state => add_games(edit state, 100)) is none
  expect broken_rule(State {}, "agent", state => add_games(edit state, 101))
    == "You run too many games. Delete one first."
}
