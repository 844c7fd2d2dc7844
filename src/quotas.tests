fn add_games(edit state: State, count: Int) {
  for i in 0..count { state.add_game("{i}", vacant_game()) }
}

test "an agent runs at most 100 games" {
  expect broken_rule(State {}, "agent", state => add_games(edit state, 100)) is none
  expect broken_rule(State {}, "agent", state => add_games(edit state, 101))
    == "You run too many games. Delete one first."
}

// The rule that Ann would break by adding this many copies of a swap to her one offer.
fn after_adding(count: Int, swap: Swap) -> Text? {
  broken_rule(with_offer(), "ann", state => for i in 0..count { state.add_swap("g", "{i}", swap) })
}

test "a farm has at most 20 open proposals, and 500 in all" {
  var swap = offer()
  expect after_adding(19, swap) is none
  expect after_adding(20, swap) == "You have too many open proposals. Decline one first."

  swap.decline(0)
  expect after_adding(499, swap) is none
  expect after_adding(500, swap) == "You have proposed too many swaps in this game."
}
