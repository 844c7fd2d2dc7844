// These tests break each rule that's checked in rules.stet on purpose, in its order. The routes
// never do, so nothing else would notice if a rule were weakened or removed. The tests of this
// module's parts share the first four helpers.
import ./samples { give, pay, small_game }

// Returns the rule that `user_id` would break by making this edit, if any.
fn broken_rule<E>(before: State, user_id: Str, make_edit: fn(edit State) fails E) -> Text? {
  var after = copy before, tx = saved_state.fake_tx(user_id, Moment.epoch())
  make_edit(edit after)
  saved_state.run_rules(before, after, edit tx)
  tx.broken_rule.map(failure => "{failure.text()}")
}

fn vacant_game() -> Game { Game { ..small_game(), players: [none, none, none] } }

fn offer() -> Swap {
  Swap.propose(0, Terms { moves: [give(3, 0, 2), give(2, 2, 0)] }, small_game())
}

// Ann, who plays farm 0, has offered a swap to Cy.
fn with_offer() -> State {
  var state = State {}
  state.add_game("g", small_game())
  state.add_swap("g", "s", offer())
  state
}

// ## Swaps

fn accept(edit state: State) {
  var game = small_game(), swap = offer()
  swap.consent(2, edit game)
  state.save_swap("g", "s", swap)
  state.save_game("g", game)
}

fn move_one_strip(edit state: State) {
  state.save_game("g", Terms { moves: [give(3, 0, 2)] }.applied_to(small_game()))
}

test "strips and rents change only by an agreed swap" {
  rule = "strips and rents change only by an agreed swap"
  expect broken_rule(with_offer(), "cy", move_one_strip) == rule

  var game = small_game()
  game.rent_roll = game.rent_roll.after([pay(0, 2, 1)])
  expect broken_rule(with_offer(), "cy", state => state.save_game("g", game)) == rule
}

test "half a swap can't be saved" {
  expect broken_rule(with_offer(), "cy", state => {
    accept(edit state)
    move_one_strip(edit state)
  }) == "an agreed swap is carried out exactly"
}

// Ann's offer, with a rent that one farm pays her.
fn with_rent_from(payer: FarmId) -> Terms { Terms { ..offer().terms, rents: [pay(payer, 0, 5)] } }

fn changed_offer() -> Swap {
  var swap = offer()
  swap.change_rents(0, with_rent_from(2).rents, small_game())
  swap
}

// The rule that `user_id` would break by saving one swap over another.
fn after_replacing(user_id: Str, was: Swap, now: Swap) -> Text? {
  var before = with_offer()
  before.save_swap("g", "s", was)
  broken_rule(before, user_id, state => state.save_swap("g", "s", now))
}

test "a swap is final, but for its rents while it's open" {
  rule = "a swap is final, but for its rents while it's open"
  for (user_id, proposer, terms) in [
    ("ann", 0, Terms { moves: [give(3, 0, 2)] }),
    ("cy", 0, Terms { moves: [give(3, 0, 2)] }),
    ("ann", 0, with_rent_from(1)),
    ("cy", 2, offer().terms),
  ] {
    expect after_replacing(user_id, offer(), Swap.propose(proposer, terms, small_game())) == rule
  }

  var declined = offer(), lapsed = offer()
  declined.decline(2)
  lapsed.lapse()
  for ended in [declined, lapsed] {
    expect after_replacing("ann", ended, changed_offer()) == rule
  }

  var agreed = with_offer()
  accept(edit agreed)
  expect broken_rule(agreed, "ann", state => state.save_swap("g", "s", offer())) == rule
  expect broken_rule(agreed, "ann", state => state.save_swap("g", "s", changed_offer())) == rule
  expect broken_rule(agreed, "ann", state => state.swaps.remove(("g", "s"))) == rule
  expect broken_rule(agreed, "agent", state => state.remove_game("g")) is none
}

test "only its proposer changes a swap's rents" {
  expect after_replacing("ann", offer(), changed_offer()) is none
  expect after_replacing(each("bo", "cy", "agent", ""), offer(), changed_offer())
    == "only its proposer changes a swap's rents"
}

test "only a farm's player consents for it" {
  rule = "only a farm's player consents for it"
  expect broken_rule(with_offer(), "cy", accept) is none
  expect broken_rule(with_offer(), each("ann", "agent", ""), accept) == rule
  expect broken_rule(with_offer(), "cy", state => state.add_swap("g", "forged", offer())) == rule
}

test "a consent isn't carried over to other rents" {
  var game = small_game(), was = Swap.propose(0, with_rent_from(1), small_game())
  was.consent(1, edit game)

  // Ann would keep Bo's consent to a higher rent.
  var now = copy was
  now.change_rents(0, [pay(1, 0, 500)], game)
  expect after_replacing("ann", was, now) is none
  now.consent(1, edit game, seen: now.terms.rents)
  expect after_replacing("ann", was, now) == "only a farm's player consents for it"
}

test "a swap whose rents have changed says so" {
  rule = "a swap whose rents have changed says so"
  unmarked = Swap.propose(0, with_rent_from(2), small_game())
  expect after_replacing("ann", each(offer(), changed_offer()), unmarked) == rule
}

// ## Seasons

test "a game starts afresh, and keeps its deal and its length" {
  rule = "a game starts afresh, and keeps its deal and its length"
  other_leases = small_game().leases.after([give(3, 0, 2)])
  other_rents = small_game().rent_roll.after([pay(0, 2, 1)])
  for game in [
    Game { ..vacant_game(), season: 2 },
    Game { ..vacant_game(), leases: other_leases },
    Game { ..vacant_game(), rent_roll: other_rents },
  ] {
    expect broken_rule(State {}, "agent", state => state.add_game("g", game)) == rule
  }

  for game in [
    Game { ..small_game(), dealt: other_leases },
    Game { ..small_game(), season_count: 3 },
  ] {
    expect broken_rule(with_offer(), "agent", state => state.save_game("g", game)) == rule
  }
}

fn first_report(weather: Weather) -> Private<Report> {
  var game = small_game()
  Private("g", season.close(edit game, 1, weather))
}

// The rule that the agent would break by moving a game of two seasons from one to another, and
// adding reports under these numbers.
fn after_moving_on(from: Int, to: Int, reported: [Int]) -> Text? {
  var before = State {}
  before.add_game("g", Game { ..small_game(), season: from })
  broken_rule(before, "agent", state => {
    state.save_game("g", Game { ..small_game(), season: to })
    for number in reported {
      state.add_report("g", Report { ..contents(first_report(:fair)), season: number })
    }
  })
}

test "seasons end one at a time, each with a report" {
  rule = "seasons end one at a time, each with a report"
  expect after_moving_on(1, 2, [1]) is none
  expect after_moving_on(2, 3, [2]) is none
  expect after_moving_on(1, 2, []) == rule
  expect after_moving_on(1, 3, [1]) == rule
  expect after_moving_on(2, 1, []) == rule
  expect after_moving_on(3, 4, [3]) == rule
}

test "a report is made only as its season ends" {
  rule = "a report is made only as its season ends"
  expect after_moving_on(1, 1, [1]) == rule
  expect after_moving_on(1, 2, [1, 2]) == rule
  expect after_moving_on(2, 3, [1, 2]) == rule
  expect broken_rule(State {}, "agent", state => state.reports.put(("g", 1), first_report(:dry)))
    == rule

  mislabeled = Private("g", Report { ..contents(first_report(:dry)), season: 2 })
  expect broken_rule(with_offer(), "agent", state => {
    state.save_game("g", Game { ..small_game(), season: 2 })
    state.reports.put(("g", 1), mislabeled)
  }) == rule
}

test "a season's report never changes, but goes when its game does" {
  rule = "a season's report never changes"
  var played = with_offer()
  played.reports.put(("g", 1), first_report(:dry))
  expect broken_rule(played, "agent", state => state.reports.put(("g", 1), first_report(:wet)))
    == rule
  expect broken_rule(played, "agent", state => state.reports.remove(("g", 1))) == rule
  expect broken_rule(played, "agent", state => state.remove_game("g")) is none

  played.remove_game("g")
  expect played.reports.size() == 0
}

test "only the agent ends a season" {
  expect broken_rule(with_offer(), "ann", state => {
    var game = small_game()
    state.add_report("g", season.close(edit game, 1, :fair))
    state.save_game("g", game)
  }) == "only the agent ends a season"
}

// ## People

test "a game is its maker's to run and to delete" {
  rule = "a game is its maker's to run and to delete"
  usurped = Game { ..small_game(), agent: "di" }
  expect broken_rule(State {}, "di", state => state.add_game("g", vacant_game())) == rule
  expect broken_rule(with_offer(), "agent", state => state.save_game("g", usurped)) == rule
  expect broken_rule(with_offer(), each("ann", "di", ""), state => state.remove_game("g")) == rule

  open_to_all = Game { ..small_game(), invitation: "" }
  expect broken_rule(with_offer(), "ann", state => state.save_game("g", open_to_all)) == rule
}

// The rule that `user_id` would break by seating these players, while Bo's farm is vacant.
fn after_seating(user_id: Str, players: List<Text?>) -> Text? {
  var before = State {}
  before.add_game("g", Game { ..small_game(), players: ["ann", none, "cy"] })
  broken_rule(before, user_id, state => state.save_game("g", Game { ..small_game(), players }))
}

test "a player takes only a vacant farm, and gives up only their own" {
  rule = "a player takes only a vacant farm, and gives up only their own"
  expect after_seating("di", ["ann", "di", "cy"]) is none
  expect after_seating("cy", ["ann", none, none]) is none

  user_id = each("ann", "agent", "di", "")
  expect after_seating(user_id, ["ann", none, "di"]) == rule
  expect after_seating(user_id, ["ann", none, none]) == rule
  expect after_seating(user_id, ["ann", "bo", "cy"]) == rule
  expect after_seating("cy", ["ann", none, "di"]) == rule
  expect broken_rule(State {}, "agent", state => state.add_game("g", small_game())) == rule
}

test "nobody plays two farms, and the agent plays none" {
  user_id = each("ann", "cy", "agent")
  expect after_seating(user_id, ["ann", user_id, "cy"])
    == "nobody plays two farms, and the agent plays none"
}

test "a player who leaves has no swap left open" {
  (user_id, farm, is_party) = each(("ann", 0, true), ("bo", 1, false), ("cy", 2, true))
  var game = small_game()
  game.players[farm] = none
  broken = broken_rule(with_offer(), user_id, state => state.save_game("g", game))
  expect broken == if is_party { "a player who leaves has no swap left open" } else { none }
  expect broken_rule(with_offer(), user_id, state => _ = state.clear_account_from_a_game(user_id))
    is none
}

fn decline(edit state: State) {
  var swap = offer()
  swap.decline(0)
  state.save_swap("g", "s", swap)
}

test "only those in a game change it" {
  (rule, outsider) = ("only those in a game change it", each("di", ""))
  expect broken_rule(with_offer(), "ann", decline) is none
  expect broken_rule(with_offer(), outsider, decline) == rule

  renamed = Game { ..small_game(), name: "Mine" }
  expect broken_rule(with_offer(), outsider, state => state.save_game("g", renamed)) == rule
}
