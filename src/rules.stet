// The rules that every change to the tables has to pass. Each section lists its rules, and then
// says what each one asks, in the same order. `keeps_rule` checks a rule before every save, and
// `proved require` shows that no route or job could break it. The compiler insists on that pair of
// lines. In a helper, they'd leave a failed proof unable to say which rule it was.
//
// The checks that run call none of the code that makes the changes, so that they can't share a
// mistake with it. Two proofs do reach that code. `open_swaps_keep_their_worth` is stated in terms
// of the forecast, and so of `Terms.applied_to`, and a claim on `has_open_swap` ties it to
// lapse.stet.
part of state

// ## Swaps

fn enforce_rules_on_swaps(before: State, after: State, edit tx: Tx) {
  // This one is checked in this form, and proved as `every_change_has_a_swap`.
  tx.guard_rule(
    "strips and rents change only by an agreed swap",
    holdings_change_only_by_swap(before, after),
  )

  in_full = tx.keeps_rule(
    "an agreed swap is carried out exactly",
    agreed_swaps_are_carried_out(before, after),
  )
  proved require in_full

  is_final = tx.keeps_rule(
    "a swap is final, but for its rents while it's open",
    swaps_are_final_but_for_rents(before, after),
  )
  proved require is_final

  own_rents = tx.keeps_rule(
    "only its proposer changes a swap's rents",
    only_proposer_changes_rents(before, after, tx.user_id),
  )
  proved require own_rents

  own_consent = tx.keeps_rule(
    "only a farm's player consents for it",
    only_own_player_consents(before, after, tx.user_id),
  )
  proved require own_consent

  is_marked = tx.keeps_rule(
    "a swap whose rents have changed says so",
    changed_rents_are_marked(before, after),
  )
  proved require is_marked
}

fn holdings_change_only_by_swap(before: State, after: State) -> Bool {
  after.games.all_changes(before.games, (id, _, _) => {
    (some(was), some(now)) = (before.game(id), after.game(id)) else return true
    if now.leases == was.leases and now.rent_roll == was.rent_roll { return true }

    has_no_swap = after.swaps.all_changes(before.swaps, ((game_id, _), old_row, new_row) => {
      game_id != id or not became_agreed(old_row, new_row)
    })

    not has_no_swap
  })
}

fn became_agreed(was: Private<Swap>?, now: Private<Swap>?) -> Bool {
  (now is some(new_row) and contents(new_row).status is :agreed)
    and not (was is some(old_row) and contents(old_row).status is :agreed)
}

fn agreed_swaps_are_carried_out(before: State, after: State) -> Bool {
  after.swaps.all_changes(before.swaps, ((id, _), old_row, new_row) => {
    stored = new_row else return true
    if not became_agreed(old_row, new_row) { return true }
    (before.game(id), after.game(id)) is (some(was), some(now))
      and shows_exactly(contents(stored).terms, was, now)
  })
}

fn shows_exactly(terms: Terms, before: Game, after: Game) -> Bool {
  claim if terms.were_carried_out(before, after) { result }

  var tenants = copy before.leases.tenants, net = copy before.rent_roll.net
  for done, move in terms.moves {
    invariant tenants.size == before.leases.tenants.size
    invariant if terms.were_carried_out(before, after) {
      every strip, tenant in tenants {
        tenant
          == if any i in 0..done { terms.moves[i].strip == strip } {
            after.leases.tenants[strip]
          } else {
            before.leases.tenants[strip]
          }
      }
    }

    if tenants[move.strip] != move.from { return false }
    tenants[move.strip] = move.to
  }

  for done, rent in terms.rents {
    invariant net.size == before.rent_roll.net.size
    invariant every farm, amount in net {
      amount == before.rent_roll.net[farm] + rents.owed_to(farm, terms.rents[..done])
    }

    net[rent.payer] -= rent.amount
    net[rent.payee] += rent.amount
  }

  after.leases.valley == before.leases.valley
    and after.leases.tenants == tenants
    and after.rent_roll.net == net
}

fn swaps_are_final_but_for_rents(before: State, after: State) -> Bool {
  after.swaps.all_changes(before.swaps, ((id, _), old_row, new_row) => {
    was = contents(old_row else return true)
    now = contents(new_row else return not after.games.has(id))
    was.status is :open
      and now.proposer == was.proposer
      and now.terms.moves == was.terms.moves
      and (now.terms.rents == was.terms.rents or now.terms.has_same_parties(was.terms))
  })
}

fn only_proposer_changes_rents(before: State, after: State, user_id: Str) -> Bool {
  after.swaps.all_changes(before.swaps, ((id, _), old_row, new_row) => {
    (some(old_stored), some(new_stored)) = (old_row, new_row) else return true
    (was, now) = (contents(old_stored), contents(new_stored))
    now.terms.rents == was.terms.rents or plays(before, id, was.proposer, user_id)
  })
}

fn plays(state: State, game_id: Str, farm: FarmId, user_id: Str) -> Bool {
  state.game(game_id) is some(game) and farm < game.players.size and game.players[farm] == user_id
}

// A consent is carried over only while the terms stay the same.
fn only_own_player_consents(before: State, after: State, user_id: Str) -> Bool {
  after.swaps.all_changes(before.swaps, ((id, _), old_row, new_row) => {
    now = contents(new_row else return true)
    earlier: List<FarmId> = if old_row is some(was) and contents(was).terms == now.terms {
      contents(was).consents
    } else {
      []
    }

    now.consents.all(farm => earlier.has(farm) or plays(before, id, farm, user_id))
  })
}

// Otherwise a consent that names no rents could be taken for one to rents that came later.
fn changed_rents_are_marked(before: State, after: State) -> Bool {
  after.swaps.all_changes(before.swaps, (_, old_row, new_row) => {
    (some(old_stored), some(new_stored)) = (old_row, new_row) else return true
    (was, now) = (contents(old_stored), contents(new_stored))
    now.has_changed_rents or (not was.has_changed_rents and now.terms.rents == was.terms.rents)
  })
}

// ## Seasons

fn enforce_rules_on_seasons(before: State, after: State, edit tx: Tx) {
  same_deal = tx.keeps_rule(
    "a game starts afresh, and keeps its deal and its length",
    games_start_afresh_and_keep_their_deal(before, after),
  )
  proved require same_deal

  in_order = tx.keeps_rule(
    "seasons end one at a time, each with a report",
    seasons_end_one_at_a_time(before, after),
  )
  proved require in_order

  in_season = tx.keeps_rule(
    "a report is made only as its season ends",
    reports_come_only_as_seasons_end(before, after),
  )
  proved require in_season

  same_reports =
    tx.keeps_rule("a season's report never changes", reports_never_change(before, after))
  proved require same_reports

  by_agent = tx.keeps_rule(
    "only the agent ends a season",
    only_agent_ends_seasons(before, after, tx.user_id),
  )
  proved require by_agent
}

// Gains are measured against the starting leases.
fn games_start_afresh_and_keep_their_deal(before: State, after: State) -> Bool {
  after.games.all_changes(before.games, (_, old_row, new_row) => {
    now = contents(new_row else return true)
    was = contents(old_row else return is_at_start(now))
    now.dealt == was.dealt and now.season_count == was.season_count
  })
}

fn is_at_start(game: Game) -> Bool {
  game.season == 1 and game.leases == game.dealt and game.rent_roll.net.all(net => net == 0)
}

fn seasons_end_one_at_a_time(before: State, after: State) -> Bool {
  after.games.all_changes(before.games, (id, old_row, new_row) => {
    (some(old_stored), some(new_stored)) = (old_row, new_row) else return true
    (was, now) = (contents(old_stored), contents(new_stored))
    now.season == was.season
      or (was.season <= was.season_count
        and now.season == was.season + 1
        and after.reports.has((id, was.season)))
  })
}

fn reports_come_only_as_seasons_end(before: State, after: State) -> Bool {
  after.reports.all_changes(before.reports, ((id, number), old_row, new_row) => {
    (none, some(stored)) = (old_row, new_row) else return true
    (some(was), some(now)) = (before.game(id), after.game(id)) else return false
    contents(stored).season == number and was.season == number and now.season > number
  })
}

fn reports_never_change(before: State, after: State) -> Bool {
  after.reports.all_changes(before.reports, ((id, _), old_row, _) => {
    old_row is none or not after.games.has(id)
  })
}

fn only_agent_ends_seasons(before: State, after: State, user_id: Str) -> Bool {
  after.reports.all_changes(before.reports, ((id, _), _, _) => before.game(id)?.agent == user_id)
}

// ## People

fn enforce_rules_on_people(before: State, after: State, edit tx: Tx) {
  same_agent = tx.keeps_rule(
    "a game is its maker's to run and to delete",
    only_maker_runs_and_deletes(before, after, tx.user_id),
  )
  proved require same_agent

  own_farm = tx.keeps_rule(
    "a player takes only a vacant farm, and gives up only their own",
    players_seat_only_themselves(before, after, tx.user_id),
  )
  proved require own_farm

  one_role = tx.keeps_rule(
    "nobody plays two farms, and the agent plays none",
    nobody_has_two_roles(before, after),
  )
  proved require one_role

  none_inherited = tx.keeps_rule(
    "a player who leaves has no swap left open",
    no_open_swap_is_inherited(before, after),
  )
  proved require none_inherited

  by_insider = tx.keeps_rule(
    "only those in a game change it",
    only_insiders_change_a_game(before, after, tx.user_id),
  )
  proved require by_insider
}

fn only_maker_runs_and_deletes(before: State, after: State, user_id: Str) -> Bool {
  after.games.all_changes(before.games, (_, old_row, new_row) => match (old_row, new_row) {
    (some(old_stored), some(new_stored)) => {
      (was, now) = (contents(old_stored), contents(new_stored))
      now.agent == was.agent and (now.invitation == was.invitation or was.agent == user_id)
    }
    (some(stored), none) | (none, some(stored)) => contents(stored).agent == user_id
    (none, none) => true
  })
}

fn players_seat_only_themselves(before: State, after: State, user_id: Str) -> Bool {
  after.games.all_changes(before.games, (_, old_row, new_row) => {
    now = contents(new_row else return true)
    was = contents(old_row else return now.players.all(player => player is none))
    now.players == was.players or only_comes_or_goes(user_id, was, now)
  })
}

fn only_comes_or_goes(user_id: Str, before: Game, after: Game) -> Bool {
  (was, now) = (before.players, after.players)
  now.size == was.size and every farm in 0..now.size {
    now[farm] == was[farm]
      or (was[farm] is none and now[farm] == user_id)
      or (was[farm] == user_id and now[farm] is none)
  }
}

fn nobody_has_two_roles(before: State, after: State) -> Bool {
  after.games.all_changes(before.games, (_, old_row, new_row) => {
    now = contents(new_row else return true)
    now.has_one_farm_each() or (old_row is some(was) and not contents(was).has_one_farm_each())
  })
}

// Otherwise the farm's next player would be held to a consent that they never gave.
fn no_open_swap_is_inherited(before: State, after: State) -> Bool {
  after.games.all_changes(before.games, (id, old_row, new_row) => {
    (some(old_stored), some(new_stored)) = (old_row, new_row) else return true
    (was, now) = (contents(old_stored), contents(new_stored))
    now.keeps_players_of(was) or vacated_farms_have_no_open_swap(after, id, was, now)
  })
}

fn vacated_farms_have_no_open_swap(state: State, game_id: Str, was: Game, now: Game) -> Bool {
  every farm, player in was.players {
    player is none
      or (farm < now.players.size and now.players[farm] == player)
      or not has_open_swap(state, game_id, farm)
  }
}

fn has_open_swap(state: State, game_id: Str, farm: FarmId) -> Bool {
  claim if every key: (Text, Text) {
    key.0 != game_id or is_settled_or_spared(state.swaps.row(key), :farm_vacated(farm))
  } {
    not result
  }

  rows = state.swaps.all_with_key(it => it.status, (game_id, Status.open.name)).to_list()
  rows.any(((_, stored)) => contents(stored).terms.parties().has(farm))
}

// A newcomer may take a farm, which `players_seat_only_themselves` covers, but change nothing else.
// `only_maker_runs_and_deletes` covers deleting a game, so its thousands of swaps needn't each be
// tested here.
fn only_insiders_change_a_game(before: State, after: State, user_id: Str) -> Bool {
  after.games.all_changes(before.games, (_, old_row, new_row) => {
    (some(old_stored), some(new_stored)) = (old_row, new_row) else return true
    (was, now) = (contents(old_stored), contents(new_stored))
    is_in(was, user_id) or now == Game { ..was, players: now.players }
  })
    and after.swaps.all_changes(before.swaps, ((id, _), _, new_row) => {
      if new_row is none and not after.games.has(id) { return true }
      before.game(id) is some(game) and is_in(game, user_id)
    })
}

fn is_in(game: Game, user_id: Str) -> Bool {
  game.agent == user_id or game.players.any(player => player == user_id)
}

// ## Rules that are only proved
// `State.rules` lists these itself.

// This is `holdings_change_only_by_swap` for the prover, which can't tell when `all_changes` is
// false.
spec fn every_change_has_a_swap(before: State, after: State) -> Bool {
  opaque

  every id: Text {
    if before.games.row(id) is some(old_row) and after.games.row(id) is some(new_row) {
      (contents(new_row).leases == contents(old_row).leases
          and contents(new_row).rent_roll == contents(old_row).rent_roll)
        or agrees_a_swap(before, after, id)
    }
  }
}

spec fn agrees_a_swap(before: State, after: State, id: Text) -> Bool {
  opaque

  claim every key: (Text, Text) {
    if key.0 == id and became_agreed(before.swaps.row(key), after.swaps.row(key)) { result }
  }

  any key: (Text, Text) {
    key.0 == id and became_agreed(before.swaps.row(key), after.swaps.row(key))
  }
}

// If a swap is left open when strips change hands, it's worth as much as it was to each farm that
// has consented to it. Testing this would mean forecasting them all again.
spec fn open_swaps_keep_their_worth(before: State, after: State) -> Bool {
  opaque

  every key: (Text, Text) {
    if before.games.row(key.0) is some(was)
        and after.games.row(key.0) is some(now)
        and contents(now).leases != contents(was).leases {
      is_settled_or_keeps_its_worth(after.swaps.row(key), contents(was), contents(now))
    }
  }
}

spec fn is_settled_or_keeps_its_worth(row: Private<Swap>?, was: Game, now: Game) -> Bool {
  stored = row else return true
  swap = contents(stored)
  swap.status is not :open or forecast.keeps_its_worth(swap.terms, swap.consents, was, now)
}

// A new report charges the strips and the rents that its game had. Testing this would mean going
// over every strip again.
spec fn new_reports_are_true(before: State, after: State) -> Bool {
  every key: (Text, Int) {
    if before.reports.row(key) is none and after.reports.row(key) is some(report) {
      before.games.row(key.0) is some(game) and contents(report).is_true_to(contents(game))
    }
  }
}

// No swap is agreed once the player of a farm that it names has deleted their account.
spec fn no_deleted_party_agrees(before: State, after: State, accounts: Members) -> Bool {
  every key: (Text, Text) {
    if became_agreed(before.swaps.row(key), after.swaps.row(key)) {
      after.swaps.row(key) is some(swap)
        and before.games.row(key.0) is some(game)
        and parties_have_accounts(contents(swap).terms, contents(game).players, accounts)
    }
  }
}

spec fn parties_have_accounts(terms: Terms, players: List<Text?>, accounts: Members) -> Bool {
  opaque

  every farm, player in players {
    if terms.names(farm) and player is some(member) { accounts.get(member) is not none }
  }
}

// Nobody takes a farm once the game's agent has deleted their account.
spec fn no_deleted_agent_invites(before: State, after: State, accounts: Members) -> Bool {
  every id: Text {
    if before.games.row(id) is some(was) and after.games.row(id) is some(now) {
      accounts.get(contents(was).agent) is not none or contents(was).keeps_players_of(contents(now))
    }
  }
}
