// Proofs that swaps with no farm in common don't affect each other. Such a round is still one if
// it's shuffled, so they cover every order in which suggestions could be agreed.
import ./forecast { effects, keeps_its_worth, outlook }
import ./game { Game }
import ./swap { Terms }
import ./valley { FarmId, StripId, Valley }
import ./ways { Way, is_way_in, strands_nothing }

// Each swap is possible in this game, and no farm is in two. `suggest` claims that of its rounds.
pub spec fn is_round(round: [Terms], game: Game) -> Bool {
  (every terms in round { terms.are_possible(game) }) and every i in 0..round.size {
    every j in 0..i { round[i].is_apart_from(round[j]) }
  }
}

// `games` has the game at the start, and after each of the round's swaps that's been agreed so far.
pub spec fn is_under_way(round: [Terms], games: [Game]) -> Bool {
  1 <= games.size <= round.size + 1
    and is_round(round, games[0])
    and every i in 1..games.size { leads_to(round[i - 1], games[i - 1], games[i]) }
}

// This is what `Swap.consent` claims of the last consent.
pub spec fn leads_to(terms: Terms, before: Game, after: Game) -> Bool {
  terms.were_carried_out(before, after) and before.differs_only_in_holdings(after)
}

// A swap that's still to come is possible, and none that's been agreed has made it lapse.
pub proof fn rest_can_be_agreed(round: [Terms], games: [Game], later: Size) {
  require is_under_way(round, games), games.size - 1 <= later < round.size
  claim round[later].are_possible(games[games.size - 1])
  claim every i in 1..games.size {
    keeps_its_worth(round[later], round[later].parties(), games[i - 1], games[i])
  }

  last = games.size - 1
  if last > 0 {
    rest_can_be_agreed(round, games[..last], later)
    rest_can_be_agreed(round, games[..last], last - 1)
    stays_possible(round[last - 1], round[later], games[last - 1], games[last])
    stays_worth_as_much(round[last - 1], round[later], games[last - 1], games[last])
  }
}

// Once a swap has been agreed, each of its farms has gained what was forecast at the start.
pub proof fn gains_are_as_shown(round: [Terms], games: [Game], agreed: Size) {
  require is_under_way(round, games), agreed < games.size - 1
  claim if effects(round[agreed], games[0]) returns shown
      and outlook(games[0]) returns was
      and outlook(games[games.size - 1]) returns now {
    every effect in shown {
      now[effect.farm].margin == was[effect.farm].margin + effect.margin
    }
  }

  if round[agreed].applied_to(games[0]) returns alone {
    prove every farm: FarmId {
      if round[agreed].names(farm) {
        fares_alike(games[games.size - 1], alone, farm)
          and identical(games[games.size - 1].leases.held_by(farm), alone.leases.held_by(farm))
      }
    } by {
      fares_as_if_alone(round, games, agreed, alone, farm)
      holds_same_strips(games[games.size - 1], alone, farm)
    }
  }
}

// ## One farm's holdings

// The farm has the same strips and the same rent in both games.
spec fn fares_alike(a: Game, b: Game, farm: FarmId) -> Bool {
  a.leases.valley == b.leases.valley
    and hold_alike(a.leases.tenants, b.leases.tenants, farm)
    and a.rent_roll.net.get(farm) == b.rent_roll.net.get(farm)
}

spec fn hold_alike(a: [FarmId], b: [FarmId], farm: FarmId) -> Bool {
  a.size == b.size and every strip in 0..a.size { (a[strip] == farm) == (b[strip] == farm) }
}

proof fn holds_same_strips(a: Game, b: Game, farm: FarmId) {
  require fares_alike(a, b, farm)
  claim identical(a.leases.held_by(farm), b.leases.held_by(farm))
}

// `alone` is the game as it would be if just this one of the round's swaps had been agreed.
proof fn fares_as_if_alone(round: [Terms], games: [Game], agreed: Size, alone: Game, farm: FarmId) {
  require is_under_way(round, games), agreed < games.size - 1
  require round[agreed].were_carried_out(games[0], alone), round[agreed].names(farm)
  claim fares_alike(games[games.size - 1], alone, farm)

  is_left_alone(round, games, farm, 0, agreed)
  changes_alike(round[agreed], games[0], alone, games[agreed], games[agreed + 1], farm)
  is_left_alone(round, games, farm, agreed + 1, games.size - 1)
}

proof fn is_left_alone(round: [Terms], games: [Game], farm: FarmId, from: Size, to: Size) {
  require is_under_way(round, games), from <= to < games.size
  require every i in from..to { not round[i].names(farm) }
  claim fares_alike(games[from], games[to], farm)

  if from < to {
    is_left_alone(round, games, farm, from, to - 1)
    skips_bystander(round[to - 1], games[to - 1], games[to], farm)
  }
}

proof fn skips_bystander(terms: Terms, before: Game, after: Game, farm: FarmId) {
  require terms.were_carried_out(before, after), not terms.names(farm)
  claim fares_alike(before, after, farm)
}

proof fn changes_alike(terms: Terms, a: Game, a_after: Game, b: Game, b_after: Game, farm: FarmId) {
  require terms.were_carried_out(a, a_after), terms.were_carried_out(b, b_after)
  require fares_alike(a, b, farm)
  claim fares_alike(a_after, b_after, farm)
}

proof fn stays_worth_as_much(first: Terms, second: Terms, before: Game, after: Game) {
  require first.were_carried_out(before, after), second.is_apart_from(first)
  require second.are_possible(before), second.are_possible(after)
  claim keeps_its_worth(second, second.parties(), before, after)

  unfold keeps_its_worth(second, second.parties(), before, after)
  if second.applied_to(before) returns alone and second.applied_to(after) returns both {
    prove every farm: FarmId {
      if second.names(farm) {
        fares_alike(before, after, farm)
          and fares_alike(alone, both, farm)
          and identical(before.leases.held_by(farm), after.leases.held_by(farm))
          and identical(alone.leases.held_by(farm), both.leases.held_by(farm))
      }
    } by {
      skips_bystander(first, before, after, farm)
      changes_alike(second, before, alone, after, both, farm)
      holds_same_strips(before, after, farm)
      holds_same_strips(alone, both, farm)
    }
  }
}

// ## Ways in

proof fn stays_possible(first: Terms, second: Terms, before: Game, after: Game) {
  require leads_to(first, before, after), first.are_possible(before)
  require second.are_possible(before), second.is_apart_from(first)
  claim second.are_possible(after)

  unfold first.were_carried_out(before, after)
  unfold first.are_possible(before)
  unfold second.are_possible(before)
  unfold second.are_possible(after)
  valley = before.leases.valley
  alone = before.leases.tenants_after(second.moves)
  both = after.leases.tenants_after(second.moves)
  prove every move in second.moves { after.leases.tenants.get(move.strip) == move.from }
  prove every strip in 0..both.size {
    any way: Way { is_way_in(valley, both, way, strip) }
  } by {
    if second.names(both[strip]) {
      prove hold_alike(alone, both, both[strip])
      keeps_way_in(valley, alone, both, strip)
    } else {
      prove hold_alike(after.leases.tenants, both, both[strip])
      prove is_way_in(valley, both, after.leases.ways[strip], strip)
    }
  }
}

// A way in crosses only its tenant's land, so it doesn't matter who holds the rest.
proof fn keeps_way_in(valley: Valley, a: [FarmId], b: [FarmId], strip: StripId) {
  require strands_nothing(valley, a), strip < b.size, hold_alike(a, b, b[strip])
  claim any way: Way { is_way_in(valley, b, way, strip) }
}
