import random
import ./game { Setup }
import ./samples { dealt_game, give, long_dale, pay }

fn State.swap(self, id: Str) -> Swap { contents(@swaps.get(("g", id)) else panic("no such swap")) }

fn State.played(self) -> Game { @game("g") else panic("no such game") }

fn State.consent(edit self, id: Str, farm: FarmId) -> Swap {
  @add_consent(
    ("g", id),
    @swap(id),
    farm,
    none,
    @played(),
    saved_state.fake_tx("", Moment.epoch()).members,
  )
}

// An older build left such swaps open, so saved games may have them.
test "a swap that already lacks a way in lapses at the next, even if that gives it one" {
  column: List<Size> = [0, 4, 6]
  game = Terms { moves: column.map(strip => give(strip, 0, 2)) }.applied_to(vacant_game())
  next = Terms { moves: each([give(3, 0, 2)], column.map(strip => give(strip, 2, 0))) }
  var state = State {}
  state.add_game("g", game)
  state.add_swap("g", "stuck", Swap.propose(0, Terms { moves: [give(5, 1, 0)] }, vacant_game()))
  state.add_swap("g", "next", Swap.propose(0, next, game))
  expect state.consent("next", 2).status is :agreed
  expect state.swap("stuck").status is :lapsed
}

test "when an account is deleted, a player's open swaps lapse, and an agent's go with the game" {
  (member, status) = each(("bo", some(Status.open)), ("ann", some(Status.lapsed)), ("agent", none))
  var state = with_offer()
  expect state.clear_account_from_a_game(member)
  expect not state.clear_account_from_a_game(member)
  expect state.swaps.get(("g", "s")).map(stored => contents(stored).status) == status
}

// ## A model that forecasts every open swap again

// What each farm that has consented would gain, or none if the swap isn't possible.
fn model_worth(swap: Swap, game: Game) -> List<Int>? {
  changes = forecast.effects(swap.terms, game) catch _ { return none }
  changes.filter(change => swap.consents.has(change.farm)).map(change => change.margin)
}

fn model_lapses(swap: Swap, agreed: Terms, before: Game, after: Game) -> Bool {
  was = model_worth(swap, before) else return true
  now = model_worth(swap, after) else return true
  swap.terms.moves.any(move => agreed.moves.any(other => other.strip == move.strip))
    or any i in 0..now.size { now[i] < was[i] }
}

// Up to three strips from one part of the valley, so that swaps often affect each other.
fn drawn_terms(game: Game, edit rng: random.Rng) -> Terms {
  moves = List.filled_by(1 + rng.below(3), _ => {
    strip = rng.below(25)
    give(strip, game.leases.tenants[strip], rng.below(4))
  })

  Terms { moves, rents: List.filled_by(rng.below(2), _ => pay(rng.below(4), rng.below(4), 50)) }
}

test "an agreed swap makes just those lapse that it spoils" (seed: Int) {
  var state = State {}, rng = random.new(seed), open = List<Text>()
  state.add_game("g", dealt_game(Setup { ..long_dale, seed }, players: 0))
  for step in 0..100 {
    before = state.played()
    if open.is_empty() or rng.below(4) > 0 {
      terms = drawn_terms(before, edit rng)
      state.add_swap("g", "{step}", Swap.propose(terms.moves[0].from, terms, before) catch _ {
        continue
      })

      open.push("{step}")
      continue
    }

    id = open.remove(rng.below(open.size))
    (others, parties) = (open.map(other => state.swap(other)), state.swap(id).terms.parties())
    answered = state.consent(id, parties[rng.below(parties.size)])
    for i, other in open {
      var expected = copy others[i]
      if answered.status is :agreed
          and model_lapses(expected, answered.terms, before, state.played()) {
        expected.lapse()
      }

      expect state.swap(other) == expected
    }

    open.push(id)
    open.retain(other => state.swap(other).status is :open)
  }
}
