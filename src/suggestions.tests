import random
import ./game { Setup }
import ./leases { Stranded }
import ./rents { Rent }
import ./samples { dealt_game, give, long_dale, pay }
import ./valley { Valley }

// As in "4: 1>2, 16: 2>1; 2 pays 1 115".
fn Suggestion.in_brief(self) -> Text {
  moves = @terms.moves.map(move => "{move.strip}: {move.from}>{move.to}")
  owed = @terms.rents.map(rent => "{rent.payer} pays {rent.payee} {rent.amount}")
  "{moves.join(", ")}; {owed.join(", ")}"
}

fn Suggestion.rises(self) -> List<Int> { @changes.map(change => change.margin) }

test "the ten best swaps are suggested, with rents that share out the saving" {
  found = suggest(dealt_game(long_dale, players: 4), Wanted {})
  expect found.size == 10
  expect found[0].in_brief() == "4: 1>2, 16: 2>1; 2 pays 1 115" and found[0].rises() == [323, 323]
  expect found[5].in_brief() == "4: 1>2, 16: 2>0, 49: 0>1; 0 pays 1 113, 2 pays 1 181"
  expect found[5].rises() == [258, 257, 257]
}

test "swaps with equal shares are listed by their moves" {
  tied = suggest(dealt_game(long_dale, players: 4), Wanted { limit: 16 })[12..]
  expect tied.map(found => found.rises().min() else 0) == [243, 243, 240, 240]
  expect tied.map(found => found.terms.moves.map(move => move.strip))
    == [[4, 24, 52, 53], [4, 52, 53, 57], [4, 19, 52, 53], [4, 49, 52, 53]]
}

test "only farms with players are in a suggestion" {
  expect suggest(dealt_game(long_dale, players: 0), Wanted {}).is_empty()

  found = suggest(dealt_game(long_dale, players: 2), Wanted { limit: 200 })
  expect found.size == 35
  expect found[0].in_brief() == "31: 1>0, 57: 0>1; 1 pays 0 26" and found[0].rises() == [139, 138]
}

test "agreeing the best swap again and again gathers each farm's land" {
  var game = dealt_game(long_dale, players: 4), agreed = 0
  expect forecast.outlook(game).map(account => account.fields.size) == [10, 7, 12, 12]
  while suggest(game, Wanted { limit: 1 }) is [best] {
    game = best.terms.applied_to(game)
    agreed += 1
  }

  expect agreed == 15
  expect forecast.outlook(game).map(account => account.fields.size) == [2, 2, 3, 3]
  expect forecast.outlook(game).map(account => account.margin) == [6216, 6248, 5511, 5331]
}

fn area_of(game: Game, farm: Size) -> Int {
  forecast.outlook(game)[farm].fields.sum(worked => worked.field.area)
}

test "a farm that's already too small isn't made smaller" {
  gift = Terms { moves: [give(13, 0, 1), give(15, 0, 1), give(49, 0, 1), give(57, 0, 1)] }
  game = gift.applied_to(dealt_game(long_dale, players: 2))
  found = suggest(game, Wanted {})
  expect found.size == 4
  expect found.all(one => area_of(one.terms.applied_to(game), 0) >= area_of(game, 0))
  expect found[0].in_brief() == "7: 0>1, 31: 1>0; 1 pays 0 67" and found[0].rises() == [96, 95]
}

// ## Options

fn briefs(game: Game, wanted: Wanted) -> List<Text> {
  suggest(game, wanted).map(found => found.in_brief())
}

test "a farm can ask for its own swaps" {
  expect briefs(dealt_game(long_dale, players: 4), Wanted { farm: 3, limit: 1 })
    == ["4: 1>2, 24: 3>1, 58: 2>3; 2 pays 1 323, 2 pays 3 222"]
  expect briefs(dealt_game(long_dale, players: 2), Wanted { farm: 2, limit: 200 }).is_empty()
}

test "a strip that's kept isn't moved, even as part of a parcel" {
  expect briefs(dealt_game(long_dale, players: 2), Wanted { keep: [49], limit: 200 }).size == 28
  expect briefs(dealt_game(long_dale, players: 4), Wanted { keep: [29], together: true })[1]
    == "2: 3>0, 49: 0>3; 0 pays 3 101"
}

test "swaps that are wanted together have no farm in common" {
  expect briefs(dealt_game(long_dale, players: 4), Wanted { together: true })
    == ["4: 1>2, 16: 2>1; 2 pays 1 115", "28: 3>0, 29: 3>0, 49: 0>3; 3 pays 0 170"]
}

test "options have to name farms and strips that exist, in a game that isn't over" {
  game = dealt_game(long_dale, players: 4)
  expect suggest(game, Wanted { farm: 4 }) fails :no_such_farm(4)
  expect suggest(game, Wanted { keep: [3, 60] }) fails :no_such_strip(60)
  expect suggest(game, Wanted { farm: 3, keep: [59] }) succeeds
  expect suggest(Game { ..game, season: 2 }, Wanted {}) fails :game_over
}

// ## A model that puts every swap to the forecast

// The strips that the game says would be stranded, if this one went to another farm.
fn model_parcel(game: Game, strip: StripId) -> List<StripId> {
  tenant = game.leases.tenants[strip]
  var strips: List<StripId> = [strip]
  _ = game.leases.after([give(strip, tenant, (tenant + 1) % game.players.size)]) catch Stranded(e) {
    for other in e.strips { strips.push_unique(other) }
  }

  strips
}

fn model_area(valley: Valley, tenants: [FarmId], farm: FarmId) -> Int {
  valley.strip_ids()
    .sum(id => if tenants[id] == farm { valley.strips[id].bounds.area() } else { 0 })
}

// Whether a farm would be content to give one parcel and get another.
fn model_accepts(game: Game, farm: FarmId, given: [StripId], got: [StripId]) -> Bool {
  (valley, tenants) = (game.leases.valley, game.leases.tenants)
  kept = valley.strip_ids().filter(id => tenants[id] == farm and not given.has(id))
  if not got.any(a => kept.any(b => valley.strips[a].bounds.adjoins(valley.strips[b].bounds))) {
    return false
  }

  (start, now) = (model_area(valley, game.dealt.tenants, farm), model_area(valley, tenants, farm))
  after = (kept + got).sum(id => valley.strips[id].bounds.area())
  (after - start).abs() * 10 <= start or (after - start).abs() <= (now - start).abs()
}

// Debts are paid off in turn, each as far as it goes.
fn model_rents(changes: [Effect], share: Int) -> List<Rent> {
  left_over = changes.sum(change => change.margin) - share * changes.size
  var due = List.filled_by(changes.size, i => share + Int(i < left_over) - changes[i].margin)
  var owed = List<Rent>()
  while due.find_where(it => it < 0) is some(payer)
      and due.find_where(it => it > 0) is some(payee) {
    amount = min(-due[payer], due[payee])
    owed.push(pay(changes[payer].farm, changes[payee].farm, amount))
    due[payer] += amount
    due[payee] -= amount
  }

  owed
}

// Each parcel goes to the tenant of the next. Returns the share, and the terms.
fn model_swap(game: Game, parcels: [List<StripId>]) -> (Int, Terms)? {
  farms = parcels.map(parcel => game.leases.tenants[parcel[0]])
  var moves = List<Move>()
  for i, parcel in parcels {
    for strip in parcel {
      moves.push(give(strip, farms[i], farms[(i + 1) % farms.size]))
    }
  }

  moves.sort_by(move => move.strip)
  changes = forecast.effects(Terms { moves }, game) catch _ { return none }
  share = changes.sum(change => change.margin) / farms.size
  if share >= 10 { (share, Terms { moves, rents: model_rents(changes, share) }) } else { none }
}

fn model_ranking(game: Game) -> List<Terms> {
  tenants = game.leases.tenants
  played = game.leases.valley.strip_ids().filter(id => game.players[tenants[id]] is not none)
  parcels = game.leases.valley.strip_ids().map(id => model_parcel(game, id))
  var accepted = Set<(StripId, StripId)>()
  for given in played {
    for got in played.filter(id => tenants[id] != tenants[given]) {
      if model_accepts(game, tenants[given], parcels[given], parcels[got]) {
        accepted.add((given, got))
      }
    }
  }

  var rings = List<List<StripId>>()
  for (b, a) in accepted {
    if a < b and accepted.has((a, b)) { rings.push([a, b]) }
    for c in played {
      if a < min(b, c) and accepted.has((c, b)) and accepted.has((a, c)) { rings.push([a, b, c]) }
    }
  }

  rings
    .filter_map(ring => model_swap(game, ring.map(id => copy parcels[id])))
    .sorted_by(((share, terms)) => {
      (-share, terms.parties().size, terms.moves.map(move => (move.strip, move.to)))
    })
    .map(((_, terms)) => copy terms)
}

fn model_choice(take ranking: List<Terms>, wanted: Wanted) -> List<Terms> {
  if wanted.farm is some(farm) { ranking.retain(terms => terms.parties().has(farm)) }
  ranking.retain(terms => not terms.moves.any(move => wanted.keep.has(move.strip)))
  if wanted.together {
    var taken = List<FarmId>(), round = List<Terms>()
    for terms in ranking {
      if terms.parties().any(farm => taken.has(farm)) { continue }
      taken.extend(terms.parties())
      round.push(terms)
    }

    ranking = round
  }

  ranking.truncate(wanted.limit)
  ranking
}

// A game in which strips have been let at random, so that farms have uneven sizes and odd shapes.
// Its last farm may be vacant.
fn game_under_way(farms: Int, seed: Int) -> Game {
  var rng = random.new(seed)
  setup = Setup { name: "Dale", farms, seasons: 1, seed }
  var game = dealt_game(setup, players: farms - Int(rng.below(4) == 0))
  for _ in 0..rng.below(40) {
    strip = rng.below(game.leases.tenants.size)
    (from, to) = (game.leases.tenants[strip], rng.below(farms))
    rent = pay(to, from, 1 + rng.below(500))
    game = Terms { moves: [give(strip, from, to)], rents: [rent] }.applied_to(game) catch _ {
      continue
    }
  }

  game
}

type FewFarms = Int where 2 <= it <= 5

test "suggestions agree with the model" (farms: FewFarms, seed: Int) {
  set_time_limit(120s)
  game = game_under_way(farms, seed)
  ranking = model_ranking(game)
  expect ranked_candidates(Market(game))
      .map(found => Terms { moves: found.moves, rents: shares.even_out(found.gains) })
    == ranking

  var rng = random.new(seed)
  for together in [false, true] {
    wanted = Wanted {
      farm: if rng.below(2) == 0 { rng.below(farms) } else { none },
      keep: List.filled_by(rng.below(10), _ => rng.below(game.leases.tenants.size)),
      together,
      limit: 1 + rng.below(20),
    }

    expect suggest(game, wanted).map(found => copy found.terms) == model_choice(ranking, wanted)
  }
}

test "a round can be agreed in any order, and gives each farm what it was shown" (seed: Int) {
  set_time_limit(120s)
  var game = game_under_way(farms: 8, seed), rng = random.new(seed)
  var round = suggest(game, Wanted { together: true })
  var expected = forecast.outlook(game).map(account => account.margin)
  rng.shuffle(edit round)
  for suggestion in round {
    game = suggestion.terms.applied_to(game)
    for change in suggestion.changes { expected[change.farm] += change.margin }
  }

  expect forecast.outlook(game).map(account => account.margin) == expected
}
