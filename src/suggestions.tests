import ./game { Setup }
import ./samples { give }

// A new game, with players on its first farms.
fn new_game(farms: Int, seed: Int, players: Int) -> Game {
  var game = Game(Setup { name: "Dale", farms, seasons: 1, seed }, "agent", "come in")
  for farm in 0..players { game.seat("player {farm}") }
  game
}

fn long_dale(players: Int = 4) -> Game { new_game(farms: 4, seed: 3, players) }

// As in "4: 1>2, 16: 2>1; 1 pays 2 188".
fn Suggestion.in_brief(self) -> Text {
  moves = @terms.moves.map(move => "{move.strip}: {move.from}>{move.to}")
  owed = @terms.rents.map(rent => "{rent.payer} pays {rent.payee} {rent.amount}")
  "{moves.join(", ")}; {owed.join(", ")}"
}

fn Suggestion.rises(self) -> List<Int> { @changes.map(change => change.margin) }

test "the ten best swaps are suggested, with rents that share out the saving" {
  found = suggest(long_dale(), Wanted {})
  expect found.size == 10
  expect found[0].in_brief() == "4: 1>2, 16: 2>1; 1 pays 2 188" and found[0].rises() == [404, 404]
  expect found[3].in_brief() == "4: 1>2, 16: 2>0, 49: 0>1; 0 pays 2 61, 1 pays 2 32"
  expect found[3].rises() == [310, 309, 309]
}

test "swaps with equal shares are listed by their moves" {
  tied = suggest(long_dale(), Wanted { limit: 13 })[10..]
  expect tied.map(found => found.rises().min() else 0) == [292, 292, 292]
  expect tied.map(found => found.terms.moves.map(move => move.strip))
    == [[4, 16, 57], [4, 43, 58], [4, 49, 52, 53]]
}

test "only farms with players are in a suggestion" {
  expect suggest(long_dale(players: 0), Wanted {}).is_empty()

  found = suggest(long_dale(players: 2), Wanted { limit: 200 })
  expect found.size == 47
  expect found[0].in_brief() == "6: 1>0, 49: 0>1; 1 pays 0 249" and found[0].rises() == [234, 234]
}

test "agreeing the best swap again and again gathers each farm's land" {
  var game = long_dale(), agreed = 0
  expect forecast.outlook(game).map(account => account.fields.size) == [10, 7, 12, 12]
  while suggest(game, Wanted { limit: 1 }) is [best] {
    game = best.terms.applied_to(game)
    agreed += 1
  }

  expect agreed == 13
  expect forecast.outlook(game).map(account => account.fields.size) == [2, 2, 2, 4]
  expect forecast.outlook(game).map(account => account.margin) == [6208, 5671, 5741, 5617]
}

fn area_of(game: Game, farm: Size) -> Int {
  forecast.outlook(game)[farm].fields.sum(worked => worked.field.area)
}

test "a farm that's already too small isn't made smaller" {
  gift = Terms { moves: [give(13, 0, 1), give(15, 0, 1), give(49, 0, 1), give(57, 0, 1)] }
  game = gift.applied_to(long_dale(players: 2))
  found = suggest(game, Wanted {})
  expect found.size == 7
  expect found.all(one => area_of(one.terms.applied_to(game), 0) >= area_of(game, 0))
  expect found[0].in_brief() == "7: 0>1, 31: 1>0; 1 pays 0 67" and found[0].rises() == [162, 161]
}

// ## Options

fn briefs(game: Game, wanted: Wanted) -> List<Text> {
  suggest(game, wanted).map(found => found.in_brief())
}

test "a farm can ask for its own swaps" {
  expect briefs(long_dale(), Wanted { farm: 3, limit: 1 })
    == ["4: 1>2, 19: 3>1, 58: 2>3; 1 pays 3 192, 2 pays 3 277"]
  expect briefs(long_dale(players: 2), Wanted { farm: 2, limit: 200 }).is_empty()
}

test "a strip that's kept isn't moved, even as part of a parcel" {
  expect briefs(long_dale(players: 2), Wanted { keep: [49], limit: 200 }).size == 39
  expect briefs(long_dale(), Wanted { keep: [29], together: true })[1]
    == "24: 3>0, 49: 0>3; 3 pays 0 28"
}

test "swaps that are wanted together have no farm in common" {
  expect briefs(long_dale(), Wanted { together: true })
    == ["4: 1>2, 16: 2>1; 1 pays 2 188", "28: 3>0, 29: 3>0, 49: 0>3; 3 pays 0 140"]
}

test "options have to name farms and strips that exist, in a game that isn't over" {
  expect suggest(long_dale(), Wanted { farm: 4 }) fails :no_such_farm(4)
  expect suggest(long_dale(), Wanted { keep: [3, 60] }) fails :no_such_strip(60)
  expect suggest(long_dale(), Wanted { farm: 3, keep: [59] }) succeeds
  expect suggest(Game { ..long_dale(), season: 2 }, Wanted {}) fails :game_over
}
