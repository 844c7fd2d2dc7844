// The games and the shorthand that the tests share.
import ./game { Game, Setup }
import ./geometry { Rect }
import ./leases { Leases, Move }
import ./rents { Rent, RentRoll }
import ./valley { FarmId, Soil, Strip, StripId, Valley }

pub fn give(strip_id: StripId, from: FarmId, to: FarmId) -> Move {
  Move { strip: strip_id, from, to }
}

pub fn pay(payer: FarmId, payee: FarmId, amount: Int) -> Rent { Rent { payer, payee, amount } }

// ## A valley that's small enough to work out by hand

// Each strip is 30 m wide and 100 m long. The yards of farms 0, 1 and 2 are across the road.
//
//     | 6 |
//     | 4 | 5 |
//     | 0 | 1 | 2 | 3 |
//     ================= road ==============
//     (0)          (1) at 500 m    (2) at 1 km
pub fn small_valley() -> Valley {
  Valley {
    lanes: [Rect { west: 0, south: -5, east: 1_030, north: 5 }],
    yards: [0, 500, 1_000].map(west => Rect { west, south: -35, east: west + 30, north: -5 }),
    strips: [
      strip(0, 0, :loam),
      strip(1, 0, :loam),
      strip(2, 0, :clay),
      strip(3, 0, :sand),
      strip(0, 1, :loam),
      strip(1, 1, :loam),
      strip(0, 2, :sand),
    ],
  }
}

fn strip(column: Int, row: Int, soil: Soil) -> Strip {
  (west, south) = (30 * column, 5 + 100 * row)
  Strip { bounds: Rect { west, south, east: west + 30, north: south + 100 }, soil }
}

// Farm 0 has the first and last columns, farm 1 the second, and farm 2 the third.
pub fn small_leases() -> Leases { Leases(small_valley(), [0, 1, 2, 0, 0, 1, 0]) }

pub fn small_game() -> Game {
  Game {
    name: "Dale",
    agent: "agent",
    invitation: "come in",
    players: ["ann", "bo", "cy"],
    leases: small_leases(),
    rent_roll: RentRoll(3),
    dealt: small_leases(),
    season_count: 2,
  }
}

// ## Valleys that are dealt

// The valley of README.md's example. Most of the figures in the tests come from it.
pub const long_dale = Setup { name: "long-dale", farms: 4, seasons: 1, seed: 3 }

// A game at its start, with players on its first farms.
pub fn dealt_game(setup: Setup, players: Int) -> Game {
  var game = Game(setup, "agent", "come in")
  for farm in 0..players { game.seat("player {farm}") }
  game
}
