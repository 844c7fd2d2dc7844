import ./samples { give, small_game, small_leases, small_valley }

test "a parcel has the strips that lie behind its own" {
  parcels = List.filled_by(7, strip => Parcel(small_leases(), strip).strips)
  expect parcels == [[0, 4, 6], [1, 5], [2], [3], [4, 6], [5], [6]]
}

test "a parcel leaves out a strip that has another way in" {
  held = small_leases().after([give(1, 1, 0), give(5, 1, 0)])
  expect Parcel(held, 0).strips == [0] and Parcel(held, 1).strips == [1]
  expect Parcel(held, 4).strips == [4, 6]
}

test stays_about_its_size {
  1_000, 1_000, 900   => true
  1_000, 1_000, 899   => false
  1_000, 1_000, 1_100 => true
  1_000, 1_000, 1_101 => false
  1_000, 700, 700     => true
  1_000, 700, 699     => false
  1_000, 700, 1_300   => true
  1_000, 700, 1_301   => false
}

// The strips that a farm would give and get in each of its trades, and what it would gain.
fn trades_of(game: Game, farm: FarmId) -> List<(List<StripId>, List<StripId>, Int)> {
  market = Market(game)
  var found = List<(List<StripId>, List<StripId>, Int)>()
  for id, given in market.parcels {
    for got, gain in market.gains[id] {
      if given.tenant == farm { found.push((given.strips, market.parcels[got].strips, gain)) }
    }
  }

  found
}

test "a farm trades for as much land, beside some that it keeps" {
  expect trades_of(small_game(), 0).map(((given, got, _)) => (given, got))
    == [([3], [5]), ([4, 6], [1, 5]), ([6], [5]), ([6], [2])]

  // Farm 2 has one strip, so it would keep none.
  expect trades_of(small_game(), 2).is_empty()
}

test "a trade's gain is how much the farm's whole account would rise" {
  held = small_leases().held_by(0)
  margin = books.farm_account(small_valley(), 0, held, 0, :fair).margin
  for (given, got, gain) in trades_of(small_game(), 0) {
    after = held.filter(strip => not given.has(strip)) + got
    expect books.farm_account(small_valley(), 0, after, 0, :fair).margin == margin + gain
  }
}

test "a vacant farm neither gives nor gets" {
  game = Game { ..small_game(), players: ["ann", none, "cy"] }
  expect trades_of(game, 0).map(((given, got, _)) => (given, got)) == [([6], [2])]
  expect trades_of(game, 1).is_empty()
}
