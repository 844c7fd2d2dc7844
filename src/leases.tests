import ./deal { Deal, FarmCount, deal }
import ./samples { give, small_leases }

test "a way in may cross several of the tenant's own strips" {
  expect small_leases().ways == [[0], [1], [2], [3], [0, 4], [1, 5], [0, 4, 6]]
}

test "giving up a front strip strands those behind it" {
  expect small_leases().after([give(0, 0, 1)]) fails Stranded { strips: [4, 6] }
}

test "a back strip can go only to a farm that can reach it" {
  expect small_leases().after([give(5, 1, 0)]).ways[5] == [0, 4, 5]

  // Strip 2 meets strip 5 only at a corner.
  expect small_leases().after([give(5, 1, 2)]) fails Stranded { strips: [5] }
}

test "strips that only lead to each other have no way in" {
  expect small_leases().after([give(4, 0, 2), give(6, 0, 2)]) fails Stranded { strips: [4, 6] }
}

test "moves are judged together, though each alone would strand a strip" {
  expect small_leases().after([give(1, 1, 2), give(5, 1, 2)]).tenants == [0, 2, 2, 0, 0, 2, 0]
}

test "every deal has a way in to every strip" (farms: FarmCount, seed: Int) {
  Deal { valley, tenants } = deal(farms, seed)
  expect Leases(valley, tenants).ways.all(way => 1 <= way.size <= 2)
}
