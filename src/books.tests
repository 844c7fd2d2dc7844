import ./samples { give, pay, small_leases }

test "a farm's account, worked by hand" {
  rent_roll = RentRoll(3).after([pay(0, 2, 40)])
  account = farm_accounts(small_leases(), rent_roll, :fair)[0]

  // It has 0.6 ha each of loam and sand, in two fields of 18 turns that are 0 m and 90 m away.
  expect account.harvest_kg == 4_800 + 3_600 and account.sales == 1_680
  expect (account.growing_cost, account.travel_cost, account.turning_cost) == (600, 18, 216)
  expect account.rent == -40 and account.margin == 806
}

fn harvests(weather: Weather) -> List<Int> {
  farm_accounts(small_leases(), RentRoll(3), weather).map(account => account.harvest_kg)
}

// Farm 0 has the sand, farm 1 only loam, and farm 2 only clay.
test "sand suffers in a dry season, and clay in a wet one" {
  expect harvests(:dry) == [7_500, 4_500, 2_100]
  expect harvests(:fair) == [8_400, 4_800, 2_100]
  expect harvests(:wet) == [8_400, 4_500, 1_800]
}

test "a strip that joins a field saves a journey and the finishing turns" {
  before = farm_accounts(small_leases(), RentRoll(3), :fair)
  after = farm_accounts(small_leases().after([give(2, 2, 1)]), RentRoll(3), :fair)

  // Nobody drives farm 2's 940 m, 8 turns are saved, and farm 1 has a gate that's 30 m nearer.
  expect after[1].margin == before[1].margin + before[2].margin + 188 + 48 + 6
}

test "a farm that has let all of its strips lives on its rent" {
  rent_roll = RentRoll(3).after([pay(1, 2, 100)])
  account = farm_accounts(small_leases().after([give(2, 2, 1)]), rent_roll, :fair)[2]
  expect account.fields.is_empty() and account.harvest_kg == 0 and account.margin == 100
}
