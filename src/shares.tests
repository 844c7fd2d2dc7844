// The rents for farms 1, 4 and perhaps 6, as (payer, payee, amount).
fn rents_for(crowns: [Int]) -> List<(Int, Int, Int)> {
  farms: List<FarmId> = [1, 4, 6]
  gains = List.filled_by(crowns.size, i => Gain { farm: farms[i], crowns: crowns[i] })
  even_out(gains).map(rent => (Int(rent.payer), Int(rent.payee), Int(rent.amount)))
}

test "the farm that gains more pays the other" {
  expect rents_for([-15, 483]) == [(4, 1, 249)]
  expect rents_for([100, 20]) == [(1, 4, 40)]
}

test "one farm may pay two, or be paid by two" {
  expect rents_for([0, 90, 0]) == [(4, 1, 30), (4, 6, 30)]
  expect rents_for([50, -10, 50]) == [(1, 4, 20), (6, 4, 20)]
}

test "crowns left over go to the lowest-numbered farms" {
  expect rents_for([10, 11]) == [(4, 1, 1)]
  expect rents_for([0, 0, 32]) == [(6, 1, 11), (6, 4, 11)]
}

test "there's no rent of 0" {
  expect rents_for([11, 10]).is_empty()
  expect rents_for([10, 20, 30]) == [(6, 1, 10)]
}
