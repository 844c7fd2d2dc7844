import ./samples { give, pay, small_game }
import ./season

test "a forecast is what the season then reports, if the weather is fair" {
  terms = Terms { moves: [give(2, 2, 1)], rents: [pay(1, 2, 100)] }
  expected = effects(terms, small_game())
  expect expected[1] == Effect {
    farm: 2,
    fields: -1,
    harvest_kg: -2_100,
    travel_cost: -188,
    turning_cost: -108,
    rent: 100,
    margin: 126,
  }

  var game = terms.applied_to(small_game())
  expect expected.map(effect => effect.margin) == season.close(edit game, 1, :fair).gains[1..]
}
