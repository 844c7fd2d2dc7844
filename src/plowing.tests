// fields.tests also compares every field's turns with a model.
import ./fields { survey_farm }
import ./samples { dealt_game, long_dale }
import ./valley { StripId }

test "a field that's wider than it's long is plowed across its strips" {
  side_by_side = [0, 30, 60, 90].map(west => Rect { west, south: 0, east: west + 30, north: 100 })
  expect turns(side_by_side[..3]) == 30 + 8
  expect turns(side_by_side) == 34 + 8
}

// The turns that these strips take as one field.
fn turns_in_long_dale(strips: [StripId]) -> Int {
  valley = dealt_game(long_dale, players: 0).leases.valley
  [field] = survey_farm(valley, 0, strips) else panic("they aren't one field")
  field.turns
}

test "a field whose strips lie at right angles is plowed whichever way takes fewest passes" {
  expect turns_in_long_dale([4]) + turns_in_long_dale([6]) == 33
  expect turns_in_long_dale([4, 6]) == 24
  expect turns_in_long_dale([14, 17, 18, 20]) == 34
  expect turns_in_long_dale([0, 1]) == 16
  expect turns_in_long_dale([3, 4, 5, 6, 7, 8, 9, 10, 11, 12]) == 83
}
