import ./samples { give, pay, small_game }
import ./swap { Terms }

test "without a swap, nobody gains in any weather" {
  var game = small_game()
  expect close(edit game, 1, each(Weather.all)).gains == [0, 0, 0]
}

test "rent is paid every season, and can share a saving between both sides" {
  terms = Terms { moves: [give(2, 2, 1)], rents: [pay(1, 2, 100)] }
  var game = terms.applied_to(small_game())
  reports = [close(edit game, 1, :fair), close(edit game, 2, :fair)]

  // The strip lost farm 2 26 crowns a season, and it earns farm 1 216.
  expect reports.all(report => report.gains == [0, 116, 126])
  expect standings(game, reports).map(row => (row.farm, row.gain)) == [(2, 252), (1, 232), (0, 0)]
  expect standings(game, reports)[2]
    == Standing { farm: 0, gain: 0, margin: 1_692, harvest_kg: 16_800 }
}

test "seasons end in order, and nothing is swapped after the last" {
  var game = small_game()
  expect close(edit game, 2, :fair) fails NotCurrent {}
  for season in 1..=2 { _ = close(edit game, season, :fair) }
  expect close(edit game, each(2, 3), :fair) fails NotCurrent {}
  expect Terms { moves: [give(2, 2, 1)] }.applied_to(game) fails :game_over
}
