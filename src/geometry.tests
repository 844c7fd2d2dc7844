const plot = Rect { west: 0, south: 0, east: 100, north: 20 }

test "a border is only as long as the part that both rectangles share" {
  expect plot.border_to_east(Rect { west: 100, south: 15, east: 200, north: 50 }) == 5
  expect plot.border_to_north(Rect { west: 40, south: 20, east: 200, north: 50 }) == 60
  expect plot.border_to_east(Rect { west: 100, south: 30, east: 200, north: 50 }) == 0
}

test "rectangles don't adjoin at a corner or across a gap" {
  expect not plot.adjoins(Rect { west: 100, south: 20, east: 200, north: 40 })
  expect not plot.adjoins(Rect { west: 101, south: 0, east: 200, north: 20 })
  expect not plot.adjoins(plot)
}
