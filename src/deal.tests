fn overlap(a: Rect, b: Rect) -> Bool {
  a.west < b.east and b.west < a.east and a.south < b.north and b.south < a.north
}

test "a seed always gives the same valley, and another seed gives another" {
  expect deal(4, 7) == deal(4, 7)
  expect deal(4, 7).valley != deal(4, 8).valley
}

test "no strip, yard or lane overlaps another" (farms: FarmCount, seed: Int) {
  valley = deal(farms, seed).valley
  plots = valley.lanes + valley.yards + valley.strips.map(strip => strip.bounds)
  for i, plot in plots { expect not plots[..i].any(other => overlap(plot, other)) }
}

test "each farm gets 15 narrow strips, and a yard beside a lane" (farms: FarmCount, seed: Int) {
  Deal { valley, tenants } = deal(farms, seed)
  expect valley.farm_count() == farms and valley.strips.size == 15 * farms
  expect valley.yards.all(yard => valley.is_beside_lane(yard))
  expect valley.lanes[1..].all(lane => lane.adjoins(valley.lanes[0]))
  expect valley.strips.all(strip => min(strip.bounds.width(), strip.bounds.height()) <= 34)
  for farm in 0..farms { expect tenants.count(tenant => tenant == farm) == 15 }
}

test "a valley has every soil, and some strips that no lane reaches" {
  valley = deal(each(2..=30), 1).valley
  expect Soil.all.all(soil => valley.strips.any(strip => strip.soil == soil))
  expect valley.strips.any(strip => not valley.is_beside_lane(strip.bounds))
}
