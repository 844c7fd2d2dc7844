import random
import ./deal { Deal, deal }
import ./leases { Stranded }
import ./samples { give, small_leases }

test "the small valley's fields, worked by hand" {
  found = survey(small_leases())
  expect found.map(field => field.strips) == [[0, 4, 6], [1, 5], [2], [3]]
  expect found.map(field => field.area) == [9_000, 6_000, 3_000, 3_000]
  expect found.map(field => field.distance) == [0, 470, 940, 90]

  // Strips that lie end to end take no more turns than one does.
  expect found.map(field => field.turns) == [18, 18, 18, 18]
}

// ## A model that goes over the ground a meter at a time

const directions = [(1, 0), (-1, 0), (0, 1), (0, -1)]

fn covers(plot: Rect, x: Int, y: Int) -> Bool {
  plot.west <= x < plot.east and plot.south <= y < plot.north
}

// Whether pushing one plot a meter would make it overlap the other.
fn touch(a: Rect, b: Rect) -> Bool {
  directions.any(((x, y)) => {
    a.west + x < b.east and b.west < a.east + x and a.south + y < b.north and b.south < a.north + y
  })
}

fn model_field(valley: Valley, tenants: [FarmId], start: StripId) -> List<StripId> {
  var found: List<StripId> = [start], done = 0
  while done < found.size {
    here = valley.strips[found[done]].bounds
    for id, strip in valley.strips {
      if tenants[id] == tenants[start] and touch(here, strip.bounds) { found.push_unique(id) }
    }

    done += 1
  }

  found.sorted()
}

fn model_stranded(valley: Valley, tenants: [FarmId]) -> List<StripId> {
  valley.strip_ids().filter(id => {
    not model_field(valley, tenants, id)
      .any(other => valley.lanes.any(lane => touch(lane, valley.strips[other].bounds)))
  })
}

// Counts the meters at which a pass has to begin, if just the plots in `across` are plowed from
// west to east, and the rest from south to north.
fn model_meters(plots: [Rect], across: [Rect]) -> Int {
  along = plots.filter(plot => not across.has(plot))
  var meters = 0
  for plot in across {
    for y in plot.south..plot.north {
      if not across.any(other => covers(other, plot.west - 1, y)) { meters += 1 }
    }
  }

  for plot in along {
    for x in plot.west..plot.east {
      if not along.any(other => covers(other, x, plot.south - 1)) { meters += 1 }
    }
  }

  meters
}

fn model_turns(plots: [Rect]) -> Int {
  lying_across = plots.filter(plot => plot.east - plot.west > plot.north - plot.south)
  ways = [model_meters(plots, plots), model_meters(plots, []), model_meters(plots, lying_across)]
  (ways.sorted()[0] + 2) / 3 + 8
}

// Lanes are 10 m wide, so a gate is 5 m out from the middle of a side.
fn possible_gates(plot: Rect) -> List<(Int, Int)> {
  (x, y) = ((plot.west + plot.east) / 2, (plot.south + plot.north) / 2)
  [(x, plot.south - 5), (x, plot.north + 5), (plot.west - 5, y), (plot.east + 5, y)]
}

// The distance from a yard to each point along the middle of the lanes.
fn model_distances(valley: Valley, yard: Rect) -> Map<(Int, Int), Int> {
  var distances = Map<(Int, Int), Int>(), waiting = Deque<(Int, Int, Int)>()
  for (x, y) in possible_gates(yard) { waiting.push_back((x, y, 0)) }
  while waiting.pop_front() is some((x, y, distance)) {
    on_road = y == 0 and covers(valley.lanes[0], x, y)
    on_side_lane = valley.lanes[1..].any(
      lane => x == lane.west + 5 and min(lane.south, 0) <= y <= max(lane.north, 0)
    )
    if distances.has((x, y)) or not (on_road or on_side_lane) { continue }

    distances[(x, y)] = distance
    for (east, north) in directions { waiting.push_back((x + east, y + north, distance + 1)) }
  }

  distances
}

// Hands strips over at random, and expects just the moves that would strand one to be refused.
fn shuffled(farms: Int, seed: Int) -> Leases {
  Deal { valley, tenants } = deal(farms, seed)
  var held = Leases(valley, tenants), rng = random.new(seed)
  for _ in 0..60 {
    (strip, to) = (rng.below(tenants.size), rng.below(farms))
    var wanted = copy held.tenants
    wanted[strip] = to

    move = give(strip, held.tenants[strip], to)
    stranded = model_stranded(valley, wanted)
    if stranded.is_empty() {
      held = held.after([move])
    } else {
      expect held.after([move]) fails e and e == Stranded { strips: stranded }
    }
  }

  held
}

type FewFarms = Int where 2 <= it <= 6

test "fields, distances and turns agree with the model" (farms: FewFarms, seed: Int) {
  held = shuffled(farms, seed)
  (valley, found) = (held.valley, survey(held))
  expect found.flat_map(field => field.strips).sorted() == valley.strip_ids()

  distances = valley.yards.map(yard => model_distances(valley, yard))
  for field in found {
    plots = field.strips.map(strip => valley.strips[strip].bounds)
    from_yard = distances[field.tenant]
    expect field.strips == model_field(valley, held.tenants, field.strips[0])
    expect field.strips.all(strip => held.tenants[strip] == field.tenant)
    expect field.turns == model_turns(plots)
    expect field.distance
      == plots.flat_map(possible_gates).filter_map(gate => from_yard.get(gate)).min()
    expect field.distance == from_yard.get((field.gate.x, field.gate.y))
  }
}
