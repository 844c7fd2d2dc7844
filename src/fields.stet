// Joins adjoining strips into fields, and works out what it takes to reach and to plow each.
import graph
import json { Json }
import ./geometry { Point, Rect }
import ./leases { Leases }
import ./valley { FarmId, StripId, Valley }

const plow_width = 3

// Every field is finished with two laps around its edge.
const finishing_turns = 8

pub data Field is Json {
  tenant: FarmId,
  strips: List<StripId>,
  area: Int,
  gate: Point,    // where the tractor leaves the lane
  distance: Int,  // from the tenant's yard to the gate, along the lanes
  turns: Int,
}

// Every farm's fields, in the order of their first strips.
pub fn survey(leases: Leases) -> List<Field> {
  claim every strip: StripId {
    result.sum(field => field.strips.count_of(strip)) == Int(strip < leases.tenants.size)
  }

  claim every field in result { is_held(leases, field) }

  var found = List<Field>()
  for farm in 0..leases.valley.farm_count() {
    invariant every strip: StripId {
      found.sum(field => field.strips.count_of(strip))
        == Int(strip < leases.tenants.size and leases.tenants[strip] < farm)
    }

    found.append(survey_farm(leases.valley, farm, leases.held_by(farm)))
  }

  found.sorted_by(field => field.strips[0])
}

// All of the field's strips are its tenant's.
pub spec fn is_held(leases: Leases, field: Field) -> Bool {
  field.strips.size > 0
    and every strip in field.strips { leases.tenants.get(strip) == field.tenant }
}

// The fields that a farm would work if it held these strips. Each has to have a way in.
pub fn survey_farm(valley: Valley, tenant: FarmId, held: [StripId]) -> List<Field> {
  claim every strip: StripId {
    result.sum(field => field.strips.count_of(strip)) == held.count_of(strip)
  }

  claim every field in result {
    field.tenant == tenant
      and field.strips.size > 0
      and every strip in field.strips { held.has(strip) }
  }

  claim every field in result {
    is_no_dearer_joined(field.turns, field.strips.map(strip => valley.strips[strip].bounds))
  }

  join_strips(valley, held).map(strips => {
    plots = strips.map(strip => valley.strips[strip].bounds)
    (gate, distance) = nearest_gate(valley, valley.yards[tenant], plots)
    Field {
      tenant,
      strips,
      area: plots.sum(plot => plot.area()),
      gate,
      distance,
      turns: turns(plots),
    }
  })
}

// A field never takes more turns than its plots would apart.
spec fn is_no_dearer_joined(field_turns: Int, plots: [Rect]) -> Bool {
  apart = plots.sum(plot => turns_alone(plot))
  field_turns <= apart and (plots.size > 1 or field_turns == apart)
}

spec fn turns_alone(plot: Rect) -> Int { min(plot.width(), plot.height()).ceil_div(3) + 8 }

// The strips of each field, in the order that they're given.
fn join_strips(valley: Valley, held: [StripId]) -> List<List<StripId>> {
  claim every strip: StripId {
    result.sum(group => group.count_of(strip)) == held.count_of(strip)
  }

  claim every group in result {
    group.size > 0 and every strip in group { held.has(strip) }
  }

  var joined = graph.UnionFind()
  for at, strip in held {
    for earlier in 0..at {
      if valley.are_adjoining(held[earlier], strip) { _ = joined.union(earlier, at) }
    }
  }

  var groups = Map<Size, List<StripId>>()
  for at, label in joined.labels(held.size) {
    invariant every strip: StripId {
      groups.values().sum(group => group.count_of(strip)) == held[..at].count_of(strip)
    }

    invariant every _, group in groups {
      group.size > 0 and every strip in group { held.has(strip) }
    }

    groups.get_or_insert(label, []).push(held[at])
  }

  groups.values()
}

fn nearest_gate(valley: Valley, yard: Rect, plots: [Rect]) -> (Point, Int) {
  var routes = List<(Point, Int)>()
  for start in gates(valley, yard) {
    for gate in plots.flat_map(plot => gates(valley, plot)) {
      routes.push((gate, lane_distance(start, gate)))
    }
  }

  routes.min_by(route => route.1) else panic("every yard and every field is beside a lane")
}

// A plot has a gate halfway along each side that's on a lane. It's measured from the lane's middle.
fn gates(valley: Valley, plot: Rect) -> List<Point> {
  valley.lanes.filter(lane => lane.adjoins(plot)).map(lane => {
    is_road = lane.south < 0 < lane.north
    if is_road {
      Point { x: plot.center().x, y: 0 }
    } else {
      Point { x: lane.center().x, y: plot.center().y }
    }
  })
}

// The side lanes are dead ends, so the only route from one to another is by the road.
fn lane_distance(a: Point, b: Point) -> Int {
  if a.x == b.x { (a.y - b.y).abs() } else { a.y.abs() + (a.x - b.x).abs() + b.y.abs() }
}

// The tractor turns once for each pass, and plows in whichever of three ways takes fewest: all east
// to west, all north to south, or each plot along its own length.
fn turns(plots: [Rect]) -> Int {
  claim if plots.size > 0 { is_no_dearer_joined(result, plots) }

  wide = plots.filter(plot => plot.width() > plot.height())
  tall = plots.filter(plot => plot.width() <= plot.height())
  lengthwise = east_edge(wide) + north_edge(tall)
  proof short_sides_add_up(plots)
  min(min(east_edge(plots), north_edge(plots)), lengthwise).ceil_div(plow_width) + finishing_turns
}

// The meters that passes from west to east have to cover. A pass carries straight on where one of
// these plots meets another.
fn east_edge(plots: [Rect]) -> Int {
  claim result <= plots.sum(plot => plot.height())
  claim if plots.size <= 1 { result == plots.sum(plot => plot.height()) }

  plots.sum(plot => plot.height() - plots.sum(other => plot.border_to_east(other)))
}

// The same for passes from south to north.
fn north_edge(plots: [Rect]) -> Int {
  claim result <= plots.sum(plot => plot.width())
  claim if plots.size <= 1 { result == plots.sum(plot => plot.width()) }

  plots.sum(plot => plot.width() - plots.sum(other => plot.border_to_north(other)))
}

// The plots' passes apart would cover all of their short sides.
proof fn short_sides_add_up(plots: [Rect]) {
  claim plots.filter(plot => plot.width() > plot.height()).sum(plot => plot.height())
      + plots.filter(plot => plot.width() <= plot.height()).sum(plot => plot.width())
    <= 3 * (plots.sum(plot => turns_alone(plot)) - 8 * plots.size)

  if plots.size > 0 { short_sides_add_up(plots[..plots.size - 1]) }
}
