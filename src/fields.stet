// Joins adjoining strips into fields, and works out what it takes to reach and to plow each.
import graph
import json { Json }
import ./geometry { Point, Rect }
import ./leases { Leases }
import ./plowing { is_exact_if_alone, is_no_dearer_joined }
import ./valley { FarmId, StripId, Valley }

pub data Field is Json {
  tenant: FarmId,
  strips: List<StripId>,
  area: Int,
  gate: Point,    // where the tractor leaves the lane
  distance: Int,  // from the tenant's yard to the gate, along the lanes
  turns: Int,
}

// Every farm's fields, in the order of their first strips.
pub fn survey(leases: Leases) -> List<Field> {
  claim every strip: StripId {
    result.sum(field => field.strips.count_of(strip)) == Int(strip < leases.tenants.size)
  }

  claim every field in result { is_held(leases, field) }

  var found = List<Field>()
  for farm in 0..leases.valley.farm_count() {
    invariant every strip: StripId {
      found.sum(field => field.strips.count_of(strip))
        == Int(strip < leases.tenants.size and leases.tenants[strip] < farm)
    }

    found.append(survey_farm(leases.valley, farm, leases.held_by(farm)))
  }

  found.sorted_by(field => field.strips[0])
}

// All of the field's strips are its tenant's.
pub spec fn is_held(leases: Leases, field: Field) -> Bool {
  field.strips.size > 0
    and every strip in field.strips { leases.tenants.get(strip) == field.tenant }
}

// The fields that a farm would work if it held these strips. Each has to have a way in.
pub fn survey_farm(valley: Valley, tenant: FarmId, held: [StripId]) -> List<Field> {
  claim every strip: StripId {
    result.sum(field => field.strips.count_of(strip)) == held.count_of(strip)
  }

  claim every field in result {
    field.tenant == tenant
      and field.strips.size > 0
      and every strip in field.strips { held.has(strip) }
  }

  claim every field in result {
    is_no_dearer_joined(field.turns, field.strips.map(strip => valley.strips[strip].bounds))
      and is_exact_if_alone(field.turns, field.strips.map(strip => valley.strips[strip].bounds))
  }

  join_strips(valley, held).map(strips => {
    plots = strips.map(strip => valley.strips[strip].bounds)
    (gate, distance) = nearest_gate(valley, valley.yards[tenant], plots)
    Field {
      tenant,
      strips,
      area: plots.sum(plot => plot.area()),
      gate,
      distance,
      turns: plowing.turns(plots),
    }
  })
}

// The strips of each field, in the order that they're given.
fn join_strips(valley: Valley, held: [StripId]) -> List<List<StripId>> {
  claim every strip: StripId {
    result.sum(group => group.count_of(strip)) == held.count_of(strip)
  }

  claim every group in result {
    group.size > 0 and every strip in group { held.has(strip) }
  }

  var joined = graph.UnionFind()
  for at, strip in held {
    for earlier in 0..at {
      if valley.are_adjoining(held[earlier], strip) { _ = joined.union(earlier, at) }
    }
  }

  var groups = Map<Size, List<StripId>>()
  for at, label in joined.labels(held.size) {
    invariant every strip: StripId {
      groups.values().sum(group => group.count_of(strip)) == held[..at].count_of(strip)
    }

    invariant every _, group in groups {
      group.size > 0 and every strip in group { held.has(strip) }
    }

    groups.get_or_insert(label, []).push(held[at])
  }

  groups.values()
}

fn nearest_gate(valley: Valley, yard: Rect, plots: [Rect]) -> (Point, Int) {
  var routes = List<(Point, Int)>()
  for start in gates(valley, yard) {
    for gate in plots.flat_map(plot => gates(valley, plot)) {
      routes.push((gate, lane_distance(start, gate)))
    }
  }

  routes.min_by(route => route.1) else panic("every yard and every field is beside a lane")
}

// A plot has a gate halfway along each side that's on a lane. It's measured from the lane's middle.
fn gates(valley: Valley, plot: Rect) -> List<Point> {
  valley.lanes.filter(lane => lane.adjoins(plot)).map(lane => {
    is_road = lane.south < 0 < lane.north
    if is_road {
      Point { x: plot.center().x, y: 0 }
    } else {
      Point { x: lane.center().x, y: plot.center().y }
    }
  })
}

// The side lanes are dead ends, so the only route from one to another is by the road.
fn lane_distance(a: Point, b: Point) -> Int {
  if a.x == b.x { (a.y - b.y).abs() } else { a.y.abs() + (a.x - b.x).abs() + b.y.abs() }
}
