// Joins adjoining strips into fields, and works out what it takes to reach and to plow each.
import graph
import json { Json }
import ./geometry { Point, Rect }
import ./leases { Leases }
import ./valley { FarmId, StripId, Valley }
import ./ways { are_joined }

const plow_width = 3

// Every field is finished with two laps around its edge.
const finishing_turns = 8

pub data Field is Json {
  tenant: FarmId,
  strips: List<StripId>,
  area: Int,
  gate: Point,    // where the tractor leaves the lane
  distance: Int,  // from the tenant's yard to the gate, along the lanes
  turns: Int,
}

pub fn survey(leases: Leases) -> List<Field> {
  join_strips(leases).map(strips => {
    valley = leases.valley
    tenant = leases.tenants[strips[0]]
    plots = strips.map(strip => valley.strips[strip].bounds)
    (gate, distance) = nearest_gate(valley, valley.yards[tenant], plots)
    Field {
      tenant,
      strips,
      area: plots.sum(plot => plot.area()),
      gate,
      distance,
      turns: turns(plots),
    }
  })
}

// The strips of each field, in the order of their ids.
fn join_strips(leases: Leases) -> List<List<StripId>> {
  var joined = graph.UnionFind()
  for strip in 0..leases.tenants.size {
    for earlier in 0..strip {
      if are_joined(leases.valley, leases.tenants, earlier, strip) {
        _ = joined.union(earlier, strip)
      }
    }
  }

  var groups = Map<Size, List<StripId>>()
  for strip, label in joined.labels(leases.tenants.size) {
    groups.get_or_insert(label, []).push(strip)
  }

  groups.values()
}

fn nearest_gate(valley: Valley, yard: Rect, plots: [Rect]) -> (Point, Int) {
  var routes = List<(Point, Int)>()
  for start in gates(valley, yard) {
    for gate in plots.flat_map(plot => gates(valley, plot)) {
      routes.push((gate, lane_distance(start, gate)))
    }
  }

  routes.min_by(route => route.1) else panic("every yard and every field is beside a lane")
}

// A plot has a gate halfway along each side that's on a lane. It's measured from the lane's middle.
fn gates(valley: Valley, plot: Rect) -> List<Point> {
  valley.lanes.filter(lane => lane.adjoins(plot)).map(lane => {
    is_road = lane.south < 0 < lane.north
    if is_road {
      Point { x: plot.center().x, y: 0 }
    } else {
      Point { x: lane.center().x, y: plot.center().y }
    }
  })
}

// The side lanes are dead ends, so the only route from one to another is by the road.
fn lane_distance(a: Point, b: Point) -> Int {
  if a.x == b.x { (a.y - b.y).abs() } else { a.y.abs() + (a.x - b.x).abs() + b.y.abs() }
}

// The tractor turns once for each pass, and plows in whichever direction takes fewer. A pass
// carries straight on where one plot of the field meets another.
fn turns(plots: [Rect]) -> Int {
  var east_edge = 0, north_edge = 0
  for plot in plots {
    east_edge += plot.height() - plots.sum(other => plot.border_to_east(other))
    north_edge += plot.width() - plots.sum(other => plot.border_to_north(other))
  }

  min(east_edge, north_edge).ceil_div(plow_width) + finishing_turns
}
