// Invents a valley from a seed, and scatters its strips among the farms.
//
// The land is laid out in narrow lots, each with one end on a lane. A lot becomes a yard, one
// strip, or a front strip and a back strip. Those two are dealt together, so that both have a way
// in.
import random { Rng }
import ./geometry { Rect }
import ./valley { FarmId, Soil, Strip, Valley }

pub type FarmCount = Int where 2 <= it <= 30

// `tenants` has the farm that starts with each strip.
pub data Deal { valley: Valley, tenants: List<FarmId> }

const lots_per_farm = 12
const half_lane = 5

// `front` is the part of the lot nearer its lane, and `yard` is where a yard would stand.
data Lot { whole: Rect, front: Rect, back: Rect, yard: Rect }

pub fn deal(farm_count: FarmCount, seed: Int) -> Deal {
  var rng = random.new(seed)
  (lanes, lots) = lay_out(edit rng, farm_count)

  // One lot in each stretch becomes a yard, which spreads the yards over the valley.
  var yards = List<Rect>(), farmland = List<Lot>()
  for stretch in lots.chunks(lots_per_farm + 1) {
    chosen = rng.below(stretch.size)
    for i, lot in stretch {
      if i == chosen { yards.push(lot.yard) } else { farmland.push(lot) }
    }
  }

  var strips = List<Strip>(), tenants = List<FarmId>(), soil = Soil.loam
  for i, farm in dealing_order(edit rng, farm_count) {
    if rng.below(2) == 0 { soil = Soil.all[rng.below(Soil.all.size)] }  // Soil comes in patches.

    // Every fourth lot that a farm gets is cut in two, so all farms have as many strips.
    lot = farmland[i]
    is_cut = (i / farm_count + farm) % 4 == 0
    parts: List<Rect> = if is_cut { [lot.front, lot.back] } else { [lot.whole] }
    for bounds in parts {
      strips.push(Strip { bounds, soil })
      tenants.push(farm)
    }
  }

  Deal { valley: Valley { lanes, yards, strips }, tenants }
}

// The farm that gets each lot. Every farm gets one in each round, and never two in a row.
fn dealing_order(edit rng: Rng, farm_count: FarmCount) -> List<FarmId> {
  var order = List<FarmId>(), round = List.filled_by(farm_count, farm => FarmId(farm))
  for _ in 0..lots_per_farm {
    rng.shuffle(edit round)
    if order.last() == round[0] { round.reverse() }
    order.extend(round)
  }

  order
}

// Returns the lanes, and the lots in an order that keeps those that lie side by side together.
fn lay_out(edit rng: Rng, farm_count: FarmCount) -> (List<Rect>, List<Lot>) {
  lot_count = farm_count * (lots_per_farm + 1)
  lane_count = (3 * farm_count).isqrt()  // This keeps a large valley from being long and thin.
  var north = Hillside {}, south = Hillside { east_end: rng.between(60, 200) }
  for i in 0..lane_count {
    share = lot_count * (i + 1) / lane_count - lot_count * i / lane_count
    edit side = if i % 2 == 0 { north } else { south }
    side.add_road_lots(edit rng, share / 4)
    side.add_lane(edit rng, share - share / 4)
  }

  east = max(north.east_end, south.east_end)
  road = Rect { west: 0, south: -half_lane, east, north: half_lane }
  lanes: List<Rect> = [road] + north.lanes + south.lanes.map(across_road)
  (lanes, north.lots + south.lots.map(lot => lot.across_road()))
}

// One side of the road, built from west to east as if it were the north side.
type Hillside { east_end: Int = 0, lanes: List<Rect> = [], lots: List<Lot> = [] }

// Adds lots that run north from the road.
fn Hillside.add_road_lots(edit self, edit rng: Rng, count: Int) {
  length = lot_length(edit rng)
  for _ in 0..count {
    (west, east) = (@east_end, @east_end + lot_width(edit rng))
    @lots.push(Lot(length, (near, far) => Rect {
      west,
      east,
      south: half_lane + near,
      north: half_lane + far,
    }))

    @east_end = east
  }
}

// Adds a lane that leaves the road, with lots that run west and east from it.
fn Hillside.add_lane(edit self, edit rng: Rng, lot_count: Int) {
  (west_length, east_length) = (lot_length(edit rng), lot_length(edit rng))
  west = @east_end + west_length
  east = west + 2 * half_lane

  west_top =
    @add_stack(edit rng, lot_count / 2, west_length, (near, far) => (west - far, west - near))
  east_top = @add_stack(
    edit rng,
    lot_count.ceil_div(2),
    east_length,
    (near, far) => (east + near, east + far),
  )
  @lanes.push(Rect { west, south: half_lane, east, north: max(west_top, east_top) })
  @east_end = east + east_length
}

// Adds lots up one side of a lane, and returns how far north they reach. `span` turns two distances
// from the lane into a west edge and an east edge.
fn Hillside.add_stack(
  edit self,
  edit rng: Rng,
  count: Int,
  length: Int,
  span: fn(Int, Int) -> (Int, Int),
) -> Int {
  var south = half_lane
  for _ in 0..count {
    north = south + lot_width(edit rng)
    @lots.push(Lot(length, (near, far) => {
      (west, east) = span(near, far)
      Rect { west, south, east, north }
    }))

    south = north
  }

  south
}

fn lot_length(edit rng: Rng) -> Int { rng.between(160, 260) }

fn lot_width(edit rng: Rng) -> Int { rng.between(20, 34) }

// `part` gives the land between two distances from the lot's lane.
fn Lot.new(length: Int, part: fn(Int, Int) -> Rect) -> Lot {
  middle = length / 2
  Lot {
    whole: part(0, length),
    front: part(0, middle),
    back: part(middle, length),
    yard: part(0, 60),
  }
}

fn Lot.across_road(self) -> Lot {
  Lot {
    whole: across_road(@whole),
    front: across_road(@front),
    back: across_road(@back),
    yard: across_road(@yard),
  }
}

fn across_road(plot: Rect) -> Rect { Rect { ..plot, south: -plot.north, north: -plot.south } }
