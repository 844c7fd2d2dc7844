// The land, which stays the same for a whole game.
import json { Json }
import ./geometry { Rect }

// Strips and farms are numbered from 0, by their places in `Valley.strips` and `Valley.yards`.
pub type StripId = Size
pub type FarmId = Size

pub type Soil = loam | clay | sand
pub Soil is Json

pub data Strip { bounds: Rect, soil: Soil }

// One lane, the road, runs from west to east along y = 0. The others leave it to the north or the
// south, and are dead ends. Each farm has a yard beside a lane, where its tractor is kept.
pub data Valley { lanes: List<Rect>, yards: List<Rect>, strips: List<Strip> }

pub fn Valley.farm_count(self) -> Size { @yards.size }

pub fn Valley.is_beside_lane(self, plot: Rect) -> Bool { @lanes.any(lane => lane.adjoins(plot)) }

pub fn Valley.are_adjoining(self, a: StripId, b: StripId) -> Bool {
  @strips[a].bounds.adjoins(@strips[b].bounds)
}

pub fn Valley.area_of(self, ids: [StripId]) -> Int { ids.sum(id => @strips[id].bounds.area()) }

pub fn Valley.strip_ids(self) -> List<StripId> { List.filled_by(@strips.size, id => StripId(id)) }

pub fn Valley.farm_ids(self) -> List<FarmId> { List.filled_by(@yards.size, id => FarmId(id)) }
