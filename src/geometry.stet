// Points and rectangles on the map, where x grows to the east and y to the north.
import json { Json }

// The largest valley is a few kilometers across.
pub type Meters = Int where -100_000 <= it <= 100_000

pub data Point is Json { x: Meters, y: Meters }

pub data Rect is Json { west: Meters, south: Meters, east: Meters, north: Meters }
  where west < east, south < north

pub fn Rect.width(self) -> Int { @east - @west }

pub fn Rect.height(self) -> Int { @north - @south }

pub fn Rect.area(self) -> Int { @width() * @height() }

pub fn Rect.center(self) -> Point { Point { x: (@west + @east) / 2, y: (@south + @north) / 2 } }

// How much of this rectangle's east edge is the other's west edge.
pub fn Rect.border_to_east(self, other: Rect) -> Int {
  if @east != other.west { return 0 }
  max(min(@north, other.north) - max(@south, other.south), 0)
}

// How much of this rectangle's north edge is the other's south edge.
pub fn Rect.border_to_north(self, other: Rect) -> Int {
  if @north != other.south { return 0 }
  max(min(@east, other.east) - max(@west, other.west), 0)
}

// Whether the two share some length of border. A tractor can't cross where only corners meet.
pub fn Rect.adjoins(self, other: Rect) -> Bool {
  claim result
    == (((@east == other.west or other.east == @west)
        and @south < other.north
        and other.south < @north)
      or ((@north == other.south or other.north == @south)
        and @west < other.east
        and other.west < @east))

  @border_to_east(other) > 0
    or @border_to_north(other) > 0
    or other.border_to_east(self) > 0
    or other.border_to_north(self) > 0
}
