// How a tenant gets to each strip: from a lane, and then over their own land alone.
import ./valley { FarmId, StripId, Valley }

// The strips that a tractor drives onto in turn, from the lane to the one that it's going to.
pub type Way = List<StripId>

pub spec fn is_way_in(valley: Valley, tenants: [FarmId], way: [StripId], strip: Int) -> Bool {
  tenants.size == valley.strips.size
    and way.size > 0
    and (every step in way { step < tenants.size })
    and way[way.size - 1] == strip
    and (any lane in valley.lanes { lane.adjoins(valley.strips[way[0]].bounds) })
    and (every step in way { tenants[step] == tenants[strip] })
    and every i in 1..way.size {
      valley.strips[way[i - 1]].bounds.adjoins(valley.strips[way[i]].bounds)
    }
}

pub spec fn strands_nothing(valley: Valley, tenants: [FarmId]) -> Bool {
  every strip in 0..tenants.size {
    any way: Way { is_way_in(valley, tenants, way, strip) }
  }
}

// Whether a tractor may drive straight from one strip onto the other.
pub fn are_joined(valley: Valley, tenants: [FarmId], a: StripId, b: StripId) -> Bool {
  require tenants.size == valley.strips.size, a < tenants.size, b < tenants.size

  tenants[a] == tenants[b] and valley.strips[a].bounds.adjoins(valley.strips[b].bounds)
}

// Returns a way in to each strip, or an empty list for a strip that has none.
pub fn find_ways(valley: Valley, tenants: [FarmId]) -> List<Way> {
  require tenants.size == valley.strips.size
  claim result.size == tenants.size
  claim are_sound(valley, tenants, result)
  claim reach_lanes(valley, result)
  claim every strip in 0..tenants.size { is_settled(valley, tenants, result, strip) }

  var ways = List<Way>()
  for id, strip in valley.strips {
    ways.push(if valley.is_beside_lane(strip.bounds) { [id] } else { [] })
  }

  loop {
    (reached, next) = next_step(valley, tenants, ways) else return ways
    ways[next] = ways[reached] + [next]
  }
}

// Finds a strip that has a way in, and one joined to it that has none yet.
fn next_step(valley: Valley, tenants: [FarmId], ways: [Way]) -> (StripId, StripId)? {
  require tenants.size == valley.strips.size, ways.size == tenants.size
  claim match result {
    some((reached, next)) => reached < ways.size
      and next < ways.size
      and ways[reached].size > 0
      and are_joined(valley, tenants, reached, next)
    none => every strip in 0..ways.size { is_settled(valley, tenants, ways, strip) }
  }

  for next, way in ways {
    if not way.is_empty() { continue }
    for reached, other in ways {
      if not other.is_empty() and are_joined(valley, tenants, reached, next) {
        return (reached, next)
      }
    }
  }

  none
}

spec fn are_sound(valley: Valley, tenants: [FarmId], ways: [Way]) -> Bool {
  every strip, way in ways { way.size == 0 or is_way_in(valley, tenants, way, strip) }
}

// Every strip beside a lane has been given a way.
spec fn reach_lanes(valley: Valley, ways: [Way]) -> Bool {
  ways.size <= valley.strips.size and every strip, way in ways {
    way.size > 0 or not valley.is_beside_lane(valley.strips[strip].bounds)
  }
}

// The strip has been given a way, or no strip that's joined to it has.
spec fn is_settled(valley: Valley, tenants: [FarmId], ways: [Way], strip: StripId) -> Bool {
  ways[strip].size > 0 or every other, way in ways {
    way.size == 0
      or tenants[other] != tenants[strip]
      or not valley.strips[other].bounds.adjoins(valley.strips[strip].bounds)
  }
}

// A strip is never called stranded if there's any way in to it.
pub proof fn no_way_is_missed(valley: Valley, tenants: List<FarmId>, way: Way, strip: StripId) {
  require is_way_in(valley, tenants, way, strip)
  claim find_ways(valley, tenants)[strip].size > 0

  follow(valley, tenants, find_ways(valley, tenants), way, way.size - 1)
}

proof fn follow(valley: Valley, tenants: [FarmId], ways: [Way], way: [StripId], at: Size) {
  require at < way.size, is_way_in(valley, tenants, way, way[way.size - 1])
  require ways.size == tenants.size, reach_lanes(valley, ways)
  require every strip in 0..ways.size { is_settled(valley, tenants, ways, strip) }
  claim ways[way[at]].size > 0

  if at > 0 { follow(valley, tenants, ways, way, at - 1) }
}
