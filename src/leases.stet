// Who holds each strip. The claims on `Leases` hold for every one that's ever made or read back.
import json { Json }
import ./valley { FarmId, StripId, Valley }
import ./ways { Way, find_ways, is_way_in, no_way_is_missed, strands_nothing }

pub type Leases {
  pub readonly valley: Valley,
  pub readonly tenants: List<FarmId>,
  pub readonly ways: List<Way>,
}
  // Every strip has exactly one tenant, which is one of the valley's farms.
  claim @tenants.size == @valley.strips.size
  claim every tenant in @tenants { tenant < @valley.yards.size }

  // Every strip has a way in for its tenant.
  claim @ways.size == @valley.strips.size
  claim every strip, way in @ways { is_way_in(@valley, @tenants, way, strip) }

pub Leases is Equal

// The ways aren't saved, since they can be found again.
pub data SavedLeases { valley: Valley, tenants: List<FarmId> }

pub Leases is StandIn {
  fn stand_in(self) -> SavedLeases { SavedLeases { valley: @valley, tenants: @tenants } }

  rejection = "must give each strip one tenant, who has a way in"

  fn from_stand_in(take saved: SavedLeases) -> Leases? {
    SavedLeases { valley, tenants } = take saved
    if not covers_valley(tenants, valley) { return none }
    Leases(valley, tenants) catch Stranded(_) { return none }
  }
}

fn covers_valley(tenants: [FarmId], valley: Valley) -> Bool {
  tenants.size == valley.strips.size and tenants.all(tenant => tenant < valley.farm_count())
}

// These strips would have no way in.
pub data Stranded { strips: List<StripId> }

pub fn Leases.new(take valley: Valley, take tenants: List<FarmId>) -> Leases {
  require covers_valley(tenants, valley)
  claim fails == find_ways(valley, tenants).any(way => way.is_empty())
  claim succeeds == strands_nothing(valley, tenants)
  claim if succeeds { result.valley == valley and result.tenants == tenants }

  ways = find_ways(valley, tenants)
  prove every strip in 0..tenants.size {
    every way: Way {
      if is_way_in(valley, tenants, way, strip) { ways[strip].size > 0 }
    }
  } by {
    no_way_is_missed(valley, tenants, way, strip)
  }

  if ways.any(way => way.is_empty()) {
    fail Stranded { strips: valley.strip_ids().filter(strip => ways[strip].is_empty()) }
  }

  Leases { valley, tenants, ways }
}

// A farm's strips, in the order of their ids.
pub fn Leases.held_by(self, farm: FarmId) -> List<StripId> {
  claim every strip: StripId { result.count_of(strip) == Int(@tenants.get(strip) == farm) }

  @valley.strip_ids().filter(strip => @tenants[strip] == farm)
}

// One strip's lease passing from one farm to another.
pub data Move is Json { strip: StripId, from: FarmId, to: FarmId }

// Whether the strip is the giver's to give, and the taker exists.
pub fn Leases.allows(self, move: Move) -> Bool {
  @tenants.get(move.strip) == move.from and move.to < @valley.farm_count()
}

pub fn are_distinct(moves: [Move]) -> Bool {
  every i in 0..moves.size {
    every j in 0..i { moves[i].strip != moves[j].strip }
  }
}

// The leases once all of these moves have been made at the same time. Fails with `Stranded`.
pub fn Leases.after(self, moves: [Move]) -> Leases {
  require are_distinct(moves), moves.all(move => @allows(move))
  claim succeeds == strands_nothing(@valley, @tenants_after(moves))
  claim if succeeds { differ_by(self, result, moves) }

  var tenants = @tenants
  for done, move in moves {
    invariant tenants == @tenants_after(moves[..done])

    tenants[move.strip] = move.to
  }

  Leases(@valley, tenants)
}

// Who would hold each strip after these moves.
pub spec fn Leases.tenants_after(self, moves: [Move]) -> [FarmId] {
  range_list(0, @tenants.size)
    .map(strip => moves.first_where(move => move.strip == strip)?.to else @tenants[strip])
}

// Every one of the moves was made, and no other strip changed hands.
pub spec fn differ_by(before: Leases, after: Leases, moves: [Move]) -> Bool {
  after.valley == before.valley
    and (every move in moves {
      before.tenants.get(move.strip) == move.from and after.tenants.get(move.strip) == move.to
    })
    and every strip, tenant in after.tenants {
      before.tenants.get(strip) == tenant or any move in moves { move.strip == strip }
    }
}
