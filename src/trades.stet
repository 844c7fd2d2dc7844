// One farm's side of a suggested swap: it gives a parcel, and gets one.
//
// What a farm makes depends on its own strips alone. So each side can be priced by itself, once,
// however many swaps it's part of.
import ./books
import ./fields { Field }
import ./game { Game }
import ./leases { Leases }
import ./valley { FarmId, StripId, Valley }
import ./ways

// One strip, with all of its tenant's strips that would have no way in without it.
pub data Parcel { tenant: FarmId, strips: List<StripId>, area: Int }

fn Parcel.new(leases: Leases, strip: StripId) -> Parcel {
  valley = leases.valley
  var strips: List<StripId> = [strip]
  if leases.ways.any(way => way.has(strip) and way.last() != strip) {
    var tenants = copy leases.tenants
    tenants[strip] = valley.farm_count()  // No farm has this number.
    ways_left = ways.find_ways(valley, tenants)
    strips = valley.strip_ids().filter(other => other == strip or ways_left[other].is_empty())
  }

  Parcel { tenant: leases.tenants[strip], strips, area: valley.area_of(strips) }
}

// A parcel's place in `Market.parcels`.
pub type ParcelId = Size

// The parcels of the farms that have players. `gains[given][got]` is how much the margin of the
// first parcel's tenant would rise, before rent. It's there only if that farm would do the trade.
pub data Market { parcels: List<Parcel>, gains: List<Map<ParcelId, Int>> }

pub fn Market.new(game: Game) -> Market {
  leases = game.leases
  played = leases.valley.farm_ids().filter(farm => game.players[farm] is not none)
  parcels = played.flat_map(farm => leases.held_by(farm)).map(strip => Parcel(leases, strip))

  var gains = List.filled(parcels.size, Map<ParcelId, Int>())
  for farm in played {
    holding = Holding(game, farm)
    for got_id, got in parcels {
      if got.tenant == farm { continue }

      beside = holding.strips_beside(leases.valley, got)
      for given_id, given in parcels {
        if given.tenant == farm and holding.would_trade(given, got, beside) {
          gains[given_id][got_id] = holding.gain(leases.valley, given, got, beside)
        }
      }
    }
  }

  Market { parcels, gains }
}

// A farm's land as it is now.
type Holding {
  farm: FarmId,
  strips: List<StripId>,
  fields: List<Field>,
  area: Int,
  starting_area: Int,
}

fn Holding.new(game: Game, farm: FarmId) -> Holding {
  (valley, strips) = (game.leases.valley, game.leases.held_by(farm))
  Holding {
    farm,
    strips,
    fields: fields.survey_farm(valley, farm, strips),
    area: valley.area_of(strips),
    starting_area: valley.area_of(game.dealt.held_by(farm)),
  }
}

fn Holding.strips_beside(self, valley: Valley, parcel: Parcel) -> List<StripId> {
  @strips.filter(strip => parcel.strips.any(other => valley.are_adjoining(strip, other)))
}

// `beside` has the farm's strips that adjoin the parcel that it gets.
//
// Such a trade strands nothing. The strips that are kept don't need the parcel that's given, and
// one of them leads to the parcel that's got, which is all in one piece.
fn Holding.would_trade(self, given: Parcel, got: Parcel, beside: [StripId]) -> Bool {
  beside.any(strip => not given.strips.has(strip))
    and stays_about_its_size(@starting_area, @area, @area - given.area + got.area)
}

fn stays_about_its_size(start: Int, now: Int, after: Int) -> Bool {
  90 * start <= 100 * after <= 110 * start or (after - start).abs() <= (now - start).abs()
}

// Fields are charged one by one, so this prices just those that the trade changes. A farm may have
// hundreds of others.
fn Holding.gain(self, valley: Valley, given: Parcel, got: Parcel, beside: [StripId]) -> Int {
  var before = List<StripId>()
  for field in @fields {
    if field.strips.has(given.strips[0]) or field.strips.any(strip => beside.has(strip)) {
      before.extend(field.strips)
    }
  }

  after = before.filter(strip => not given.strips.has(strip)) + got.strips
  @margin_on(valley, after) - @margin_on(valley, before)
}

fn Holding.margin_on(self, valley: Valley, strips: [StripId]) -> Int {
  books.farm_account(valley, @farm, strips, rent: 0, weather: :fair).margin
}
