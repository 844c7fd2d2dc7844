// What each farm harvests, pays and keeps in one season. Money is in whole crowns, and each amount
// is rounded down field by field.
import json { Json }
import ./fields { Field }
import ./leases { Leases }
import ./rents { RentRoll }
import ./valley { FarmId, Soil, StripId, Valley }

pub type Weather = dry | fair | wet
pub Weather is Json

table kg_per_hectare(soil: Soil, weather: Weather) -> Int {
  :loam | :fair         => 8_000
  :loam | :dry or :wet  => 7_500
  :clay | :dry or :fair => 7_000
  :clay | :wet          => 6_000
  :sand | :dry          => 5_000
  :sand | :fair         => 6_000
  :sand | :wet          => 6_500
}

const hectare = 10_000  // square meters
const price_per_tonne = 200
const growing_cost_per_hectare = 500
const round_trips_per_field = 10
const cost_per_km = 10
const cost_per_turn = 6

pub data FieldAccount {
  field: Field,
  harvest_kg: Int,
  sales: Int,
  growing_cost: Int,
  travel_cost: Int,
  turning_cost: Int,
}

fn field_account(valley: Valley, field: Field, weather: Weather) -> FieldAccount {
  strips = field.strips.map(strip => valley.strips[strip])
  harvest_kg =
    strips.sum(strip => strip.bounds.area() * kg_per_hectare(strip.soil, weather)) / hectare
  FieldAccount {
    field,
    harvest_kg,
    sales: harvest_kg * price_per_tonne / 1_000,
    growing_cost: field.area * growing_cost_per_hectare / hectare,
    travel_cost: 2 * round_trips_per_field * field.distance * cost_per_km / 1_000,
    turning_cost: field.turns * cost_per_turn,
  }
}

pub data FarmAccount {
  farm: FarmId,
  harvest_kg: Int,
  sales: Int,
  growing_cost: Int,
  travel_cost: Int,
  turning_cost: Int,
  rent: Int,  // received, less paid
  margin: Int,
  fields: List<FieldAccount>,
}

// A farm's account if it held these strips. Nothing that another farm holds comes into it.
pub fn farm_account(
  valley: Valley,
  farm: FarmId,
  held: [StripId],
  rent: Int,
  weather: Weather,
) -> FarmAccount {
  claim result.farm == farm and result.rent == rent and adds_up(result)
  claim totals_its_fields(result)
  claim every strip: StripId { times_listed(result.fields, strip) == held.count_of(strip) }

  worked =
    fields.survey_farm(valley, farm, held).map(field => field_account(valley, field, weather))
  sales = worked.sum(field => field.sales)
  growing_cost = worked.sum(field => field.growing_cost)
  travel_cost = worked.sum(field => field.travel_cost)
  turning_cost = worked.sum(field => field.turning_cost)
  FarmAccount {
    farm,
    harvest_kg: worked.sum(field => field.harvest_kg),
    sales,
    growing_cost,
    travel_cost,
    turning_cost,
    rent,
    margin: sales - growing_cost - travel_cost - turning_cost + rent,
    fields: worked,
  }
}

// All that comes in is either spent or kept.
pub spec fn adds_up(account: FarmAccount) -> Bool {
  account.sales + account.rent
    == account.growing_cost + account.travel_cost + account.turning_cost + account.margin
}

pub spec fn totals_its_fields(account: FarmAccount) -> Bool {
  account.harvest_kg == account.fields.sum(field => field.harvest_kg)
    and account.sales == account.fields.sum(field => field.sales)
    and account.growing_cost == account.fields.sum(field => field.growing_cost)
    and account.travel_cost == account.fields.sum(field => field.travel_cost)
    and account.turning_cost == account.fields.sum(field => field.turning_cost)
}

// Each strip is in one field of its tenant's account, once, and in no other account.
pub spec fn charge_each_strip_once(accounts: [FarmAccount], leases: Leases) -> Bool {
  accounts.size == leases.valley.yards.size and every farm, account in accounts {
    account.farm == farm and every strip: StripId {
      times_listed(account.fields, strip) == Int(leases.tenants.get(strip) == farm)
    }
  }
}

spec fn times_listed(worked: [FieldAccount], strip: StripId) -> Int {
  worked.sum(account => account.field.strips.count_of(strip))
}

// Every farm's account, in the order of their ids.
pub fn farm_accounts(leases: Leases, rent_roll: RentRoll, weather: Weather) -> List<FarmAccount> {
  require rent_roll.net.size == leases.valley.farm_count()
  claim result.map(account => account.rent) == rent_roll.net
  claim result.sum(account => account.rent) == 0
  claim every farm, account in result {
    account.farm == farm and adds_up(account) and totals_its_fields(account)
  }

  claim charge_each_strip_once(result, leases)
  claim every farm, account in result {
    identical(
      account,
      farm_account(leases.valley, farm, leases.held_by(farm), rent_roll.net[farm], weather),
    )
  }

  leases.valley.farm_ids().map(farm => {
    farm_account(leases.valley, farm, leases.held_by(farm), rent_roll.net[farm], weather)
  })
}
