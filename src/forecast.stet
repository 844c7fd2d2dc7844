// What a swap would be worth to each of its parties, so that they can settle on a fair rent.
import json { Json }
import ./books { FarmAccount, farm_accounts }
import ./game { Game }
import ./swap { Terms }
import ./valley { FarmId }

// Every farm's account if the season ended now, in fair weather.
pub fn outlook(game: Game) -> List<FarmAccount> {
  farm_accounts(game.leases, game.rent_roll, :fair)
}

// How much each line of a farm's outlook would rise.
pub data Effect is Json {
  farm: FarmId,
  fields: Int,
  harvest_kg: Int,
  travel_cost: Int,
  turning_cost: Int,
  rent: Int,
  margin: Int,
}

// Fails with a `swap.Refusal` if the terms can't be carried out.
pub fn effects(terms: Terms, game: Game) -> List<Effect> {
  claim succeeds == terms.are_possible(game)
  claim if succeeds { result.map(effect => effect.farm) == terms.parties() }
  claim if succeeds {
    every effect in result {
      outlook(terms.applied_to(game))[effect.farm].margin
        == outlook(game)[effect.farm].margin + effect.margin
    }
  }

  (after, before) = (outlook(terms.applied_to(game)), outlook(game))
  terms.parties().map(farm => {
    (was, now) = (before[farm], after[farm])
    Effect {
      farm,
      fields: now.fields.size - was.fields.size,
      harvest_kg: now.harvest_kg - was.harvest_kg,
      travel_cost: now.travel_cost - was.travel_cost,
      turning_cost: now.turning_cost - was.turning_cost,
      rent: now.rent - was.rent,
      margin: now.margin - was.margin,
    }
  })
}

// The terms are possible in both games, and are forecast to do no less for these farms in the
// later.
pub spec fn keeps_its_worth(terms: Terms, farms: [FarmId], earlier: Game, later: Game) -> Bool {
  opaque

  terms.are_possible(earlier)
    and terms.are_possible(later)
    and if effects(terms, earlier) returns was and effects(terms, later) returns now {
      every i, effect in now { not farms.has(effect.farm) or effect.margin >= was[i].margin }
    }
}
