// What a swap would be worth to each of its parties, so that they can settle on a fair rent.
import json { Json }
import ./books { FarmAccount, farm_accounts }
import ./game { Game }
import ./swap { Terms }
import ./valley { FarmId }

// Every farm's account if the season ended now, in fair weather.
pub fn outlook(game: Game) -> List<FarmAccount> {
  farm_accounts(game.leases, game.rent_roll, :fair)
}

// How much each line of a farm's outlook would rise.
pub data Effect is Json {
  farm: FarmId,
  fields: Int,
  harvest_kg: Int,
  travel_cost: Int,
  turning_cost: Int,
  rent: Int,
  margin: Int,
}

// Fails with a `swap.Refusal` if the terms can't be carried out.
pub fn effects(terms: Terms, game: Game) -> List<Effect> {
  claim succeeds == terms.are_possible(game)
  claim if succeeds { result.map(effect => effect.farm) == terms.parties() }
  claim if succeeds {
    every effect in result {
      outlook(terms.applied_to(game))[effect.farm].margin
        == outlook(game)[effect.farm].margin + effect.margin
    }
  }

  (after, before) = (outlook(terms.applied_to(game)), outlook(game))
  terms.parties().map(farm => {
    (was, now) = (before[farm], after[farm])
    Effect {
      farm,
      fields: now.fields.size - was.fields.size,
      harvest_kg: now.harvest_kg - was.harvest_kg,
      travel_cost: now.travel_cost - was.travel_cost,
      turning_cost: now.turning_cost - was.turning_cost,
      rent: now.rent - was.rent,
      margin: now.margin - was.margin,
    }
  })
}

// ## What one swap does to another

// A game with its outlook, which is worked out once however many swaps are weighed against it.
pub type Baseline { pub readonly game: Game, accounts: List<FarmAccount> }
  claim identical(@accounts, outlook(@game))

pub fn Baseline.new(game: Game) -> Baseline { Baseline { game, accounts: outlook(game) } }

// How much higher the farm's margin is in the other game.
fn Baseline.rise_in(self, other: Game, farm: FarmId) -> Int {
  (held, rent) = (other.leases.held_by(farm), other.rent_roll.net[farm])
  books.farm_account(other.leases.valley, farm, held, rent, :fair).margin - @accounts[farm].margin
}

// Whether the terms are impossible in either game, or would do less for one of these farms in the
// later. Hundreds of swaps may be weighed in one change, so this prices no other farm.
pub fn is_spoiled(terms: Terms, farms: [FarmId], before: Baseline, after: Baseline) -> Bool {
  claim result or keeps_its_worth(terms, farms, before.game, after.game)
  claim if effects(terms, before.game) returns _ and effects(terms, after.game) returns _ {
    result != keeps_its_worth(terms, farms, before.game, after.game)
  }

  now = terms.applied_to(after.game) catch _ { return true }
  was = terms.applied_to(before.game) catch _ { return true }
  terms.parties()
    .any(farm => farms.has(farm) and after.rise_in(now, farm) < before.rise_in(was, farm))
}

// The terms are possible in both games, and are forecast to do no less for these farms in the
// later.
pub spec fn keeps_its_worth(terms: Terms, farms: [FarmId], before: Game, after: Game) -> Bool {
  opaque

  terms.are_possible(before)
    and terms.are_possible(after)
    and if effects(terms, before) returns was and effects(terms, after) returns now {
      every i, effect in now { not farms.has(effect.farm) or effect.margin >= was[i].margin }
    }
}
