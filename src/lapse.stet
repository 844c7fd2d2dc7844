// When an open swap lapses, which is when something that its parties relied on has changed.
// `State.lapse_swaps` applies this to a game's saved swaps.
import ./books { FarmAccount }
import ./forecast { effects, keeps_its_worth, outlook }
import ./game { Game }
import ./swap { Swap, Terms }
import ./valley { FarmId }

// What has just happened in a game. `earlier` and `later` are that game on either side of a swap.
pub type Event =
  | season_ended
  | farm_vacated(FarmId)
  | swap_agreed(earlier: Baseline, later: Baseline)

pub fn Event.makes_lapse(self, swap: Swap) -> Bool {
  match self {
    // Its parties consented for more seasons than are now left.
    :season_ended => true
    // The farm's next player hasn't consented to it.
    :farm_vacated(farm) => swap.terms.parties().has(farm)
    :swap_agreed(earlier, later) => is_spoiled(swap.terms, swap.consents, earlier, later)
  }
}

// Whether the terms are impossible in either game, or would do less for one of these farms in the
// later. They're impossible there if one of their strips has moved. Hundreds of swaps may be
// weighed in one change, so this prices just these farms, where `effects` would price them all.
fn is_spoiled(terms: Terms, farms: [FarmId], earlier: Baseline, later: Baseline) -> Bool {
  // A swap that's spared keeps its worth. `open_swaps_keep_their_worth` in rules.stet rests on
  // this, so it has no condition.
  claim result or keeps_its_worth(terms, farms, earlier.game, later.game)

  // Always returning true would meet the first claim, so this one rules out a needless lapse. It
  // needs both forecasts to return, since `keeps_its_worth` compares no margins otherwise.
  claim if effects(terms, earlier.game) returns _ and effects(terms, later.game) returns _ {
    result != keeps_its_worth(terms, farms, earlier.game, later.game)
  }

  later_with_terms = terms.applied_to(later.game) catch _ { return true }
  earlier_with_terms = terms.applied_to(earlier.game) catch _ { return true }
  terms.parties().any(farm => {
    farms.has(farm)
      and later.rise_in(later_with_terms, farm) < earlier.rise_in(earlier_with_terms, farm)
  })
}

// A game with its outlook, which is worked out once however many swaps are weighed against it.
pub type Baseline { pub readonly game: Game, accounts: List<FarmAccount> }
  claim identical(@accounts, outlook(@game))

pub fn Baseline.new(game: Game) -> Baseline { Baseline { game, accounts: outlook(game) } }

// How much higher the farm's margin is in the other game.
fn Baseline.rise_in(self, other: Game, farm: FarmId) -> Int {
  (held, rent) = (other.leases.held_by(farm), other.rent_roll.net[farm])
  books.farm_account(other.leases.valley, farm, held, rent, :fair).margin - @accounts[farm].margin
}
