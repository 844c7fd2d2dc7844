// Finds the swaps among two or three farms that leave each of them better off.
import json { Json }
import ./forecast { Effect }
import ./game { Game }
import ./leases { Move }
import ./rounds
import ./shares { Gain, Gains }
import ./swap { Refusal, Terms }
import ./trades { Market, ParcelId }
import ./valley { FarmId, StripId }

const least_share = 10

// How many suggestions may be asked for.
pub type Limit = Int where 1 <= it <= 200
pub const default_limit = 10

// `farm` has to be in each swap, and none may move a strip in `keep`. If they're wanted `together`,
// no farm is in two of them.
pub data Wanted {
  farm: FarmId? = none,
  keep: List<StripId> = [],
  together: Bool = false,
  limit: Limit = default_limit,
}

pub data Suggestion is Json { terms: Terms, changes: List<Effect> }

// The best swaps that are wanted, best first. Fails with a `Refusal`.
pub fn suggest(game: Game, wanted: Wanted) -> List<Suggestion> {
  claim if succeeds {
    every found in result {
      found.terms.are_possible(game)
        and found.changes == forecast.effects(found.terms, game)
        and are_fair(found.changes)
        and shares.go_one_way(found.terms.rents)
    }
  }

  claim if succeeds and wanted.together { rounds.is_round(result.map(found => found.terms), game) }

  if game.is_over() { fail Refusal.game_over }
  if wanted.farm is some(farm) and farm >= game.players.size { fail Refusal.no_such_farm(farm) }
  for strip in wanted.keep {
    if strip >= game.leases.tenants.size { fail Refusal.no_such_strip(strip) }
  }

  choose(ranked_candidates(Market(game)), wanted).map(candidate => Suggestion(candidate, game))
}

// Each margin rises by the share, which is at least 10 crowns, or by one crown more.
spec fn are_fair(changes: [Effect]) -> Bool {
  if changes.size < 2 { return false }
  share = changes.sum(change => change.margin) / changes.size
  share >= 10 and every change in changes { share <= change.margin <= share + 1 }
}

// A swap that the search has found, with its moves in the order of their strips.
data Candidate { moves: List<Move>, gains: Gains }

// Each parcel's tenant gives it up for the next one in the ring.
fn Candidate.new(market: Market, ring: [ParcelId]) -> Candidate {
  var moves = List<Move>(), gains = List<Gain>()
  for i, given in ring {
    got = ring[(i + 1) % ring.size]
    (farm, parcel) = (market.parcels[given].tenant, market.parcels[got])
    for strip in parcel.strips { moves.push(Move { strip, from: parcel.tenant, to: farm }) }
    gains.push(Gain { farm, crowns: market.gains[given][got] })
  }

  Candidate {
    moves: moves.sorted_by(move => move.strip),
    gains: gains.sorted_by(gain => gain.farm),
  }
}

fn Candidate.share(self) -> Int { shares.share_of(@gains) }

fn Candidate.includes(self, farm: FarmId) -> Bool { @gains.any(gain => gain.farm == farm) }

fn Candidate.shares_farm_with(self, other: Candidate) -> Bool {
  @gains.any(gain => other.includes(gain.farm))
}

fn ranked_candidates(market: Market) -> List<Candidate> {
  claim every candidate in result { candidate.share() >= least_share }

  var found = List<Candidate>()
  for_each_ring(market, ring => {
    candidate = Candidate(market, ring)
    if candidate.share() >= least_share { found.push(candidate) }
  })

  found.sort_by(candidate => {
    (-candidate.share(), candidate.gains.size, candidate.moves.map(move => (move.strip, move.to)))
  })

  found
}

// Visits each ring of two or three trades once, starting from its lowest-numbered farm.
fn for_each_ring(market: Market, visit: fn([ParcelId])) {
  for first, parcel in market.parcels {
    for second, _ in market.gains[first] {
      if market.parcels[second].tenant < parcel.tenant { continue }

      if market.gains[second].has(first) { visit([first, second]) }
      for third, _ in market.gains[second] {
        if market.parcels[third].tenant > parcel.tenant and market.gains[third].has(first) {
          visit([first, second, third])
        }
      }
    }
  }
}

fn choose(ranked: [Candidate], wanted: Wanted) -> List<Candidate> {
  claim every candidate in result { ranked.has(candidate) }
  claim if wanted.together {
    every i in 0..result.size {
      every j in 0..i { not result[j].shares_farm_with(result[i]) }
    }
  }

  kept = Set.of(wanted.keep)
  var chosen = List<Candidate>()
  for candidate in ranked {
    if chosen.size == wanted.limit { break }
    if wanted.farm is some(farm) and not candidate.includes(farm) { continue }
    if candidate.moves.any(move => kept.has(move.strip)) { continue }
    if wanted.together and chosen.any(other => other.shares_farm_with(candidate)) { continue }
    chosen.push(candidate)
  }

  chosen
}

// The search takes shortcuts, so what it finds is checked against the game's own forecast.
fn Suggestion.new(candidate: Candidate, game: Game) -> Suggestion {
  proved require candidate.share() >= least_share
  claim result.terms.are_possible(game) and result.changes == forecast.effects(result.terms, game)
  claim are_fair(result.changes) and shares.go_one_way(result.terms.rents)
  claim every farm: FarmId { result.terms.names(farm) == candidate.includes(farm) }

  terms = Terms { moves: candidate.moves, rents: shares.even_out(candidate.gains) }
  changes = forecast.effects(terms, game) catch _ { panic("the search finds only possible swaps") }
  if changes.map(change => change.farm) != candidate.gains.map(gain => gain.farm)
      or changes.map(change => change.margin) != shares.fair_rises(candidate.gains) {
    panic("the search prices a swap as its forecast does")
  }

  Suggestion { terms, changes }
}
