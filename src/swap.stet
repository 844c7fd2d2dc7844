// A swap among two or more farms, from its proposal to the consent that makes it happen.
import json { Json }
import server/store
import ./game { Game }
import ./leases { Move, Stranded }
import ./rents { Rent }
import ./valley { FarmId, StripId }
import ./ways

// This bounds what a proposal stores. Any balance among 30 farms can be struck with 29 rents.
pub type Rents = List<Rent> where it.size <= 100

pub data Terms is Json { moves: List<Move>, rents: Rents = [] }

// A party is any farm that would give or get a strip, or pay or receive rent.
pub fn Terms.parties(self) -> List<FarmId> {
  claim every farm: FarmId { result.has(farm) == @names(farm) }

  var farms = List<FarmId>()
  for move in @moves {
    farms.push_unique(move.from)
    farms.push_unique(move.to)
  }

  for rent in @rents {
    farms.push_unique(rent.payer)
    farms.push_unique(rent.payee)
  }

  farms.sorted()
}

pub spec fn Terms.names(self, farm: FarmId) -> Bool {
  @moves.any(move => move.from == farm or move.to == farm)
    or @rents.any(rent => rent.payer == farm or rent.payee == farm)
}

// No farm is a party to both.
pub spec fn Terms.is_apart_from(self, other: Terms) -> Bool {
  every farm: FarmId { not (@names(farm) and other.names(farm)) }
}

pub fn Terms.has_same_parties(self, other: Terms) -> Bool {
  claim result == every farm: FarmId { @names(farm) == other.names(farm) }

  (ours, theirs) = (@parties(), other.parties())
  ours.all(farm => theirs.has(farm)) and theirs.all(farm => ours.has(farm))
}

pub type Refusal =
  | game_over
  | no_moves
  | strip_named_twice
  | same_farm
  | no_such_farm(FarmId)
  | no_such_strip(StripId)
  | not_tenant(Move)
  | no_way_in(List<StripId>)
  | not_a_party
  | not_open(Status)
  | rents_changed
  | not_proposer
  | parties_changed

// The game as it would be if these terms were carried out. Fails with a `Refusal` if they can't be.
pub fn Terms.applied_to(self, game: Game) -> Game {
  claim succeeds == @are_possible(game)
  claim if succeeds {
    @were_carried_out(game, result) and game.differs_only_in_holdings(result)
  }

  if game.is_over() { fail Refusal.game_over }
  if @moves.is_empty() { fail Refusal.no_moves }
  if not leases.are_distinct(@moves) { fail Refusal.strip_named_twice }
  for rent in @rents { check_farms(game, rent.payer, rent.payee) }
  for move in @moves {
    check_farms(game, move.from, move.to)
    tenant = game.leases.tenants.get(move.strip) else fail Refusal.no_such_strip(move.strip)
    if tenant != move.from { fail Refusal.not_tenant(move) }
  }

  new_leases = game.leases.after(@moves) catch Stranded(e) { fail Refusal.no_way_in(e.strips) }
  Game { ..game, leases: new_leases, rent_roll: game.rent_roll.after(@rents) }
}

fn check_farms(game: Game, giver: FarmId, taker: FarmId) {
  if max(giver, taker) >= game.players.size { fail Refusal.no_such_farm(max(giver, taker)) }
  if giver == taker { fail Refusal.same_farm }
}

// All that a swap needs, apart from consent.
pub spec fn Terms.are_possible(self, game: Game) -> Bool {
  opaque

  farm_count = game.players.size
  game.season <= game.season_count
    and @moves.size > 0
    and leases.are_distinct(@moves)
    and (every move in @moves {
      game.leases.tenants.get(move.strip) == move.from
        and move.to != move.from
        and move.to < farm_count
    })
    and (every rent in @rents {
      rent.payer != rent.payee and rent.payer < farm_count and rent.payee < farm_count
    })
    and ways.strands_nothing(game.leases.valley, game.leases.tenants_after(@moves))
}

pub spec fn Terms.were_carried_out(self, before: Game, after: Game) -> Bool {
  opaque
  leases.are_distinct(@moves)
    and leases.differ_by(before.leases, after.leases, @moves)
    and rents.differ_by(before.rent_roll, after.rent_roll, @rents)
}

// lapse.stet says when a swap lapses.
pub type Status = open | agreed | declined | lapsed
pub Status is Json

pub type Swap {
  pub readonly proposer: FarmId,
  pub readonly terms: Terms,
  pub readonly consents: List<FarmId> = [],
  pub readonly status: Status = :open,
  pub readonly has_changed_rents: Bool = false,
}
  // allow(slow-guard): there's at most one consent for each farm.
  claim if @status is :agreed {
    (every move in @terms.moves { @consents.has(move.from) and @consents.has(move.to) })
      and every rent in @terms.rents { @consents.has(rent.payer) and @consents.has(rent.payee) }
  }

pub Swap is store.Row
pub Swap is Equal

// To propose a swap is to consent to it.
pub fn Swap.propose(proposer: FarmId, take terms: Terms, game: Game) -> Swap {
  claim succeeds == (terms.names(proposer) and terms.are_possible(game))
  claim if succeeds { result.status is :open and result.consents == [proposer] }
  claim if succeeds { result.proposer == proposer and result.terms == terms }

  _ = terms.applied_to(game)
  if not terms.parties().has(proposer) { fail Refusal.not_a_party }
  Swap { proposer, terms, consents: [proposer] }
}

// Adds a party's consent, and carries the swap out if that was the last one needed. `seen` is the
// rents that it's consenting to. Those can go unsaid only if the swap has never had any others.
pub fn Swap.consent(edit self, farm: FarmId, edit game: Game, seen: Rents? = none) {
  claim @terms == old @terms and @proposer == old @proposer
  claim @has_changed_rents == old @has_changed_rents
  claim if fails { identical(self, old self) }
  claim every other in @consents { other == farm or (old @consents).has(other) }

  // A party can consent to the rents of any open swap that's still possible, and no consent is
  // lost.
  claim succeeds
    == (old @status is :open
      and @terms.names(farm)
      and @terms.are_possible(old game)
      and (seen == @terms.rents or (seen is none and not @has_changed_rents)))
  claim if succeeds {
    @consents.has(farm) and every other in old @consents { @consents.has(other) }
  }

  // The last consent carries the swap out, and any other leaves it open.
  claim if succeeds {
    if every party: FarmId { @consents.has(party) or not @terms.names(party) } {
      @status is :agreed
    } else {
      @status is :open
    }
  }

  // The swap happens in full and only once, or the game is left as it was.
  claim if succeeds and @status is :agreed {
    old @status is :open
      and @terms.were_carried_out(old game, game)
      and (old game).differs_only_in_holdings(game)
  } else {
    identical(game, old game)
  }

  // No farm loses a strip, gains one or has its rent changed unless it has consented.
  claim every strip, tenant in game.leases.tenants {
    (old game).leases.tenants.get(strip) is some(was)
      and (tenant == was or (@consents.has(was) and @consents.has(tenant)))
  }

  claim every other, net in game.rent_roll.net {
    (old game).rent_roll.net.get(other) == net or @consents.has(other)
  }

  // Whatever the proposer has done since, a farm that names rents isn't charged any others.
  claim if seen is some(named) {
    game.rent_roll == (old game).rent_roll
      or rents.differ_by((old game).rent_roll, game.rent_roll, named)
  }

  @check_may_answer(farm)
  is_for_these_rents = if seen is some(named) {
    named == @terms.rents
  } else {
    not @has_changed_rents
  }

  if not is_for_these_rents { fail Refusal.rents_changed }

  // The game may have changed since this swap was proposed.
  swapped = @terms.applied_to(game)
  @consents.push_unique(farm)
  if @terms.parties().all(party => @consents.has(party)) {
    @status = :agreed
    game = swapped
  }
}

// Replaces the rents. The proposer consents to the new ones, and the others have to do so afresh.
pub fn Swap.change_rents(edit self, farm: FarmId, new_rents: Rents, game: Game) {
  claim succeeds
    == (farm == old @proposer
      and old @status is :open
      and Terms { ..old @terms, rents: new_rents }.are_possible(game)
      and Terms { ..old @terms, rents: new_rents }.has_same_parties(old @terms))
  claim @proposer == old @proposer and @status == old @status and @terms.moves == (old @terms).moves
  claim if succeeds and new_rents != (old @terms).rents {
    @terms.rents == new_rents and @consents == [farm] and @has_changed_rents
  } else {
    identical(self, old self)
  }

  @check_may_change_rents(farm)
  terms = Terms { ..@terms, rents: new_rents }
  _ = terms.applied_to(game)
  if not terms.has_same_parties(@terms) { fail Refusal.parties_changed }

  // A request that's sent twice mustn't drop the consents that were given in between.
  if new_rents == @terms.rents { return }
  @terms = terms
  @consents = [farm]
  @has_changed_rents = true
}

pub fn Swap.check_may_change_rents(self, farm: FarmId) {
  if farm != @proposer { fail Refusal.not_proposer }
  if @status is not :open { fail Refusal.not_open(@status) }
}

// Any party may call off an open swap, even one that has consented to it.
pub fn Swap.decline(edit self, farm: FarmId) {
  claim succeeds == (old @status is :open and @terms.names(farm))
  claim if succeeds { @status is :declined } else { identical(self, old self) }

  @check_may_answer(farm)
  @status = :declined
}

pub fn Swap.lapse(edit self) {
  require @status is :open

  @status = :lapsed
}

fn Swap.check_may_answer(self, farm: FarmId) {
  if not @terms.parties().has(farm) { fail Refusal.not_a_party }
  if @status is not :open { fail Refusal.not_open(@status) }
}
