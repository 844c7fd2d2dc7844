// One game: who is in it, who holds what, and which season it is.
import ./deal { Deal, FarmCount, deal }
import ./leases { Leases, Stranded }
import ./rents { RentRoll }
import ./valley { FarmId }

pub type Name = Text where 1 <= it.char_count() <= 100
pub type SeasonCount = Int where 1 <= it <= 100

// `players` has the member who plays each farm, or none while the farm is vacant.
pub data Game {
  name: Name,
  agent: Text,
  invitation: Text,
  players: List<Text?>,
  leases: Leases,
  rent_roll: RentRoll,
  dealt: Leases,  // the leases before any swap
  season_count: SeasonCount,
  season: Int = 1,
} where players.size == leases.valley.yards.size, rent_roll.net.size == players.size

// What the agent chooses.
pub data Setup { name: Name, farms: FarmCount, seasons: SeasonCount, seed: Int }

pub fn Game.new(setup: Setup, agent: Str, invitation: Str) -> Game {
  claim result.agent == agent and result.players.all(player => player is none)
  claim result.season == 1 and result.season_count == setup.seasons
  claim result.dealt == result.leases and result.rent_roll.net.all(net => net == 0)

  Deal { valley, tenants } = deal(setup.farms, setup.seed)
  leases = Leases(valley, tenants) catch Stranded(_) { panic("a deal leaves no strip stranded") }
  Game {
    name: setup.name,
    agent,
    invitation,
    players: List.filled(setup.farms, none),
    leases,
    rent_roll: RentRoll(setup.farms),
    dealt: leases,
    season_count: setup.seasons,
  }
}

pub fn Game.is_over(self) -> Bool { @season > @season_count }

// All but the leases and the rents are the same.
pub spec fn Game.differs_only_in_holdings(self, other: Game) -> Bool {
  other.name == @name
    and other.agent == @agent
    and other.invitation == @invitation
    and other.players == @players
    and other.dealt == @dealt
    and other.season_count == @season_count
    and other.season == @season
}

pub type Role = agent | player(FarmId)

pub fn Game.role_of(self, member: Str) -> Role? {
  claim match result {
    some(:agent) => @agent == member
    some(:player(farm)) => farm < @players.size and @players[farm] == member
    none => @agent != member and not @players.any(player => player == member)
  }

  if member == @agent { return :agent }
  :player(try @players.find_where(player => player == member))
}

// Whether nobody plays two farms, and the agent plays none.
pub fn Game.has_one_farm_each(self) -> Bool {
  every farm, player in @players {
    player is none or (player != @agent and every other in 0..farm { @players[other] != player })
  }
}

// Whether everyone who had a farm in the earlier game still has it.
pub fn Game.keeps_players_of(self, earlier: Game) -> Bool {
  @players.size == earlier.players.size
    and every farm, player in earlier.players { player is none or @players[farm] == player }
}

pub type SeatRefusal = already_in_game | no_vacant_farm

// Gives a newcomer the first vacant farm. Nobody gets two, or they could consent for both.
pub fn Game.seat(edit self, member: Str) {
  claim succeeds
    == (member != @agent
      and not (old @players).any(player => player == member)
      and (old @players).any(player => player is none))
  claim identical(self, Game { ..old self, players: @players })
  claim if succeeds {
    (old @players).find_where(player => player is none) is some(vacant)
      and every farm, player in @players {
        if farm == vacant { player == member } else { player == (old @players)[farm] }
      }
  } else {
    @players == old @players
  }

  claim if (old self).has_one_farm_each() { @has_one_farm_each() }
  claim @keeps_players_of(old self)

  if @role_of(member) is not none { fail SeatRefusal.already_in_game }
  farm = @players.find_where(player => player is none) else fail SeatRefusal.no_vacant_farm
  @players[farm] = member
}
