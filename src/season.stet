// Ending a season, and the score so far.
import json { Json }
import ./books { FarmAccount, Weather, farm_accounts }
import ./game { Game }
import ./rents { RentRoll }
import ./valley { FarmId }

// `gains` is how much more each farm made than it would have if there had never been a swap.
pub data Report is Json {
  season: Int,
  weather: Weather,
  farms: List<FarmAccount>,
  gains: List<Int>,
}

// The report charges the strips and the rents that the game has, and its accounts add up.
pub spec fn Report.is_true_to(self, game: Game) -> Bool {
  opaque

  books.charge_each_strip_once(@farms, game.leases)
    and @farms.map(account => account.rent) == game.rent_roll.net
    and every account in @farms { books.adds_up(account) and books.totals_its_fields(account) }
}

pub data NotCurrent {}

// The caller names the season, so that a request that's sent twice can't end two.
pub fn close(edit game: Game, season: Int, weather: Weather) -> Report {
  claim succeeds == (season == old game.season and season <= game.season_count)
  claim if succeeds { result.season == season and game.season == season + 1 }
  claim identical(game, Game { ..old game, season: game.season })
  claim if succeeds { result.weather == weather and result.is_true_to(old game) }
  claim if succeeds { result.farms.sum(account => account.rent) == 0 }

  // A gain is the margin, less what the farm's starting strips make in that weather with no rent.
  claim if succeeds {
    result.farms == farm_accounts(game.leases, game.rent_roll, weather)
      and result.gains.size == result.farms.size
      and every farm, gain in result.gains {
        gain
          == result.farms[farm].margin
            - farm_accounts(game.dealt, RentRoll(game.players.size), weather)[farm].margin
      }
  }

  // So nobody gains or loses in a game where nothing has changed hands.
  claim if succeeds
      and identical(game.leases, game.dealt)
      and identical(game.rent_roll, RentRoll(game.players.size)) {
    every gain in result.gains { gain == 0 }
  }

  if game.is_over() or season != game.season { fail NotCurrent {} }

  farms = farm_accounts(game.leases, game.rent_roll, weather)
  as_dealt = farm_accounts(game.dealt, RentRoll(game.players.size), weather)
  game.season += 1
  gains = farms.map(account => account.margin - as_dealt[account.farm].margin)
  Report { season, weather, farms, gains }
}

pub data Standing is Json { farm: FarmId, gain: Int, margin: Int, harvest_kg: Int }

// Each farm's totals, best first. Farms are ranked by gain, since some were dealt better land.
pub fn standings(game: Game, reports: [Report]) -> List<Standing> {
  claim result.size == game.players.size
  claim every farm in 0..game.players.size { result.any(standing => standing.farm == farm) }
  claim every standing in result {
    standing.gain == reports.sum(report => report.gains.get(standing.farm) else 0)
  }

  claim every i in 1..result.size { result[i - 1].gain >= result[i].gain }

  totals = game.leases.valley.farm_ids().map(farm => Standing {
    farm,
    gain: reports.sum(report => report.gains[farm]),
    margin: reports.sum(report => report.farms[farm].margin),
    harvest_kg: reports.sum(report => report.farms[farm].harvest_kg),
  })

  totals.sorted_by(standing => -standing.gain)
}
