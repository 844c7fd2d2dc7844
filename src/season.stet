// Ending a season, and the score so far.
import json { Json }
import ./books { FarmAccount, Weather, farm_accounts }
import ./game { Game }
import ./rents { RentRoll }
import ./valley { FarmId }

// `gains` is how much more each farm made than it would have if there had never been a swap.
pub data Report is Json {
  season: Int,
  weather: Weather,
  farms: List<FarmAccount>,
  gains: List<Int>,
}

pub data NotCurrent {}

// The caller names the season, so that a request that's sent twice can't end two.
pub fn close(edit game: Game, season: Int, weather: Weather) -> Report {
  claim succeeds == (season == old game.season and season <= game.season_count)
  claim if succeeds { result.season == season and game.season == season + 1 }
  claim identical(game, Game { ..old game, season: game.season })
  claim if succeeds {
    result.farms.map(account => account.rent) == game.rent_roll.net
      and result.farms.sum(account => account.rent) == 0
      and every account in result.farms { books.adds_up(account) }
  }

  if game.is_over() or season != game.season { fail NotCurrent {} }

  farms = farm_accounts(game.leases, game.rent_roll, weather)
  as_dealt = farm_accounts(game.dealt, RentRoll(game.players.size), weather)
  game.season += 1
  gains = farms.map(account => account.margin - as_dealt[account.farm].margin)
  Report { season, weather, farms, gains }
}

pub data Standing is Json { farm: FarmId, gain: Int, margin: Int, harvest_kg: Int }

// Each farm's totals, best first. Farms are ranked by gain, since some were dealt better land.
pub fn standings(game: Game, reports: [Report]) -> List<Standing> {
  totals = game.leases.valley.farm_ids().map(farm => Standing {
    farm,
    gain: reports.sum(report => report.gains[farm]),
    margin: reports.sum(report => report.farms[farm].margin),
    harvest_kg: reports.sum(report => report.farms[farm].harvest_kg),
  })

  totals.sorted_by(standing => -standing.gain)
}
