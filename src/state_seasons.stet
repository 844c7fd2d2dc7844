// Saves the end of a season, with its report.
part of state

// The rules in rules.stet are proved from these claims. The first is for those on swaps, the second
// for those on games, and the third for those on reports.
pub fn State.end_season(
  edit self,
  game_id: Str,
  game: Game,
  number: Int,
  weather: Weather,
) -> Report {
  claim every key: (Text, Text) { is_kept_or_lapsed(old self, self, game_id, key) }
  claim if succeeds {
    number == game.season
      and number <= game.season_count
      and @games.differs_only_at(old @games, game_id)
      and @games.row(game_id) is some(stored)
      and identical(contents(stored), Game { ..game, season: number + 1 })
  }

  claim if succeeds {
    @reports.differs_only_at(old @reports, (game_id, number))
      and (old @reports).row((game_id, number)) is none
      and @reports.row((game_id, number)) is some(stored)
      and identical(contents(stored), result)
      and result.season == number
      and result.is_true_to(game)
  }

  var next = game
  report = season.close(edit next, number, weather)
  @save_game(game_id, next)
  @add_report(game_id, report)
  @lapse_swaps(game_id, :season_ended)
  report
}
