// The routes that end a season and report on those that have ended.
import error
import json { Json }
import server/http { Request, Response, SignedIn }
import server/verbs { Verbs }
import ./access
import ./books { Weather }
import ./season { NotCurrent, Report, Standing }
import ./state { database }

pub fn add_routes(edit router: http.Router<Text>) {
  router.write("POST /games/:id/seasons/:number/close", close)
  router.read("GET /games/:id/seasons/:number", show)
  router.read("GET /games/:id/standings", show_standings)
}

fn close(caller: SignedIn<Text>, request: Request, id: Str, number: Int) -> Response {
  weather = Weather.all[Random.below(Weather.all.size)]
  database.write(request, caller, (state, tx) => {
    viewer = access.writer_for(state, tx, id)
    viewer.must_be_agent()
    report = state.end_season(id, viewer.game, number, weather) catch NotCurrent(_) {
      fail error.conflict("Season {number} isn't under way.", code: "not_current")
    }

    http.json_of(200, report)
  })
}

fn show(caller: SignedIn<Text>, request: Request, id: Str, number: Int) -> Report {
  database.read(request, state => access.viewer_for(state, caller, id).report(state, number))
}

data Standings is Json { seasons_played: Int, is_over: Bool, farms: List<Standing> }

fn show_standings(caller: SignedIn<Text>, request: Request, id: Str) -> Standings {
  database.read(request, state => {
    viewer = access.viewer_for(state, caller, id)
    reports = List.filled_by(viewer.game.season - 1, i => viewer.report(state, i + 1))
    farms = season.standings(viewer.game, reports)
    Standings { seasons_played: reports.size, is_over: viewer.game.is_over(), farms }
  })
}
