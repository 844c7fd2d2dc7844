// The routes by which players weigh a swap before they agree to it.
import json { Json }
import server/http { Request, SignedIn }
import server/verbs { Verbs }
import ./access
import ./books { FarmAccount }
import ./forecast { Effect }
import ./game { Game }
import ./refusals { explain }
import ./state { database }
import ./swap { Terms }

pub fn add_routes(edit router: http.Router<Text>) {
  router.read("GET /games/:id/outlook", show_outlook)
  router.read("POST /games/:id/forecast", forecast_terms)
  router.read("GET /games/:id/swaps/:swap_id/forecast", forecast_swap)
}

data Outlook is Json { farms: List<FarmAccount> }

fn show_outlook(caller: SignedIn<Text>, request: Request, id: Str) -> Outlook {
  database.read(request, state => {
    Outlook { farms: forecast.outlook(access.viewer_for(state, caller, id).game) }
  })
}

data Forecast is Json { changes: List<Effect> }

fn Forecast.new(terms: Terms, game: Game) -> Forecast {
  changes = forecast.effects(terms, game) catch refusal { fail explain(refusal) }
  Forecast { changes }
}

fn forecast_terms(caller: SignedIn<Text>, request: Request, id: Str, terms: Terms) -> Forecast {
  database.read(request, state => Forecast(terms, access.viewer_for(state, caller, id).game))
}

fn forecast_swap(caller: SignedIn<Text>, request: Request, id: Str, swap_id: Str) -> Forecast {
  database.read(request, state => {
    viewer = access.viewer_for(state, caller, id)
    swap = viewer.swap(state, swap_id)
    if swap.status is not :open { fail explain(:not_open(swap.status)) }
    Forecast(swap.terms, viewer.game)
  })
}
