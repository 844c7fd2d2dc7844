// The routes by which players weigh swaps, propose them and answer them.
import error
import json { Json }
import server/http { Created, Reply, Request, Response, SignedIn }
import server/verbs { Verbs }
import ./access
import ./books { FarmAccount }
import ./forecast { Effect }
import ./game { Game }
import ./leases { Move }
import ./paging { Page, PageSize }
import ./rents { Rent }
import ./state { database }
import ./swap { Refusal, Status, Swap, Terms }
import ./valley { FarmId }

pub fn add_routes(edit router: http.Router<Text>) {
  router.write("POST /games/:id/swaps", propose)
  router.read("GET /games/:id/swaps", list)
  router.read("GET /games/:id/swaps/:swap_id", show)
  router.write("POST /games/:id/swaps/:swap_id/consent", consent)
  router.write("POST /games/:id/swaps/:swap_id/decline", decline)
  router.read("GET /games/:id/outlook", show_outlook)
  router.read("POST /games/:id/forecast", forecast_terms)
  router.read("GET /games/:id/swaps/:swap_id/forecast", forecast_swap)
}

fn propose(caller: SignedIn<Text>, request: Request, id: Str, terms: Terms) -> Response {
  database.write(request, caller, (state, tx) => {
    viewer = access.writer_for(state, tx, id)
    farm = viewer.own_farm()
    swap = Swap.propose(farm, terms, viewer.game) catch refusal { fail explain(refusal) }
    swap_id = tx.new_id()
    state.add_swap(id, swap_id, swap)
    Created(swap_view(swap_id, swap)).respond()
  })
}

data WantedSwaps is http.Query { status: Status = :open, from: Text = "", limit: PageSize = 50 }

fn list(caller: SignedIn<Text>, request: Request, id: Str, wanted: WantedSwaps) -> Page<SwapView> {
  database.read(request, state => {
    viewer = access.viewer_for(state, caller, id)
    rows = state.swaps.all_with_key(it => it.status, (id, wanted.status.name))
    page = rows.page(wanted.from, wanted.limit, ((_, swap_id), stored) => {
      swap_view(swap_id, try viewer.open_swap(stored))
    })

    Page { items: page.items, next: page.next }
  })
}

fn show(caller: SignedIn<Text>, request: Request, id: Str, swap_id: Str) -> SwapView {
  database.read(request, state => {
    swap_view(swap_id, access.viewer_for(state, caller, id).swap(state, swap_id))
  })
}

fn consent(caller: SignedIn<Text>, request: Request, id: Str, swap_id: Str) -> Response {
  database.write(request, caller, (state, tx) => {
    viewer = access.writer_for(state, tx, id)
    farm = viewer.own_farm()
    offer = viewer.swap(state, swap_id)
    swap = state.add_consent((id, swap_id), offer, farm, viewer.game, tx.members) catch refusal {
      fail explain(refusal)
    }

    http.json_of(200, swap_view(swap_id, swap))
  })
}

fn decline(caller: SignedIn<Text>, request: Request, id: Str, swap_id: Str) -> Response {
  database.write(request, caller, (state, tx) => {
    viewer = access.writer_for(state, tx, id)
    farm = viewer.own_farm()
    var swap = viewer.swap(state, swap_id)
    swap.decline(farm) catch refusal { fail explain(refusal) }
    state.save_swap(id, swap_id, swap)
    http.json_of(200, swap_view(swap_id, swap))
  })
}

data Outlook is Json { farms: List<FarmAccount> }

fn show_outlook(caller: SignedIn<Text>, request: Request, id: Str) -> Outlook {
  database.read(request, state => {
    Outlook { farms: forecast.outlook(access.viewer_for(state, caller, id).game) }
  })
}

data Forecast is Json { changes: List<Effect> }

fn Forecast.new(terms: Terms, game: Game) -> Forecast {
  changes = forecast.effects(terms, game) catch refusal { fail explain(refusal) }
  Forecast { changes }
}

fn forecast_terms(caller: SignedIn<Text>, request: Request, id: Str, terms: Terms) -> Forecast {
  database.read(request, state => Forecast(terms, access.viewer_for(state, caller, id).game))
}

fn forecast_swap(caller: SignedIn<Text>, request: Request, id: Str, swap_id: Str) -> Forecast {
  database.read(request, state => {
    viewer = access.viewer_for(state, caller, id)
    swap = viewer.swap(state, swap_id)
    if swap.status is not :open { fail explain(:not_open(swap.status)) }
    Forecast(swap.terms, viewer.game)
  })
}

fn explain(refusal: Refusal) -> error.Error {
  match refusal {
    :game_over => error.conflict("The last season has ended.", code: "game_over")
    :no_moves => error.bad_request("A swap has to move a strip.", code: "no_moves")
    :strip_named_twice =>
      error.bad_request("A strip can move only once in a swap.", code: "strip_named_twice")
    :same_farm => error.bad_request("A farm can't deal with itself.", code: "same_farm")
    :no_such_farm(farm) => error.bad_request("There's no farm {farm}.", code: "no_such_farm")
    :no_such_strip(strip) => error.bad_request("There's no strip {strip}.", code: "no_such_strip")
    :not_tenant(move) =>
      error.conflict("Farm {move.from} doesn't hold strip {move.strip}.", code: "not_tenant")
    :no_way_in(strips) => {
      var message: error.Sentence = "These strips would have no way in:"
      for strip in strips { message = "{message} {strip}" }
      error.conflict(message, code: "no_way_in")
    }
    :not_a_party => error.forbidden("Your farm isn't in this swap.", code: "not_a_party")
    :not_open(status) => error.conflict("This swap is already {status}.", code: "not_open")
  }
}

data SwapView is Json {
  id: Text,
  status: Status,
  proposer: FarmId,
  moves: List<Move>,
  rents: List<Rent>,
  parties: List<FarmId>,
  consents: List<FarmId>,
}

fn swap_view(id: Str, swap: Swap) -> SwapView {
  SwapView {
    id,
    status: swap.status,
    proposer: swap.proposer,
    moves: swap.terms.moves,
    rents: swap.terms.rents,
    parties: swap.terms.parties(),
    consents: swap.consents,
  }
}
