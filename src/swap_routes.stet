// The routes by which players weigh swaps, propose them and answer them.
import error
import json { Json }
import server/http { Created, Reply, Request, Response, SignedIn }
import server/members { Members }
import server/verbs { Verbs }
import ./access
import ./books { FarmAccount }
import ./forecast { Effect }
import ./game { Game }
import ./leases { Move }
import ./paging { Page, PageSize }
import ./rents { Rent }
import ./state { database }
import ./suggestions { Suggestion }
import ./swap { Refusal, Rents, Status, Swap, Terms }
import ./valley { FarmId, StripId }

pub fn add_routes(edit router: http.Router<Text>) {
  router.write("POST /games/:id/swaps", propose)
  router.read("GET /games/:id/swaps", list)
  router.read("GET /games/:id/swaps/:swap_id", show)
  router.write("PUT /games/:id/swaps/:swap_id/rents", change_rents)

  // The last consent weighs every open swap again, and there may be 600 that each move most strips.
  router.with(http.Options { cpu: 3s }, group => {
    group.write("POST /games/:id/swaps/:swap_id/consent", consent)
  })

  router.write("POST /games/:id/swaps/:swap_id/decline", decline)
  router.read("GET /games/:id/outlook", show_outlook)
  router.read("POST /games/:id/forecast", forecast_terms)
  router.read("GET /games/:id/swaps/:swap_id/forecast", forecast_swap)
  router.read("GET /games/:id/suggestions", suggest)
}

fn propose(caller: SignedIn<Text>, request: Request, id: Str, terms: Terms) -> Response {
  database.write(request, caller, (state, tx) => {
    viewer = access.writer_for(state, tx, id)
    farm = viewer.own_farm()
    swap = Swap.propose(farm, terms, viewer.game) catch refusal { fail explain(refusal) }
    swap_id = tx.new_id()
    state.add_swap(id, swap_id, swap)
    Created(swap_view(swap_id, swap)).respond()
  })
}

data WantedSwaps is http.Query { status: Status = :open, from: Text = "", limit: PageSize = 50 }

fn list(caller: SignedIn<Text>, request: Request, id: Str, wanted: WantedSwaps) -> Page<SwapView> {
  database.read(request, state => {
    viewer = access.viewer_for(state, caller, id)
    rows = state.swaps.all_with_key(it => it.status, (id, wanted.status.name))
    page = rows.page(wanted.from, wanted.limit, ((_, swap_id), stored) => {
      swap_view(swap_id, try viewer.open_swap(stored))
    })

    Page { items: page.items, next: page.next }
  })
}

fn show(caller: SignedIn<Text>, request: Request, id: Str, swap_id: Str) -> SwapView {
  database.read(request, state => {
    swap_view(swap_id, access.viewer_for(state, caller, id).swap(state, swap_id))
  })
}

data NewRents is Json { rents: Rents }

// The body is read late, so that someone who can't change the rents is told that first.
fn change_rents(
  caller: SignedIn<Text>,
  request: Request,
  id: Str,
  swap_id: Str,
  sent: http.Later<NewRents>,
) -> Response {
  database.write(request, caller, (state, tx) => {
    viewer = access.writer_for(state, tx, id)
    farm = viewer.own_farm()
    var swap = viewer.swap(state, swap_id)
    swap.check_may_change_rents(farm) catch refusal { fail explain(refusal) }
    new_rents = sent.read().rents
    swap.change_rents(farm, new_rents, viewer.game) catch refusal { fail explain(refusal) }
    state.save_swap(id, swap_id, swap)
    http.json_of(200, swap_view(swap_id, swap))
  })
}

fn consent(
  caller: SignedIn<Text>,
  request: Request,
  id: Str,
  swap_id: Str,
  body: http.Body,
) -> Response {
  database.write(request, caller, (state, tx) => {
    viewer = access.writer_for(state, tx, id)
    farm = viewer.own_farm()
    offer = viewer.swap(state, swap_id)
    seen = named_rents(body)
    swap = state.add_consent(
      (id, swap_id),
      offer,
      farm,
      seen,
      viewer.game,
      tx.members,
    ) catch refusal {
      fail explain(refusal)
    }

    http.json_of(200, swap_view(swap_id, swap))
  })
}

// Returns none for a bare consent. Any other body may have been meant to name rents, or to say no.
fn named_rents(body: http.Body) -> Rents? {
  if body.bytes.is_empty() or json.equals(body.bytes, `{}`) { return none }

  sent = json.parse(body.bytes) catch _ {
    fail error.bad_request("A consent's body has to be JSON, with no repeated field.")
  }

  sent.at("rents").decode<Rents>() catch _ {
    fail error.bad_request("`rents` has to be a list of rents, as the swap shows them.")
  }
}

fn decline(caller: SignedIn<Text>, request: Request, id: Str, swap_id: Str) -> Response {
  database.write(request, caller, (state, tx) => {
    viewer = access.writer_for(state, tx, id)
    farm = viewer.own_farm()
    var swap = viewer.swap(state, swap_id)
    swap.decline(farm) catch refusal { fail explain(refusal) }
    state.save_swap(id, swap_id, swap)
    http.json_of(200, swap_view(swap_id, swap))
  })
}

data Outlook is Json { farms: List<FarmAccount> }

fn show_outlook(caller: SignedIn<Text>, request: Request, id: Str) -> Outlook {
  database.read(request, state => {
    Outlook { farms: forecast.outlook(access.viewer_for(state, caller, id).game) }
  })
}

data Forecast is Json { changes: List<Effect> }

fn Forecast.new(terms: Terms, game: Game) -> Forecast {
  changes = forecast.effects(terms, game) catch refusal { fail explain(refusal) }
  Forecast { changes }
}

fn forecast_terms(caller: SignedIn<Text>, request: Request, id: Str, terms: Terms) -> Forecast {
  database.read(request, state => Forecast(terms, access.viewer_for(state, caller, id).game))
}

fn forecast_swap(caller: SignedIn<Text>, request: Request, id: Str, swap_id: Str) -> Forecast {
  database.read(request, state => {
    viewer = access.viewer_for(state, caller, id)
    swap = viewer.swap(state, swap_id)
    if swap.status is not :open { fail explain(:not_open(swap.status)) }
    Forecast(swap.terms, viewer.game)
  })
}

data SuggestionOptions {
  farm: FarmId? = none,
  keep: Text = "",
  together: Bool = false,
  limit: PageSize = suggestions.default_limit,
}

SuggestionOptions is http.Query { null_is_none = false }

data Suggestions is Json { suggestions: List<Suggestion> }

// The options are read late, so that an outsider gets 404 whatever they are.
fn suggest(
  caller: SignedIn<Text>,
  request: Request,
  id: Str,
  sent: http.Later<SuggestionOptions>,
) -> Suggestions {
  accounts = database.members()
  database.read(request, state => {
    game = without_leavers(access.viewer_for(state, caller, id).game, accounts.value)
    SuggestionOptions { farm, keep, together, limit } = sent.read()
    wanted = suggestions.Wanted { farm, keep: read_strips(keep), together, limit }
    found = suggestions.suggest(game, wanted) catch refusal { fail explain(refusal) }
    Suggestions { suggestions: found }
  })
}

// Reads a list such as "4,17".
fn read_strips(text: Str) -> List<StripId> {
  if text.is_empty() { return [] }
  text.split(',').map(number => {
    read_strip(number) else fail error.bad_request("`keep` has to be a list such as 4,17.")
  })
}

fn read_strip(number: Str) -> StripId? { StripId.of(try number.to_int()) }

// A game names a deleted account until it's cleared, but no swap with that farm can be agreed.
fn without_leavers(game: Game, accounts: Members) -> Game {
  players = game.players.map(player => {
    if player is some(member) and accounts.get(member) is not none { copy player } else { none }
  })

  Game { ..game, players }
}

fn explain(refusal: Refusal) -> error.Error {
  match refusal {
    :game_over => error.conflict("The last season has ended.", code: "game_over")
    :no_moves => error.bad_request("A swap has to move a strip.", code: "no_moves")
    :strip_named_twice =>
      error.bad_request("A strip can move only once in a swap.", code: "strip_named_twice")
    :same_farm => error.bad_request("A farm can't deal with itself.", code: "same_farm")
    :no_such_farm(farm) => error.bad_request("There's no farm {farm}.", code: "no_such_farm")
    :no_such_strip(strip) => error.bad_request("There's no strip {strip}.", code: "no_such_strip")
    :not_tenant(move) =>
      error.conflict("Farm {move.from} doesn't hold strip {move.strip}.", code: "not_tenant")
    :no_way_in(strips) => {
      var message: error.Sentence = "These strips would have no way in:"
      for strip in strips { message = "{message} {strip}" }
      error.conflict(message, code: "no_way_in")
    }
    :not_a_party => error.forbidden("Your farm isn't in this swap.", code: "not_a_party")
    :not_open(status) => error.conflict("This swap is already {status}.", code: "not_open")
    :rents_changed => error.conflict(
      "Read the swap again, and send its `rents` with your consent.",
      code: "rents_changed",
    )
    :not_proposer => error.forbidden(
      "Only the farm that proposed a swap can change its rent.",
      code: "not_proposer",
    )
    :parties_changed => error.bad_request(
      "The rents can't change which farms are in a swap.",
      code: "parties_changed",
    )
  }
}

data SwapView is Json {
  id: Text,
  status: Status,
  proposer: FarmId,
  moves: List<Move>,
  rents: List<Rent>,
  parties: List<FarmId>,
  consents: List<FarmId>,
}

fn swap_view(id: Str, swap: Swap) -> SwapView {
  SwapView {
    id,
    status: swap.status,
    proposer: swap.proposer,
    moves: swap.terms.moves,
    rents: swap.terms.rents,
    parties: swap.terms.parties(),
    consents: swap.consents,
  }
}
