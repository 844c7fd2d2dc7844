// The routes by which players propose swaps and answer them.
import error
import format
import json { Json }
import server/http { Created, Reply, Request, Response, SignedIn }
import server/verbs { Verbs }
import ./access
import ./leases { Move }
import ./paging { Page, PageQuery }
import ./refusals { explain }
import ./rents { Rent }
import ./state { database }
import ./swap { Rents, Status, Swap, Terms }
import ./valley { FarmId }

pub fn add_routes(edit router: http.Router<Text>) {
  router.write("POST /games/:id/swaps", propose)
  router.read("GET /games/:id/swaps", list)
  router.read("GET /games/:id/swaps/:swap_id", show)
  router.write("PUT /games/:id/swaps/:swap_id/rents", change_rents)

  // The last consent weighs every open swap again, and there may be 600 that each move most strips.
  router.with(http.Options { cpu: 3s }, group => {
    group.write("POST /games/:id/swaps/:swap_id/consent", consent)
  })

  router.write("POST /games/:id/swaps/:swap_id/decline", decline)
}

fn propose(caller: SignedIn<Text>, request: Request, id: Str, terms: Terms) -> Response {
  database.write(request, caller, (state, tx) => {
    viewer = access.writer_for(state, tx, id)
    farm = viewer.own_farm()
    swap = Swap.propose(farm, terms, viewer.game) catch refusal { fail explain(refusal) }
    swap_id = tx.new_id()
    state.add_swap(id, swap_id, swap)
    Created(swap_view(swap_id, swap)).respond()
  })
}

data SwapQuery is http.Query { status: Status = :open, page: format.Flat<PageQuery> }

fn list(caller: SignedIn<Text>, request: Request, id: Str, query: SwapQuery) -> Page<SwapView> {
  PageQuery { from, limit } = query.page.value
  database.read(request, state => {
    viewer = access.viewer_for(state, caller, id)
    rows = state.swaps.all_with_key(it => it.status, (id, query.status.name))
    page = rows.page(from, limit, ((_, swap_id), stored) => {
      swap_view(swap_id, try viewer.open_swap(stored))
    })

    Page { items: page.items, next: page.next }
  })
}

fn show(caller: SignedIn<Text>, request: Request, id: Str, swap_id: Str) -> SwapView {
  database.read(request, state => {
    swap_view(swap_id, access.viewer_for(state, caller, id).swap(state, swap_id))
  })
}

data NewRents is Json { rents: Rents }

// The body is read late, so that someone who can't change the rents is told that first.
fn change_rents(
  caller: SignedIn<Text>,
  request: Request,
  id: Str,
  swap_id: Str,
  sent: http.Later<NewRents>,
) -> Response {
  database.write(request, caller, (state, tx) => {
    viewer = access.writer_for(state, tx, id)
    farm = viewer.own_farm()
    var swap = viewer.swap(state, swap_id)
    swap.check_may_change_rents(farm) catch refusal { fail explain(refusal) }
    new_rents = sent.read().rents
    swap.change_rents(farm, new_rents, viewer.game) catch refusal { fail explain(refusal) }
    state.save_swap(id, swap_id, swap)
    http.json_of(200, swap_view(swap_id, swap))
  })
}

fn consent(
  caller: SignedIn<Text>,
  request: Request,
  id: Str,
  swap_id: Str,
  body: http.Body,
) -> Response {
  database.write(request, caller, (state, tx) => {
    viewer = access.writer_for(state, tx, id)
    farm = viewer.own_farm()
    offer = viewer.swap(state, swap_id)
    seen = named_rents(body)
    swap = state.add_consent(
      (id, swap_id),
      offer,
      farm,
      seen,
      viewer.game,
      tx.members,
    ) catch refusal {
      fail explain(refusal)
    }

    http.json_of(200, swap_view(swap_id, swap))
  })
}

// Returns none for a bare consent. Any other body may have been meant to name rents, or to say no.
fn named_rents(body: http.Body) -> Rents? {
  if body.bytes.is_empty() or json.equals(body.bytes, `{}`) { return none }

  sent = json.parse(body.bytes) catch _ {
    fail error.bad_request("A consent's body has to be JSON, with no repeated field.")
  }

  sent.at("rents").decode<Rents>() catch _ {
    fail error.bad_request("`rents` has to be a list of rents, as the swap shows them.")
  }
}

fn decline(caller: SignedIn<Text>, request: Request, id: Str, swap_id: Str) -> Response {
  database.write(request, caller, (state, tx) => {
    viewer = access.writer_for(state, tx, id)
    farm = viewer.own_farm()
    var swap = viewer.swap(state, swap_id)
    swap.decline(farm) catch refusal { fail explain(refusal) }
    state.save_swap(id, swap_id, swap)
    http.json_of(200, swap_view(swap_id, swap))
  })
}

data SwapView is Json {
  id: Text,
  status: Status,
  proposer: FarmId,
  moves: List<Move>,
  rents: List<Rent>,
  parties: List<FarmId>,
  consents: List<FarmId>,
}

fn swap_view(id: Str, swap: Swap) -> SwapView {
  SwapView {
    id,
    status: swap.status,
    proposer: swap.proposer,
    moves: swap.terms.moves,
    rents: swap.terms.rents,
    parties: swap.terms.parties(),
    consents: swap.consents,
  }
}
