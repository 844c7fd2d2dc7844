// The routes that set up a game and show it.
import error
import json { Json }
import uuid
import server/http { Created, Reply, Request, Response, SignedIn }
import server/members { Members }
import server/page
import server/verbs { Verbs }
import ./access { Viewer }
import ./deal { FarmCount }
import ./game { Game, Name, SeasonCount, SeatRefusal, Setup }
import ./geometry { Rect }
import ./map_page
import ./paging { Page, PageQuery }
import ./state { database }
import ./valley { FarmId, Soil, StripId }
import ./ways { Way }

pub fn add_routes(edit router: http.Router<Text>) {
  router.write("POST /games", create)
  router.read("GET /games", list)
  router.read("GET /games/:id", show)
  router.read("GET /games/:id/map", show_map)
  router.write("DELETE /games/:id", delete)
  router.write("POST /games/:id/players", take_farm)
}

data NewGame is Json { name: Name, farms: FarmCount, seasons: SeasonCount = 6, seed: Int? = none }

fn create(caller: SignedIn<Text>, request: Request, new: NewGame) -> Response {
  seed = new.seed else Random.below(1 << 48)
  setup = Setup { name: new.name, farms: new.farms, seasons: new.seasons, seed }
  invitation = "{uuid.v4(Random.bytes(16))}"
  database.write(request, caller, (state, tx) => {
    id = tx.new_id()
    state.add_game(id, Game(setup, tx.user_id, invitation))
    tx.mark_response_secret()  // It has the invitation.
    Created(game_view(access.writer_for(state, tx, id), tx.members)).respond()
  })
}

data GameSummary is Json { id: Text, name: Text, your_farm: FarmId? }

fn list(caller: SignedIn<Text>, request: Request, query: PageQuery) -> Page<GameSummary> {
  database.read(request, state => {
    rows = state.games.all_with_key(it => it.member, caller.id)
    ids = rows.page(query.from, query.limit, (id, _) => copy id)
    items = ids.items.map(id => {
      viewer = access.viewer_for(state, caller, id)
      GameSummary { id, name: viewer.game.name, your_farm: viewer.farm() }
    })

    Page { items, next: ids.next }
  })
}

fn show(caller: SignedIn<Text>, request: Request, id: Str) -> GameView {
  accounts = database.members()
  database.read(request, state => game_view(access.viewer_for(state, caller, id), accounts.value))
}

fn show_map(caller: SignedIn<Text>, request: Request, id: Str) -> Response {
  database.read(request, state => {
    page.html(200, map_page.draw(access.viewer_for(state, caller, id).game))
  })
}

fn delete(caller: SignedIn<Text>, request: Request, id: Str) -> Response {
  database.write(request, caller, (state, tx) => {
    access.writer_for(state, tx, id).must_be_agent()
    state.remove_game(id)
    http.empty(204)
  })
}

data Invited is Json { invitation: Text }

fn take_farm(caller: SignedIn<Text>, request: Request, id: Str, sent: Invited) -> Response {
  database.write(request, caller, (state, tx) => {
    var game = access.invited_to(state, tx.members, id, sent.invitation)
    game.seat(tx.user_id) catch refusal { fail explain(refusal) }
    state.save_game(id, game)
    Created(game_view(access.writer_for(state, tx, id), tx.members)).respond()
  })
}

fn explain(refusal: SeatRefusal) -> error.Error {
  match refusal {
    :already_in_game => error.conflict(
      "You're already in this game, so you can't take a farm.",
      code: "already_in_game",
    )
    :no_vacant_farm =>
      error.conflict("Every farm in this game already has a player.", code: "no_vacant_farm")
  }
}

data FarmView { id: FarmId, player: Text?, yard: Rect }

data StripView {
  id: StripId,
  tenant: FarmId,
  soil: Soil,
  area: Int,
  bounds: Rect,
  way_in: Way,
  adjoins: List<StripId>,
}

data GameView is Json {
  id: Text,
  name: Text,
  invitation: Text?,
  your_farm: FarmId?,
  season: Int?,  // none once the game is over
  seasons: Int,
  farms: List<FarmView>,
  lanes: List<Rect>,
  strips: List<StripView>,
}

fn game_view(viewer: Viewer, accounts: Members) -> GameView {
  game = viewer.game
  valley = game.leases.valley
  GameView {
    id: viewer.game_id(),
    name: game.name,
    invitation: viewer.invitation(),
    your_farm: viewer.farm(),
    season: if game.is_over() { none } else { game.season },
    seasons: game.season_count,
    farms: valley.farm_ids().map(farm => farm_view(game, farm, accounts)),
    lanes: valley.lanes,
    strips: valley.strip_ids().map(strip => strip_view(game, strip)),
  }
}

fn farm_view(game: Game, id: FarmId, accounts: Members) -> FarmView {
  member = if game.players[id] is some(player) { accounts.get(player) } else { none }
  FarmView { id, player: member?.name, yard: game.leases.valley.yards[id] }
}

fn strip_view(game: Game, id: StripId) -> StripView {
  valley = game.leases.valley
  bounds = valley.strips[id].bounds
  StripView {
    id,
    tenant: game.leases.tenants[id],
    soil: valley.strips[id].soil,
    area: bounds.area(),
    bounds,
    way_in: game.leases.ways[id],
    adjoins: valley.strip_ids().filter(other => valley.strips[other].bounds.adjoins(bounds)),
  }
}
