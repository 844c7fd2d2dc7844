// What the scenes share. A scene runs the real server on a simulated network, disk and clock.
import json
import server/scenarios { Reply, TestClient, anonymous, as_user }
import ./forecast { Effect }
import ./game { Setup }
import ./geometry { Rect }
import ./leases { Move }
import ./main
import ./rents { Rent }
import ./samples { give, pay }
import ./suggestions { Suggestion }
import ./swap { Terms }

pub fn with_server(scenario: fn()) { scenarios.run(main.main, scenario) }

pub fn sign_up(name: Str) -> TestClient {
  as_user(name).with_login(anonymous().post("/join", "name={name}&password={name}+password", :form))
}

// An error that's given no message sends its code again.
pub fn is_explained(body: Str) -> Bool {
  json.parse(body).at("message").text().words().count() >= 3
}

pub fn refusal(reply: Reply) -> (Int, Text) {
  expect is_explained(reply.body)
  (Int(reply.status()), reply.text_at("error"))
}

// ## Making a game

// Two small games, for tests that need no particular figures.
pub const dale = Setup { name: "dale", farms: 3, seasons: 6, seed: 1 }
pub const fell = Setup { ..dale, name: "fell" }

// A game on the server. Each player has the farm whose number is their place in the list.
pub data Match { path: Text, invitation: Text, agent: TestClient, players: List<TestClient> = [] }

pub fn Match.new(
  setup: Setup,
  take agent: TestClient,
  take players: List<TestClient> = [],
) -> Match {
  Setup { name, farms, seasons, seed } = setup
  body =
    json.object().put("name", name).put("farms", farms).put("seasons", seasons).put("seed", seed)
  made = agent.post("/games", body.finish())
  path = "/games/{made.text_at("id")}"
  game = Match { path, invitation: made.text_at("invitation"), agent, players }
  for farm, player in game.players {
    joined = game.join(player)
    expect joined.status() == 201 and joined.int_at("your_farm") == farm
  }

  game
}

// Signs up an agent and a player for every farm, and names them after the game.
pub fn Match.full(setup: Setup) -> Match {
  agent = sign_up("{setup.name}-agent")
  Match(setup, agent, List.filled_by(setup.farms, farm => sign_up("{setup.name}-{farm}")))
}

pub fn Match.join(self, client: TestClient) -> Reply {
  client.post("{@path}/players", json.object().put("invitation", @invitation).finish())
}

// Games are cleared of a deleted account one at a time, oldest first. Giving it some games before
// the one under test leaves time for a request to get in ahead of that.
pub fn add_older_games(client: TestClient) {
  for _ in 0..10 { _ = Match(fell, client) }
}

// ## Looking at it

pub fn Match.show(self) -> Reply { @agent.get(@path) }

pub data ShownStrip is json.Json {
  id: Size,
  tenant: Size,
  bounds: Rect,
  way_in: List<Size>,
  adjoins: List<Size>,
}

pub fn Match.strips(self) -> List<ShownStrip> {
  json.try_decode<List<ShownStrip>>(@show().json_at("strips")) else panic("unreadable strips")
}

pub fn Match.tenants(self) -> List<Size> { @strips().map(strip => strip.tenant) }

pub fn Match.margins(self) -> List<Int> {
  outlook = @agent.get("{@path}/outlook")
  List.filled_by(outlook.int_at("farms.size"), farm => outlook.int_at("farms.{farm}.margin"))
}

pub fn Match.rises_since(self, before: [Int]) -> List<Int> {
  after = @margins()
  List.filled_by(after.size, farm => after[farm] - before[farm])
}

pub fn Match.status(self, offer: Str) -> Text { @agent.get(offer).text_at("status") }

pub fn Match.rents(self, offer: Str) -> List<Rent> {
  json.decode<List<Rent>>(@agent.get(offer).json_at("rents"))
}

// How much each party's margin would rise.
pub fn Match.forecast(self, offer: Str) -> List<Int> {
  changes = json.decode<List<Effect>>(@agent.get("{offer}/forecast").json_at("changes"))
  changes.map(change => change.margin)
}

pub fn Match.ask(self, options: Str) -> Reply { @players[0].get("{@path}/suggestions?{options}") }

pub fn Match.suggestions(self, options: Str) -> List<Suggestion> {
  json.decode<List<Suggestion>>(@ask(options).json_at("suggestions"))
}

// ## Terms to propose

// A move of a strip that's beside a lane, and isn't the way in to any other.
pub fn Match.spare(self, from: Size, to: Size) -> Move {
  strips = @strips()
  spare = strips.first_where(strip => {
    strip.tenant == from and strips.count(other => other.way_in[0] == strip.id) == 1
  }) else panic("each farm starts with several")

  give(spare.id, from, to)
}

// Each farm passes a strip to the next, and farm 0 pays farm 2.
pub fn Match.ring(self) -> Terms {
  Terms { moves: [@spare(0, 1), @spare(1, 2), @spare(2, 0)], rents: [pay(0, 2, 40)] }
}

// These two are for Long Dale.
pub fn two_way(rent: Int = 250) -> Terms {
  Terms { moves: [give(49, 0, 1), give(6, 1, 0)], rents: [pay(1, 0, rent)] }
}

pub fn three_way() -> Terms {
  Terms {
    moves: [give(4, 1, 2), give(16, 2, 0), give(49, 0, 1)],
    rents: [pay(0, 2, 61), pay(1, 2, 32)],
  }
}

pub fn moved(take tenants: List<Size>, moves: [Move]) -> List<Size> {
  for move in moves { tenants[move.strip] = move.to }
  tenants
}

// ## Playing

pub fn Match.propose(self, farm: Size, terms: Terms) -> Reply {
  @players[farm].post("{@path}/swaps", json.encode(terms))
}

// Proposes a swap, and returns its path.
pub fn Match.offer(self, farm: Size, terms: Terms) -> Text {
  "{@path}/swaps/{@propose(farm, terms).text_at("id")}"
}

pub fn rents_body(owed: List<Rent>) -> Text { json.object().put("rents", owed).finish() }

pub fn Match.consent(self, farm: Size, offer: Str) -> Reply {
  @players[farm].post("{offer}/consent", "")
}

pub fn Match.consent_at(self, farm: Size, offer: Str, owed: List<Rent>) -> Reply {
  @players[farm].post("{offer}/consent", rents_body(owed))
}

pub fn Match.change_rents(self, farm: Size, offer: Str, owed: List<Rent>) -> Reply {
  @players[farm].put("{offer}/rents", rents_body(owed))
}

// Proposes a swap, and has each of its farms consent.
pub fn Match.agree(self, terms: Terms) {
  farms = terms.parties()
  offer = @offer(farms[0], terms)
  for farm in farms[1..] { expect @consent(farm, offer).status() == 200 }
  expect @status(offer) == "agreed"
}

pub fn Match.close(self, number: Int) -> Reply { @agent.post("{@path}/seasons/{number}/close", "") }
