// Plays the largest game on the built server, with real sockets and files: 30 farms, which swap all
// 450 strips at once in each of 100 seasons. Every other swap is changed to have 100 rents. It
// first times the suggestions for that game, and agrees a swap while the most others are open.
// PROGRAM is the server's path, and URL its address.
import exec
import json { Json }
import settings
import unix
import web

const farm_count = 30
const season_count = 100
const highest_rent = 1_000_000
const most_rents = 100
const most_open_proposals = 20

data Login is Json { name: Text, password: Text }
data Joined is Json { token: Text }
data Strip { id: Int, tenant: Int }
data Game is Json { id: Text, invitation: Text = "", strips: List<Strip> }
data Move { strip: Int, from: Int, to: Int }
data Rent { payer: Int, payee: Int, amount: Int }
data Terms is Json { moves: List<Move>, rents: List<Rent> }
data Rents is Json { rents: List<Rent> }
data Swap is Json { id: Text, status: Text }
data Suggestion { terms: Terms }
data Suggestions is Json { suggestions: List<Suggestion> }
data Account { rent: Int, margin: Int }
data Report is Json { farms: List<Account> }
data Standing { margin: Int }
data Standings is Json { is_over: Bool, farms: List<Standing> }

// Starts the server, and waits until it says that it's ready.
fn start() -> exec.Child {
  program = settings.program("PROGRAM") else panic("PROGRAM isn't set")
  options = exec.Start { output: :pipe, overrides: exec.any_environment() }
  :started(server) = exec.start(program, options) else panic("the server didn't start")
  if Exec.stream(server, :output)?.next() is none { panic("the server didn't start") }
  server
}

fn sign_up(name: Str) -> web.Client {
  url = settings.url("URL") else panic("URL isn't set")
  var api = web.Client { site: web.site(url) }
  joined = api.post_json<Joined>("/join", json.encode(Login { name, password: "a long password" }))
  api.auth = web.bearer_from_secret(copy joined.token, url)
  api
}

// Every farm passes all of its strips to the next, and farm 0 pays farm 1. If they haggle, that
// rent is then split into as many as a swap can have.
fn pass_everything_on(game_id: Str, players: [web.Client], haggles: Bool) {
  moves = players[0].get_json<Game>("/games/{game_id}").strips.map(strip => {
    Move { strip: strip.id, from: strip.tenant, to: (strip.tenant + 1) % farm_count }
  })

  terms = Terms { moves, rents: [Rent { payer: 0, payee: 1, amount: highest_rent }] }
  offer = players[0].post_json<Swap>("/games/{game_id}/swaps", json.encode(terms))
  var consent: Text = `{}`
  if haggles {
    part = Rent { payer: 0, payee: 1, amount: highest_rent / most_rents }
    consent = json.encode(Rents { rents: List.filled(most_rents, part) })
    _ = players[0].request("/games/{game_id}/swaps/{offer.id}/rents", web.Request {
      method: "PUT",
      body: :json(consent),
    })
  }

  for player in players[1..] {
    _ = player.post_json<Swap>("/games/{game_id}/swaps/{offer.id}/consent", consent)
  }
}

fn time_suggestions(game_id: Str, player: web.Client) {
  started = Clock.monotonic()
  found = player.get_json<Suggestions>("/games/{game_id}/suggestions?limit=200")
  if Clock.monotonic() - started > 2s { panic("suggestions took over two seconds") }
  if found.suggestions.size != 200 { panic("suggestions are missing") }
}

fn set_up_game(agent: web.Client, players: [web.Client], seed: Int) -> Game {
  setup = json.object().put("name", "Dale").put("farms", farm_count).put("seasons", season_count)
  game = agent.post_json<Game>("/games", setup.put("seed", seed).finish())
  for player in players {
    invited = json.object().put("invitation", game.invitation).finish()
    _ = player.post_json<Game>("/games/{game.id}/players", invited)
  }

  game
}

// Each farm makes as many proposals as it may, to take over every strip but the first. Then that
// one changes hands, so all of them are weighed again. The first strip mustn't be a way in to
// another.
fn agree_among_open_swaps(game: Game, players: [web.Client]) {
  spare = game.strips[0]
  for farm, player in players {
    wanted = game.strips[1..].filter(strip => strip.tenant != farm)
    moves = wanted.map(strip => Move { strip: strip.id, from: strip.tenant, to: farm })
    terms = json.encode(Terms { moves, rents: [] })
    for _ in 0..most_open_proposals - Int(farm == spare.tenant) {
      _ = player.post_json<Swap>("/games/{game.id}/swaps", terms)
    }
  }

  move = Move { strip: spare.id, from: spare.tenant, to: (spare.tenant + 1) % farm_count }
  offer = players[move.from].post_json<Swap>("/games/{game.id}/swaps", json.encode(Terms {
    moves: [move],
    rents: [],
  }))

  answered = players[move.to].post_json<Swap>("/games/{game.id}/swaps/{offer.id}/consent", `{}`)
  if answered.status != "agreed" { panic("the swap wasn't agreed") }
}

fn main() {
  var server = start()
  agent = sign_up("agent")
  players = List.filled_by(farm_count, farm => sign_up("player{farm}"))
  agree_among_open_swaps(set_up_game(agent, players, seed: 1), players)

  game = set_up_game(agent, players, seed: Random.below(1 << 48))
  time_suggestions(game.id, players[0])

  var total_margin = 0
  for season in 1..=season_count {
    pass_everything_on(game.id, players, haggles: season % 2 == 0)
    report = agent.post_json<Report>("/games/{game.id}/seasons/{season}/close", `{}`)
    if report.farms[1].rent != season * highest_rent { panic("the rent is wrong") }
    total_margin += report.farms.sum(account => account.margin)
  }

  // All of it is really on the disk.
  _ = exec.stop(server, :kill, 0s)
  server = start()
  expected =
    game.strips.map(strip => Strip { ..strip, tenant: (strip.tenant + season_count) % farm_count })
  if agent.get_json<Game>("/games/{game.id}").strips != expected { panic("a swap is lost") }

  standings = agent.get_json<Standings>("/games/{game.id}/standings")
  if not standings.is_over or standings.farms.sum(farm => farm.margin) != total_margin {
    panic("a season is lost")
  }

  _ = agent.get("/games/{game.id}/map")
  _ = agent.request("/games/{game.id}", web.Request { method: "DELETE" })

  // On Windows, :term is a kill.
  stopped = exec.stop(server, :term, 10s)
  if stopped is not :exited(0) and Process.system() is not :windows {
    panic("the server didn't stop cleanly")
  }
}
