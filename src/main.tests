// The scenes that cover every route at once. Those on one subject are in that subject's own file.
import json
import sql
import server/access_test { Customer }
import server/request_search
import server/scenarios { TestClient, anonymous }
import ./game { Setup }
import ./matches { Match, dale, fell, is_explained, refusal, rents_body, sign_up, with_server }
import ./samples { pay }
import ./swap { Terms }

with scenarios

// Two of these tests find the routes by themselves. To them, a customer is one game and its people.
fn set_up_customer(name: Str) -> Customer {
  game = Match.full(Setup { ..dale, name })
  expect game.consent(1, game.offer(0, Terms { moves: [game.spare(0, 1)] })).status() == 200
  expect game.players[1].post("{game.offer(0, game.ring())}/decline", "").status() == 200
  expect game.close(1).status() == 200
  expect game.agent.post("{game.path}/forecast", json.encode(game.ring())).status() == 200
  expect game.ask("keep=4,17").status() == 200
  haggled = game.offer(0, game.ring())
  expect game.change_rents(0, haggled, [pay(0, 2, 30)]).status() == 200
  expect game.consent_at(1, haggled, [pay(0, 2, 30)]).status() == 200
  _ = game.offer(0, game.ring())
  password = json.object().put("password", "{name}-deleted password").finish()
  expect sign_up("{name}-deleted").call("DELETE", "/me", password).status() == 204

  // The test knows a leak by its text, and some replies have only numbers. So it also makes sure
  // that every route of a game turns a stranger away.
  stranger = sign_up("{name}-stranger")
  Customer {
    people: [game.agent] + game.players,
    refused: [(stranger, "/games/:id/* except /games/:id/players")],
    never_sees: [(game.players + [stranger], "invitations")],
  }
}

data SavedGame { invitation: Text, players: List<Text?> }
data StoredGame is json.Json { row: SavedGame }

// There's no database to query, so this answers `never_sees` from the store. It leaves out the
// empty games that the test has players make, since they're the agents of those.
fn invitations(_query: Sql) -> List<List<Text?>> {
  games = scenarios.stored_rows("games").map(stored => {
    (json.try_decode<StoredGame>(stored.value) else panic("unreadable game")).row
  })

  games
    .filter(game => game.players.any(player => player is not none))
    .map(game => [some(game.invitation)])
}

test "each route keeps games apart" {
  set_time_limit(5m)

  // An invitation works for whoever has it.
  access_test.run(
    with_server,
    set_up_customer,
    [:shared_input("POST /games/:id/players", "invitation")],
    read_rows: invitations,
  )
}

// The test above knows a leak by its text, and these replies have only numbers.
test "an outsider can't read a game's figures" {
  with_server(() => {
    (game, outsider) = (Match.full(dale), Match.full(fell).agent)
    expect game.close(1).status() == 200
    for (client, status) in [(game.agent, 200), (outsider, 404)] {
      expect client.post("{game.path}/forecast", json.encode(game.ring())).status() == status
      for page in ["outlook", "standings", "seasons/1", "suggestions"] {
        expect client.get("{game.path}/{page}").status() == status
      }
    }
  })
}

// `two_worlds` would find these routes by itself, but it tries each number in a reply as an id, and
// never gets through a valley's.
fn Match.probe(self, client: TestClient, offer: Str, terms: Str) -> List<(Int, Text)> {
  var replies = ["/games", @path, offer, "{offer}/forecast"].map(path => client.get(path))
  for page in [
    "map", "outlook", "standings", "seasons/1", "seasons/2", "swaps", "swaps?status=agreed",
    "suggestions", "suggestions?farm=3",
  ] {
    replies.push(client.get("{@path}/{page}"))
  }

  for action in ["forecast", "swaps"] { replies.push(client.post("{@path}/{action}", terms)) }
  for action in ["consent", "decline"] { replies.push(client.post("{offer}/{action}", "")) }
  for body in [rents_body([]), `{}`] { replies.push(client.put("{offer}/rents", body)) }
  replies.push(client.post("{offer}/consent", `{"rents":40}`))
  replies.push(client.post("{@path}/players", `{"invitation":"a guess"}`))
  replies.push(client.post("{@path}/seasons/2/close", ""))
  replies.push(client.delete(@path))
  replies.map(reply => (Int(reply.status()), copy reply.body))
}

test "an outsider is sent the same replies whether or not a game exists" {
  with_server(() => {
    (game, other) = (Match.full(dale), Match.full(fell))
    expect game.consent(1, game.offer(0, Terms { moves: [game.spare(0, 1)] })).status() == 200
    expect game.close(1).status() == 200
    (offer, terms) = (game.offer(0, game.ring()), json.encode(game.ring()))

    outsiders = [other.agent, other.players[1], sign_up("stranger"), anonymous()]
    replies = outsiders.map(outsider => game.probe(outsider, offer, terms))
    expect game.agent.delete(game.path).status() == 204
    expect outsiders.map(outsider => game.probe(outsider, offer, terms)) == replies
  })
}

test "whoever is refused, and at whatever stage of a game, they're told why" {
  with_server(() => {
    game = Match.full(dale)
    (offer, terms) = (game.offer(0, game.ring()), json.encode(game.ring()))
    for number in 1..=each(0, 1, 6) { expect game.close(number).status() == 200 }

    // The agent comes last, since their probe deletes the game.
    for client in [anonymous(), sign_up("stranger")] + game.players + [game.agent] {
      _ = refusal(game.join(client))
      for (status, body) in game.probe(client, offer, terms) {
        expect status < 400 or is_explained(body)
      }
    }
  })
}

// This sends thousands of generated requests, and fails if one breaks a rule in rules.stet, causes
// a panic or gets a 500.
test "no sequence of requests breaks a rule" (seed: request_search.Seed) {
  set_time_limit(120s)
  request_search.run(with_server, seed, set_up_customer)
}
