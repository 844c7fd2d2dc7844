// These tests run the real server on a simulated network, disk and clock.
import json
import sql
import tasks
import server/access_test { Customer }
import server/request_search
import server/scenarios { Reply, TestClient, anonymous, as_user, kill, start, wait }
import ./game { Setup }
import ./matches {
  Match, add_older_games, dale, fell, is_explained, moved, refusal, rents_body, sign_up, three_way,
  two_way, with_server,
}
import ./samples { give, long_dale, pay }
import ./swap { Terms }

// ## What one swap does to another

// These two are for Long Dale. After the second, strip 4 is worth less to farm 2.
fn exchange_of_4_and_38() -> Terms {
  Terms { moves: [give(4, 1, 2), give(38, 2, 1)], rents: [pay(2, 1, 407)] }
}

fn exchange_beside_4() -> Terms {
  Terms { moves: [give(10, 2, 3), give(11, 2, 3), give(39, 3, 2)] }
}

test "a swap stays open when another leaves it worth as much" with scenarios {
  with_server(() => {
    game = Match.full(long_dale)
    offer = game.offer(2, exchange_of_4_and_38())
    expect game.forecast(offer) == [253, 253]
    game.agree(Terms { moves: [give(21, 2, 3), give(59, 3, 2)] })
    expect game.status(offer) == "open" and game.forecast(offer) == [253, 253]
    expect game.consent(1, offer).text_at("status") == "agreed"
  })
}

test "a swap lapses when another makes it worth less to its proposer" with scenarios {
  with_server(() => {
    game = Match.full(long_dale)
    offer = game.offer(2, exchange_of_4_and_38())
    game.agree(exchange_beside_4())
    weighed = game.agent.post("{game.path}/forecast", json.encode(exchange_of_4_and_38()))
    expect weighed.int_at("changes.1.margin") == -27
    expect game.status(offer) == "lapsed"
    expect refusal(game.consent(1, offer)) == (409, "not_open")

    kill()
    start([])
    expect refusal(game.consent(1, offer)) == (409, "not_open")
  })
}

test "a swap lapses only if the farm that it's worth less to has consented" with scenarios {
  with_server(() => {
    game = Match.full(long_dale)
    offer = game.offer(0, Terms { ..three_way(), rents: [pay(0, 1, 113), pay(2, 1, 181)] })
    expect game.forecast(offer) == [258, 257, 257]
    farm = each(1, 2)
    expect game.consent(farm, offer).status() == 200
    game.agree(exchange_beside_4())
    if farm == 2 {
      expect game.status(offer) == "lapsed"
    } else {
      expect game.status(offer) == "open" and game.forecast(offer) == [258, 257, 42]
      expect game.agent.get(offer).json_at("consents") == "[0,1]"
    }
  })
}

test "a swap lapses when another takes away a way in that it needs" with scenarios {
  with_server(() => {
    game = Match.full(long_dale)
    offer = game.offer(2, Terms { moves: [give(34, 2, 3)] })
    game.agree(Terms { moves: [give(32, 3, 1)] })
    expect game.status(offer) == "lapsed"
  })
}

test "when a consent races with a swap that would spoil it, it's never agreed at a loss"
    with scenarios {
  with_server(() => {
    game = Match.full(long_dale)
    offers = [game.offer(2, exchange_of_4_and_38()), game.offer(2, exchange_beside_4())]
    statuses =
      simulate(only: [], () => tasks.map_index(2, i => game.consent([1, 3][i], offers[i]).status()))

    // Each makes the other worth less to farm 2.
    expect statuses.sorted() == [200, 409]
    for i, offer in offers {
      expect game.status(offer) == if statuses[i] == 200 { "agreed" } else { "lapsed" }
    }
  })
}

test "whatever fails, a swap is never saved without the lapses that it causes" with scenarios {
  with_server(() => {
    game = Match.full(long_dale)
    (offer, other) = (game.offer(2, exchange_of_4_and_38()), game.offer(2, exchange_beside_4()))
    _ = simulate(() => game.consent(3, other))
    expect game.status(offer) == if game.status(other) == "agreed" { "lapsed" } else { "open" }
  })
}

// ## Every route
// These tests find the routes by themselves. To them, a customer is one game and its people.

fn set_up_customer(name: Str) -> Customer {
  game = Match.full(Setup { ..dale, name })
  expect game.consent(1, game.offer(0, Terms { moves: [game.spare(0, 1)] })).status() == 200
  expect game.players[1].post("{game.offer(0, game.ring())}/decline", "").status() == 200
  expect game.close(1).status() == 200
  expect game.agent.post("{game.path}/forecast", json.encode(game.ring())).status() == 200
  expect game.ask("keep=4,17").status() == 200
  haggled = game.offer(0, game.ring())
  expect game.change_rents(0, haggled, [pay(0, 2, 30)]).status() == 200
  expect game.consent_at(1, haggled, [pay(0, 2, 30)]).status() == 200
  _ = game.offer(0, game.ring())
  leaving = json.object().put("password", "{name}-leaver password").finish()
  expect sign_up("{name}-leaver").call("DELETE", "/me", leaving).status() == 204

  // The test knows a leak by its text, and some replies have only numbers. So it also makes sure
  // that every route of a game turns a stranger away.
  stranger = sign_up("{name}-stranger")
  Customer {
    people: [game.agent] + game.players,
    refused: [(stranger, "/games/:id/* except /games/:id/players")],
    never_sees: [(game.players + [stranger], "invitations")],
  }
}

data SavedGame { invitation: Text, players: List<Text?> }
data StoredGame is json.Json { row: SavedGame }

// There's no database to query, so this answers `never_sees` from the store. It leaves out the
// empty games that the test has players make, since they're the agents of those.
fn invitations(_query: Sql) -> List<List<Text?>> {
  games = scenarios.stored_rows("games").map(stored => {
    (json.try_decode<StoredGame>(stored.value) else panic("unreadable game")).row
  })

  games
    .filter(game => game.players.any(player => player is not none))
    .map(game => [some(game.invitation)])
}

test "each route keeps games apart" with scenarios {
  set_time_limit(5m)

  // An invitation works for whoever has it.
  access_test.run(
    with_server,
    set_up_customer,
    [:shared_input("POST /games/:id/players", "invitation")],
    read_rows: invitations,
  )
}

// The test above knows a leak by its text, and these replies have only numbers.
test "an outsider can't read a game's figures" with scenarios {
  with_server(() => {
    (game, outsider) = (Match.full(dale), Match.full(fell).agent)
    expect game.close(1).status() == 200
    for (client, status) in [(game.agent, 200), (outsider, 404)] {
      expect client.post("{game.path}/forecast", json.encode(game.ring())).status() == status
      for page in ["outlook", "standings", "seasons/1", "suggestions"] {
        expect client.get("{game.path}/{page}").status() == status
      }
    }
  })
}

// `two_worlds` would find these routes by itself, but it tries each number in a reply as an id, and
// never gets through a valley's.
fn Match.probe(self, client: TestClient, offer: Str, terms: Str) -> List<(Int, Text)> {
  var replies = ["/games", @path, offer, "{offer}/forecast"].map(path => client.get(path))
  for page in [
    "map", "outlook", "standings", "seasons/1", "seasons/2", "swaps", "swaps?status=agreed",
    "suggestions", "suggestions?farm=3",
  ] {
    replies.push(client.get("{@path}/{page}"))
  }

  for action in ["forecast", "swaps"] { replies.push(client.post("{@path}/{action}", terms)) }
  for action in ["consent", "decline"] { replies.push(client.post("{offer}/{action}", "")) }
  for body in [rents_body([]), `{}`] { replies.push(client.put("{offer}/rents", body)) }
  replies.push(client.post("{offer}/consent", `{"rents":40}`))
  replies.push(client.post("{@path}/players", `{"invitation":"a guess"}`))
  replies.push(client.post("{@path}/seasons/2/close", ""))
  replies.push(client.delete(@path))
  replies.map(reply => (Int(reply.status()), copy reply.body))
}

test "an outsider is sent the same replies whether or not a game exists" with scenarios {
  with_server(() => {
    (game, other) = (Match.full(dale), Match.full(fell))
    expect game.consent(1, game.offer(0, Terms { moves: [game.spare(0, 1)] })).status() == 200
    expect game.close(1).status() == 200
    (offer, terms) = (game.offer(0, game.ring()), json.encode(game.ring()))

    outsiders = [other.agent, other.players[1], sign_up("stranger"), anonymous()]
    replies = outsiders.map(outsider => game.probe(outsider, offer, terms))
    expect game.agent.delete(game.path).status() == 204
    expect outsiders.map(outsider => game.probe(outsider, offer, terms)) == replies
  })
}

test "whoever is refused, and at whatever stage of a game, they're told why" with scenarios {
  with_server(() => {
    game = Match.full(dale)
    (offer, terms) = (game.offer(0, game.ring()), json.encode(game.ring()))
    for number in 1..=each(0, 1, 6) { expect game.close(number).status() == 200 }

    // The agent comes last, since their probe deletes the game.
    for client in [anonymous(), sign_up("stranger")] + game.players + [game.agent] {
      _ = refusal(game.join(client))
      for (status, body) in game.probe(client, offer, terms) {
        expect status < 400 or is_explained(body)
      }
    }
  })
}

// This sends thousands of generated requests, and fails if one breaks a rule in state.stet, causes
// a panic or gets a 500.
test "no sequence of requests breaks a rule" (seed: request_search.Seed) with scenarios {
  set_time_limit(120s)
  request_search.run(with_server, seed, set_up_customer)
}
