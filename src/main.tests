// These tests run the real server on a simulated network, disk and clock.
import json
import tasks
import server/access_test { Customer }
import server/request_search
import server/scenarios { Reply, TestClient, anonymous, as_user, wait }

fn with_server(scenario: fn()) { scenarios.run(main, scenario) }

fn sign_up(name: Str) -> TestClient {
  as_user(name).with_login(anonymous().post("/join", "name={name}&password={name}+password", :form))
}

// A game of three farms. Each player has the farm whose number is their place in the list.
data Match { path: Text, invitation: Text, agent: TestClient, players: List<TestClient> = [] }

fn Match.without_players(name: Str) -> Match {
  agent = sign_up("{name}-agent")
  made =
    agent.post("/games", json.object().put("name", name).put("farms", 3).put("seed", 1).finish())
  Match { path: "/games/{made.text_at("id")}", invitation: made.text_at("invitation"), agent }
}

fn Match.new(name: Str) -> Match {
  var game = Match.without_players(name)
  for farm in 0..3 {
    player = sign_up("{name}-{farm}")
    expect game.join(player).int_at("your_farm") == farm
    game.players.push(player)
  }

  game
}

fn Match.join(self, client: TestClient) -> Reply {
  client.post("{@path}/players", json.object().put("invitation", @invitation).finish())
}

fn Match.show(self) -> Reply { @agent.get(@path) }

// ## Setting up

test "a game needs a signed-in agent, a name and 2 to 30 farms" with scenarios {
  with_server(() => {
    agent = sign_up("agent")
    expect anonymous().post("/games", `{"name":"Dale","farms":2}`).status() == 401
    expect agent.post("/games", `{"name":"","farms":2}`).status() == 400
    expect agent.post("/games", `{"name":"Dale","farms":1}`).status() == 400
    expect agent.post("/games", `{"name":"Dale","farms":31}`).status() == 400
    expect agent.post("/games", `{"name":"Dale","farms":2}`).int_at("strips.size") == 30
  })
}

test "a farm takes the invitation, which only the agent is shown" with scenarios {
  with_server(() => {
    (game, ann) = (Match.without_players("dale"), sign_up("ann"))
    wrong = ann.post("{game.path}/players", `{"invitation":""}`)
    expect wrong.status() == 404
    expect wrong.body == ann.post("/games/nothing/players", `{"invitation":""}`).body
    expect ann.get(game.path).status() == 404 and ann.get("/games").int_at("items.size") == 0

    expect game.join(ann).status() == 201
    expect game.show().text_at("farms.0.player") == "ann"
    expect ann.get("/games").text_at("items.0.name") == "dale"
    expect not ann.get(game.path).contains(game.invitation)
    expect game.join(ann).text_at("error") == "already_in_game"
    expect game.join(game.agent).text_at("error") == "already_in_game"
  })
}

test "when four people race for three farms, each farm gets one" with scenarios {
  with_server(() => {
    game = Match.without_players("dale")
    people = ["ann", "bo", "cy", "di"].map(name => sign_up(name))
    replies = simulate(only: [], () => tasks.map_index(4, i => game.join(people[i])))
    seated = replies.filter(reply => reply.status() == 201)
    expect seated.map(reply => reply.int_at("your_farm")).sorted() == [0, 1, 2]
    expect replies.count(reply => reply.contains("no_vacant_farm")) == 1
  })
}

test "only the agent deletes a game" with scenarios {
  with_server(() => {
    game = Match("dale")
    expect game.players[0].delete(game.path).status() == 403
    expect game.agent.delete(game.path).status() == 204
    expect game.show().status() == 404
  })
}

test "a deleted account leaves its farm vacant, and ends the games that it ran" with scenarios {
  with_server(() => {
    game = Match("dale")
    strips = game.show().json_at("strips")
    expect game.players[1].delete("/me").status() == 204
    wait(1m)
    expect game.join(sign_up("heir")).int_at("your_farm") == 1
    expect game.show().json_at("strips") == strips

    expect game.agent.delete("/me").status() == 204
    wait(1m)
    expect game.players[0].get(game.path).status() == 404
  })
}

// ## Every route
// These tests find the routes by themselves. To them, a customer is one game and its people.

fn set_up_customer(name: Str) -> Customer {
  game = Match(name)
  Customer { people: [game.agent] + game.players }
}

test "each route keeps games apart" with scenarios {
  set_time_limit(5m)

  // An invitation works for whoever has it.
  access_test.run(with_server, set_up_customer, [
    :shared_input("POST /games/:id/players", "invitation"),
  ])
}

// This sends thousands of generated requests, and fails if one breaks a rule in state.stet, causes
// a panic or gets a 500.
test "no sequence of requests breaks a rule" (seed: request_search.Seed) with scenarios {
  request_search.run(with_server, seed, set_up_customer)
}
