import tasks
import server/scenarios { anonymous }
import ./matches { Match, dale, refusal, sign_up, two_way, with_server }
import ./samples { long_dale }

with scenarios

// ## Making and deleting a game

test "a game needs a signed-in agent, a name and 2 to 30 farms" {
  with_server(() => {
    agent = sign_up("agent")
    expect anonymous().post("/games", `{"name":"Dale","farms":2}`).status() == 401
    expect agent.post("/games", `{"name":"","farms":2}`).status() == 400
    expect agent.post("/games", `{"name":"Dale","farms":1}`).status() == 400
    expect agent.post("/games", `{"name":"Dale","farms":31}`).status() == 400

    made = agent.post("/games", `{"name":"Dale","farms":2}`)
    expect made.int_at("strips.size") == 30 and made.int_at("seasons") == 6
  })
}

test "the seed chooses the valley" {
  with_server(() => {
    agent = sign_up("agent")
    valleys = [7, 7, 8].map(seed => Match(Setup { ..dale, seed }, agent).show().json_at("strips"))
    expect valleys[0] == valleys[1] and valleys[0] != valleys[2]
  })
}

test "only the agent deletes a game" {
  with_server(() => {
    game = Match.full(dale)
    expect game.players[0].delete(game.path).status() == 403
    expect game.agent.delete(game.path).status() == 204
    expect game.show().status() == 404
  })
}

// ## Taking a farm

test "a farm takes the invitation, which only the agent is shown" {
  with_server(() => {
    (game, ann) = (Match(dale, sign_up("agent")), sign_up("ann"))
    wrong = ann.post("{game.path}/players", `{"invitation":""}`)
    expect wrong.status() == 404
    expect wrong.body == ann.post("/games/nothing/players", `{"invitation":""}`).body
    expect ann.get(game.path).status() == 404 and ann.get("/games").int_at("items.size") == 0

    joined = game.join(ann)
    expect joined.status() == 201 and not joined.contains(game.invitation)
    expect game.show().text_at("farms.0.player") == "ann"
    expect ann.get("/games").text_at("items.0.name") == "dale"
    expect not ann.get(game.path).contains(game.invitation)
    expect game.join(ann).text_at("error") == "already_in_game"
    expect game.join(game.agent).text_at("error") == "already_in_game"
  })
}

test "when four people race for three farms, each farm gets one" {
  with_server(() => {
    game = Match(dale, sign_up("agent"))
    people = ["ann", "bo", "cy", "di"].map(name => sign_up(name))
    replies = simulate(only: [], () => tasks.map_index(4, i => game.join(people[i])))
    seated = replies.filter(reply => reply.status() == 201)
    expect seated.map(reply => reply.int_at("your_farm")).sorted() == [0, 1, 2]
    expect replies.count(reply => reply.contains("no_vacant_farm")) == 1
  })
}

test "someone who can't take a farm is told why" {
  with_server(() => {
    game = Match.full(long_dale)
    (newcomer, player) = (game.join(sign_up("newcomer")), game.join(game.players[0]))
    expect refusal(newcomer) == (409, "no_vacant_farm")
    expect newcomer.text_at("message") == "Every farm in this game already has a player."
    expect refusal(player) == (409, "already_in_game")
    expect player.text_at("message") == "You're already in this game, so you can't take a farm."
  })
}

test "a swap waits for a vacant farm's player, and a farm can be taken after the last season" {
  with_server(() => {
    var game = Match(long_dale, sign_up("agent"), [sign_up("ann")])
    (offer, bo) = (game.offer(0, two_way(rent: 60)), sign_up("bo"))
    expect game.join(bo).int_at("your_farm") == 1
    game.players.push(bo)
    expect game.consent(1, offer).text_at("status") == "agreed"
    expect game.margins() == [5_286, 5_284, 4_201, 4_463]

    expect game.close(1).status() == 200
    late = game.join(sign_up("cy"))
    expect late.status() == 201 and late.int_at("your_farm") == 2
  })
}

// ## Showing the valley

test "each strip is shown with its neighbors" {
  with_server(() => {
    strips = Match(dale, sign_up("agent")).strips()
    for strip in strips {
      neighbors = strips.filter(other => other.bounds.adjoins(strip.bounds))
      expect strip.adjoins == neighbors.map(other => other.id)
    }
  })
}

test "the map labels each strip with its tenant, and escapes the game's name" {
  with_server(() => {
    agent = sign_up("agent")
    made = agent.post("/games", `{"name":"<b>Dale","farms":2}`)
    map = agent.get("/games/{made.text_at("id")}/map").body
    expect map.contains("&lt;b&gt;Dale") and not map.contains("<b>")
    for id in 0..30 {
      (soil, tenant) = (made.text_at("strips.{id}.soil"), made.int_at("strips.{id}.tenant"))
      expect map.contains(">{id} {soil} (F{tenant})<")
    }
  })
}
