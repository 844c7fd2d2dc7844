import server/scenarios { anonymous, as_user, wait }
import ./matches { Match, add_older_games, dale, refusal, sign_up, with_server }
import ./samples { long_dale, pay }
import ./swap { Terms }

with scenarios

// ## Sessions

test "logging out ends one session, and the other can delete the account" {
  with_server(() => {
    first = sign_up("ann")
    second =
      as_user("ann").with_login(anonymous().post("/login", "name=ann&password=ann+password", :form))
    _ = first.post("/logout", "")
    expect first.get("/games").status() == 401 and second.get("/games").status() == 200

    expect second.call("DELETE", "/me", `{"password":"a long`).status() == 400
    expect second.get("/games").status() == 200
    expect second.call("DELETE", "/me", `{"password":null}`).status() == 204
    expect second.get("/games").status() == 401
  })
}

// ## Deleting an account

test "a wrong password deletes nothing, even just after logging in" {
  with_server(() => {
    game = Match.full(dale)
    for body in [`{"password":"wrong password"}`, `{"password":""}`, `{"password":12345678}`] {
      expect game.agent.call("DELETE", "/me", body).status() == 403
    }

    wait(1m)
    expect game.show().status() == 200

    expect game.players[0].delete("/me").status() == 204
    expect game.agent.call("DELETE", "/me", `{"password":"dale-agent password"}`).status() == 204
    expect game.show().status() == 401
  })
}

test "the password can be left out for just ten minutes" {
  with_server(() => {
    (ann, bo) = (sign_up("ann"), sign_up("bo"))
    wait(9m)
    expect ann.delete("/me").status() == 204
    wait(2m)
    expect bo.delete("/me").status() == 403
  })
}

type MinutesSinceLogin = Int where 0 <= it <= 20

test "whatever is sent as a password, and whenever, only the right one deletes an account" (
  minutes: MinutesSinceLogin,
  guess: Text,
  value: json.Sample,
) {
  with_server(() => {
    ann = sign_up("ann")
    wait(1m * minutes)
    for sent in [json.quote(guess), value.tree().root().json()] {
      if sent == "null" or sent == `"ann password"` { continue }
      expect refusal(ann.call("DELETE", "/me", `{"password":` + sent + `}`))
        == (403, "bad_password")
    }

    expect refusal(ann.call("DELETE", "/me", "password={guess.percent_encode()}x", :form))
      == (403, "bad_password")
    expect ann.call("DELETE", "/me", `{"password":"ann password"}`).status() == 204
  })
}

// ## What a deleted account leaves behind

test "a deleted account leaves its farm vacant, and ends the games that it ran" {
  with_server(() => {
    game = Match.full(dale)
    strips = game.show().json_at("strips")
    expect game.players[1].delete("/me").status() == 204
    wait(1m)
    expect game.join(sign_up("heir")).int_at("your_farm") == 1
    expect game.show().json_at("strips") == strips

    expect game.agent.post("/games", `{"name":"Fell","farms":2}`).status() == 201
    expect game.agent.delete("/me").status() == 204
    wait(1m)
    expect scenarios.stored_rows("games").is_empty()
    expect game.players[0].get(game.path).status() == 404
  })
}

test "a farm's next player isn't held to the last one's consent" {
  with_server(() => {
    game = Match.full(dale)
    (before, offer) = (game.tenants(), game.offer(0, Terms { moves: [game.spare(0, 1)] }))
    expect game.players[0].delete("/me").status() == 204
    wait(1m)
    expect game.join(sign_up("heir")).int_at("your_farm") == 0
    expect game.consent(1, offer).text_at("message") == "This swap is already lapsed."
    expect game.tenants() == before
  })
}

test "a consent doesn't outlast its account, even for a moment" {
  with_server(() => {
    ann = sign_up("ann")
    add_older_games(ann)
    game = Match(dale, sign_up("agent"), [ann, sign_up("bo")])
    (before, offer) = (game.tenants(), game.offer(0, Terms { moves: [game.spare(0, 1)] }))
    expect ann.delete("/me").status() == 204
    expect game.consent(1, offer).status() == 409
    wait(1m)
    expect game.status(offer) == "lapsed" and game.tenants() == before
  })
}

test "a deleted account calls off just the swaps that name its farm" {
  with_server(() => {
    cy = sign_up("cy")
    add_older_games(cy)
    game = Match(dale, sign_up("agent"), [sign_up("ann"), sign_up("bo"), cy])
    paid_by_cy = Terms { moves: [game.spare(1, 0)], rents: [pay(2, 1, 5)] }
    (named, unnamed) =
      (game.offer(0, paid_by_cy), game.offer(0, Terms { moves: [game.spare(0, 1)] }))
    expect cy.delete("/me").status() == 204
    expect game.consent(1, named).text_at("message") == "This swap is already lapsed."
    expect game.consent(1, unnamed).text_at("status") == "agreed"
  })
}

test "an invitation doesn't outlast its agent's account, even for a moment" {
  with_server(() => {
    (agent, ann) = (sign_up("agent"), sign_up("ann"))
    add_older_games(agent)
    game = Match(dale, agent)
    expect agent.delete("/me").status() == 204
    expect game.join(ann).status() == 404
  })
}

test "a farm isn't in a suggestion once its account is deleted, even for a moment" {
  with_server(() => {
    cy = sign_up("cy")
    add_older_games(cy)
    game = Match(long_dale, sign_up("agent"), [sign_up("ann"), sign_up("bo"), cy])
    expect game.suggestions("farm=2").size == 10
    expect cy.delete("/me").status() == 204
    expect game.suggestions("limit=200").size == 35
  })
}
