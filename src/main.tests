// These tests run the real server on a simulated network, disk and clock.
import json
import random
import sql
import tasks
import server/access_test { Customer }
import server/request_search
import server/scenarios { Reply, TestClient, anonymous, as_user, kill, start, wait }
import ./game { Setup }
import ./matches {
  Match, add_older_games, dale, fell, is_explained, moved, refusal, rents_body, sign_up, three_way,
  two_way, with_server,
}
import ./samples { give, long_dale, pay }
import ./swap { Terms }

// ## Swaps

test "no strip moves until the last party consents" with scenarios {
  with_server(() => {
    game = Match.full(dale)
    (before, terms) = (game.tenants(), game.ring())
    offer = game.offer(0, terms)
    expect game.consent(1, offer).json_at("consents") == "[0,1]"
    expect game.agent.post("{offer}/consent", "").text_at("error") == "not_player"
    expect game.tenants() == before
    expect game.agent.get("{game.path}/swaps").int_at("items.size") == 1

    expect game.consent(2, offer).text_at("status") == "agreed"
    expect game.tenants() == moved(before, terms.moves)
    expect game.agent.get("{game.path}/swaps").int_at("items.size") == 0
    expect game.agent.get("{game.path}/swaps?status=agreed").int_at("items.size") == 1
  })
}

test "a consent may name the rents that it's for, and the rest of its body is ignored"
    with scenarios {
  with_server(() => {
    game = Match.full(dale)
    (offer, player) = (game.offer(0, game.ring()), game.players[1])
    refused = game.consent_at(1, offer, [pay(0, 2, 41)])
    expect refused.status() == 409 and refused.text_at("error") == "rents_changed"
    for body in [
      `{"rents":null}`,
      `{"rents":40}`,
      `{"rents":[{"payer":0,"payee":2,"amount":0}]}`,
      "yes",
      " ",
      "null",
      `[]`,
      `{"note":"gladly"}`,
    ] {
      expect player.post("{offer}/consent", body).status() == 400
    }

    shown = player.get(offer)
    expect shown.json_at("consents") == "[0]"
    for body in ["", `{}`, shown.body] {
      expect player.post("{offer}/consent", body).json_at("consents") == "[0,1]"
    }

    expect game.consent_at(2, offer, [pay(0, 2, 40)]).text_at("status") == "agreed"
  })
}

test "terms can be weighed before and after they're proposed, which changes nothing"
    with scenarios {
  with_server(() => {
    game = Match.full(dale)
    (terms, player) = (game.ring(), game.players[1])
    outlook = player.get("{game.path}/outlook")
    weighed = player.post("{game.path}/forecast", json.encode(terms))
    offer = game.offer(0, terms)
    expect player.get("{offer}/forecast").body == weighed.body
    expect player.get("{game.path}/outlook").body == outlook.body

    for farm in 1..3 { expect game.consent(farm, offer).status() == 200 }
    expect player.get("{offer}/forecast").text_at("error") == "not_open"
    expect player.get("{game.path}/outlook").int_at("farms.1.margin")
      == outlook.int_at("farms.1.margin") + weighed.int_at("changes.1.margin")
  })
}

test "the invitation is the same after a swap and a season" with scenarios {
  with_server(() => {
    game = Match.full(dale)
    expect game.consent(1, game.offer(0, Terms { moves: [game.spare(0, 1)] })).status() == 200
    expect game.close(1).status() == 200
    expect game.show().text_at("invitation") == game.invitation
  })
}

test "a player in another game can't see or answer a swap" with scenarios {
  with_server(() => {
    (game, other) = (Match.full(dale), Match.full(fell))
    offer = game.offer(0, game.ring())
    for path in [offer, offer.replace(game.path, other.path)] {
      expect other.players[1].get(path).status() == 404
      expect other.players[1].get("{path}/forecast").status() == 404
      expect other.consent(1, path).status() == 404
    }
  })
}

test "a swap has at most 100 rents, each of 1 to 1,000,000 crowns" with scenarios {
  with_server(() => {
    game = Match.full(dale)
    moves = json.encode([game.spare(0, 1)])
    for (count, amount, status) in [
      (100, 1_000_000, 201),
      (101, 1, 400),
      (1, 0, 400),
      (1, 1_000_001, 400),
    ] {
      rent = json.object().put("payer", 0).put("payee", 1).put("amount", amount).finish()
      owed = List.filled(count, "{rent}").join(",")
      body = `{"moves":` + moves + `,"rents":[` + owed + `]}`
      expect game.players[0].post("{game.path}/swaps", body).status() == status
    }
  })
}

test "a swap that would strand a strip is refused, and says which" with scenarios {
  with_server(() => {
    game = Match.full(dale)
    back = game.strips().first_where(strip => strip.way_in.size == 2) else panic("no back strip")
    front = give(back.way_in[0], back.tenant, (back.tenant + 1) % 3)
    refused = game.propose(back.tenant, Terms { moves: [front] })
    expect refused.status() == 409
    expect refused.text_at("message") == "These strips would have no way in: {back.id}"
  })
}

test "when two farms race for one strip, one gets it and the other swap lapses" with scenarios {
  with_server(() => {
    game = Match.full(dale)
    (before, moves) = (game.tenants(), [game.spare(0, 1), game.spare(0, 2)])
    offers = moves.map(move => game.offer(0, Terms { moves: [move] }))
    unrelated = game.offer(1, Terms { moves: [game.spare(1, 2)] })
    statuses =
      simulate(only: [], () => tasks.map_index(2, i => game.consent(i + 1, offers[i]).status()))
    expect statuses.sorted() == [200, 409]

    winner = if statuses[0] == 200 { 0 } else { 1 }
    expect game.tenants() == moved(before, [moves[winner]])
    expect game.status(offers[1 - winner]) == "lapsed" and game.status(unrelated) == "open"
  })
}

test "when the last consent races with backing out, just one of them counts" with scenarios {
  with_server(() => {
    game = Match.full(dale)
    (before, move) = (game.tenants(), game.spare(0, 1))
    offer = game.offer(0, Terms { moves: [move] })
    answers = ["decline", "consent"]
    statuses = simulate(
      only: [],
      () => tasks.map_index(2, i => game.players[i].post("{offer}/{answers[i]}", "").status()),
    )
    expect statuses.sorted() == [200, 409]
    expect game.tenants() == if statuses[0] == 200 { before } else { moved(before, [move]) }
  })
}

test "whatever fails, a swap is saved whole or not at all" with scenarios {
  with_server(() => {
    game = Match.full(dale)
    (before, terms) = (game.tenants(), game.ring())
    offer = game.offer(0, terms)
    replies = simulate(() => tasks.map_index(2, i => game.consent(i + 1, offer)))

    is_agreed = game.status(offer) == "agreed"
    expect game.tenants() == if is_agreed { moved(before, terms.moves) } else { before }
    expect is_agreed or not replies.all(reply => reply.end is :status(200))

    for farm in 1..3 { _ = game.consent(farm, offer) }
    expect game.tenants() == moved(before, terms.moves)
  })
}

// ## Suggestions

test "a suggestion has terms to propose and their forecast, and open swaps don't affect it"
    with scenarios {
  with_server(() => {
    game = Match.full(long_dale)
    reply = game.agent.get("{game.path}/suggestions")
    terms = reply.json_at("suggestions.0.terms")
    expect reply.int_at("suggestions.size") == 10
    expect terms
      == `{"moves":[{"strip":4,"from":1,"to":2},{"strip":16,"from":2,"to":1}],`
        + `"rents":[{"payer":2,"payee":1,"amount":115}]}`
    expect reply.json_at("suggestions.0.changes")
      == game.agent.post("{game.path}/forecast", terms).json_at("changes")
    expect scenarios.stored_rows("swaps").is_empty()

    expect game.players[1].post("{game.path}/swaps", terms).status() == 201
    expect game.ask("").body == reply.body
  })
}

test "each option for suggestions is passed on" with scenarios {
  with_server(() => {
    game = Match.full(long_dale)
    expect game.suggestions("limit=13").size == 13
    expect game.suggestions("farm=3&limit=1").map(found => found.terms.moves)
      == [[give(4, 1, 2), give(24, 3, 1), give(58, 2, 3)]]
    expect game.suggestions("together=true&keep=0,29")[1].terms.moves
      == [give(2, 3, 0), give(49, 0, 3)]
    expect game.ask("together=false&keep=").body == game.ask("").body
  })
}

test "swaps suggested together give what was shown, even if they're agreed at once" with scenarios {
  with_server(() => {
    game = Match.full(long_dale)
    (before, round) = (game.margins(), game.suggestions("together=true"))
    expect round.size == 2
    match each("in order", "backward", "at once") {
      "in order" => for suggestion in round { game.agree(suggestion.terms) }
      "backward" => for suggestion in round.reversed() { game.agree(suggestion.terms) }
      else => simulate(only: [], () => { _ = tasks.map_index(2, i => game.agree(round[i].terms)) })
    }

    after = game.margins()
    expect List.filled_by(4, farm => after[farm] - before[farm]) == [138, 323, 323, 137]
  })
}

test "suggestions are refused for bad options, to outsiders and after the last season"
    with scenarios {
  with_server(() => {
    (game, outsider) = (Match.full(long_dale), sign_up("outsider"))
    expect game.ask("farm=4").text_at("error") == "no_such_farm"
    expect game.ask("keep=3,60").text_at("error") == "no_such_strip"
    for options in [
      "farm=4", "farm=-1", "farm=x", "farm=", "keep=3,60", "keep=x", "keep=3,", "keep=-1",
      "keep=3&keep=4", "limit=0", "limit=201", "together=maybe",
    ] {
      expect game.ask(options).status() == 400
      expect outsider.get("{game.path}/suggestions?{options}").status() == 404
    }

    expect game.close(1).status() == 200
    expect game.ask("").status() == 409 and game.ask("").text_at("error") == "game_over"
  })
}

// ## Changing the rent

test "a change of rent leaves the same swap open, and outlasts a restart" with scenarios {
  with_server(() => {
    game = Match.full(long_dale)
    offer = game.offer(0, two_way())
    (proposed, outlook) = (game.agent.get(offer), game.agent.get("{game.path}/outlook"))
    changed = game.change_rents(0, offer, [pay(1, 0, 200)])
    expect changed.status() == 200 and changed.text_at("status") == "open"
    expect changed.body == proposed.body.replace(`"amount":250`, `"amount":200`)
    expect game.forecast(offer) == [185, -95]
    expect game.agent.get("{game.path}/outlook").body == outlook.body
    expect game.agent.get("{game.path}/swaps").json_at("items") == "[{changed.body}]"
    for status in ["declined", "lapsed"] {
      expect game.agent.get("{game.path}/swaps?status={status}").int_at("items.size") == 0
    }

    kill()
    start([])
    expect game.rents(offer) == [pay(1, 0, 200)]
    expect refusal(game.consent(1, offer)) == (409, "rents_changed")
  })
}

test "the rent can be dropped, or turned round" with scenarios {
  with_server(() => {
    game = Match.full(long_dale)
    offer = game.offer(0, two_way())
    expect game.change_rents(0, offer, []).json_at("rents") == "[]"
    expect game.forecast(offer) == [-15, 105]
    expect game.change_rents(0, offer, [pay(0, 1, 40)]).status() == 200
    expect game.forecast(offer) == [-55, 145]
  })
}

test "a ring's rents are changed together" with scenarios {
  with_server(() => {
    game = Match.full(long_dale)
    offer = game.offer(0, three_way())
    expect game.forecast(offer) == [310, -69, 531]
    expect game.change_rents(0, offer, [pay(0, 2, 100), pay(1, 2, 50)]).status() == 200
    expect game.forecast(offer) == [271, -87, 588]
  })
}

test "a swap is agreed at its new rent, which is then final" with scenarios {
  with_server(() => {
    game = Match.full(long_dale)
    (before, offer) = (game.margins(), game.offer(0, two_way()))
    expect game.change_rents(0, offer, [pay(1, 0, 200)]).status() == 200
    shown = game.players[1].get(offer)
    expect game.players[1].post("{offer}/consent", shown.body).text_at("status") == "agreed"
    expect game.rises_since(before) == [185, -95, 0, 0]
    expect refusal(game.change_rents(0, offer, [pay(1, 0, 300)])) == (409, "not_open")
    expect game.rents(offer) == [pay(1, 0, 200)]
  })
}

test "anyone but the proposer is refused a change of rent, whatever they send" with scenarios {
  with_server(() => {
    (game, outsider) = (Match.full(long_dale), sign_up("outsider"))
    (offer, body) = (game.offer(0, two_way()), each(rents_body([pay(1, 0, 200)]), `{}`))
    for farm in [1, 2] {
      expect refusal(game.players[farm].put("{offer}/rents", body)) == (403, "not_proposer")
    }

    expect refusal(game.agent.put("{offer}/rents", body)) == (403, "not_player")
    expect outsider.put("{offer}/rents", body).status() == 404
    expect game.rents(offer) == [pay(1, 0, 250)]

    expect game.close(1).status() == 200
    expect refusal(game.players[0].put("{offer}/rents", body)) == (409, "not_open")
  })
}

test "rents that are refused leave the swap as it was" with scenarios {
  with_server(() => {
    game = Match.full(long_dale)
    offer = game.offer(0, two_way())
    proposed = game.agent.get(offer).body
    expect refusal(game.change_rents(0, offer, [pay(1, 1, 250)])) == (400, "same_farm")
    expect refusal(game.change_rents(0, offer, [pay(4, 0, 250)])) == (400, "no_such_farm")
    expect refusal(game.change_rents(0, offer, [pay(1, 0, 250), pay(2, 0, 30)]))
      == (400, "parties_changed")
    for body in [
      `{"rents":[{"payer":1,"payee":0,"amount":0}]}`,
      `{"rents":[{"payer":1,"payee":0,"amount":1000001}]}`,
      rents_body(List.filled(101, pay(1, 0, 1))),
      `{}`,
      `{"rents":null}`,
      `{"rents":[],"moves":[{"strip":6,"from":1,"to":0}]}`,
    ] {
      expect game.players[0].put("{offer}/rents", body).status() == 400
    }

    expect game.agent.get(offer).body == proposed
    expect game.consent(1, offer).text_at("status") == "agreed"
  })
}

test "a change of rent counts toward neither quota" with scenarios {
  with_server(() => {
    game = Match.full(long_dale)
    first = game.offer(0, two_way())
    for _ in 0..19 { expect game.propose(0, two_way()).status() == 201 }
    expect game.propose(0, two_way()).status() == 409
    for amount in 1..=501 {
      expect game.change_rents(0, first, [pay(1, 0, amount)]).status() == 200
    }

    expect game.players[0].post("{first}/decline", "").status() == 200
    expect game.propose(0, two_way()).status() == 201
  })
}

test "a farm that consented before a change of rent has to consent again" with scenarios {
  with_server(() => {
    game = Match.full(long_dale)
    (before, offer) = (game.margins(), game.offer(0, three_way()))
    expect game.consent(1, offer).json_at("consents") == "[0,1]"
    expect game.change_rents(0, offer, [pay(1, 0, 900)]).json_at("consents") == "[0]"
    expect game.consent_at(2, offer, [pay(1, 0, 900)]).text_at("status") == "open"
    expect game.margins() == before

    // The same request again is no change, so farm 2's consent stands.
    expect game.change_rents(0, offer, [pay(1, 0, 900)]).json_at("consents") == "[0,2]"
    expect game.consent_at(1, offer, [pay(1, 0, 900)]).text_at("status") == "agreed"
  })
}

test "when a consent races with a rise in rent, the farm never pays the higher one" with scenarios {
  with_server(() => {
    game = Match.full(long_dale)
    (before, offer) = (game.margins(), game.offer(0, two_way()))
    body = each("", rents_body([pay(1, 0, 250)]))
    (answer, change) = simulate(
      only: [],
      () => tasks.all(
        () => game.players[1].post("{offer}/consent", body),
        () => game.change_rents(0, offer, [pay(1, 0, 900)]),
      ),
    )

    if answer.status() == 200 {
      expect refusal(change) == (409, "not_open") and game.rises_since(before) == [235, -145, 0, 0]
    } else {
      expect refusal(answer) == (409, "rents_changed") and change.status() == 200
      expect game.status(offer) == "open" and game.margins() == before
    }
  })
}

test "whatever fails, new rents are never saved with a consent to the old ones" with scenarios {
  with_server(() => {
    game = Match.full(long_dale)
    offer = game.offer(0, three_way())
    (_, change) = simulate(
      () => tasks.all(
        () => game.consent(1, offer),
        () => game.change_rents(0, offer, [pay(1, 0, 900)]),
      )
    )

    if game.rents(offer) == three_way().rents {
      expect change.end is not :status(200)
    } else {
      expect game.rents(offer) == [pay(1, 0, 900)]
      expect game.agent.get(offer).json_at("consents") == "[0]"
      expect refusal(game.consent(1, offer)) == (409, "rents_changed")
    }
  })
}

// ## Reading a consent

// As Windows writes text: a byte-order mark, and then two bytes for each character.
fn in_utf16(ascii: Str) -> List<u8> {
  var bytes: List<u8> = [0xff, 0xfe]
  for byte in ascii.bytes { bytes.put_le16(byte) }
  bytes
}

test "a consent that can't be read is refused, and changes nothing" with scenarios {
  with_server(() => {
    (game, outsider) = (Match.full(long_dale), sign_up("outsider"))
    offer = game.offer(0, two_way())
    proposed = game.agent.get(offer).body
    owed = `[{"payer":1,"payee":0,"amount":200}]`
    for (client, status) in [(game.players[1], 400), (outsider, 404)] {
      for body in [
        `{"rents":OWED,"note":"a","note":"b"}`,
        `{"rents":OWED,"rents":OWED}`,
        `{"rents":OWED,}`,
        `{"rents":OWED`,
        `OWED`,
        `{"rent":OWED}`,
        `{"terms":{"rents":OWED}}`,
        `{"consent":false}`,
      ] {
        expect client.post("{offer}/consent", body.replace("OWED", owed)).status() == status
      }

      wide = in_utf16(rents_body([pay(1, 0, 200)]))
      expect client.call_with_bytes("POST", "{offer}/consent", wide).status() == status
      expect client.post("{offer}/consent", "rents={owed.percent_encode()}", :form).status()
        == status
    }

    expect game.agent.get(offer).body == proposed
  })
}

test "a consent agrees a swap if it's bare, or names the swap's rents" with scenarios {
  with_server(() => {
    game = Match.full(long_dale)
    offer = game.offer(0, two_way())
    expect refusal(game.consent_at(1, offer, [pay(1, 0, 200)])) == (409, "rents_changed")

    noted = `{"rents":[{"payer":1,"payee":0,"amount":250}],"note":"gladly"}`
    bodies: List<Text> = ["", `{}`, "\{ }\n", noted, game.agent.get(offer).body]
    reply = game.players[1].post("{offer}/consent", bodies[each(0..bodies.size)])
    expect reply.text_at("status") == "agreed"
    expect game.agent.get("{game.path}/outlook").int_at("farms.1.rent") == -250
  })
}

// Cuts a stretch out of the body, and may put something else there.
fn garbled(body: Str, edit rng: random.Rng) -> List<u8> {
  from = rng.below(body.size + 1)
  to = min(from + rng.below([2, 8, body.size][rng.below(3)]), body.size)
  pieces: List<Text> = ["", ",", `"`, "[", "]", `{`, `}`, " ", "null", `"rents":[],`, `"note":1,`]
  added = if rng.below(4) == 0 {
    [u8(rng.below(256))]
  } else {
    copy pieces[rng.below(pieces.size)].bytes
  }

  concat([body.bytes[..from], added, body.bytes[to..]])
}

test "however a consent is garbled, it counts for no rent that it doesn't name" (seed: Int)
    with scenarios {
  with_server(() => {
    game = Match.full(long_dale)
    offer = game.offer(0, Terms { ..two_way(), rents: [pay(1, 0, 777)] })
    proposed = game.agent.get(offer).body
    var rng = random.new(seed)
    for _ in 0..50 {
      body = garbled(`{"note":"a","rents":[{"payer":1,"payee":0,"amount":200}]}`, edit rng)
      if body.is_empty() or json.equals(body, `{}`) { continue }  // That's a bare consent.

      reply = game.players[1].call_with_bytes("POST", "{offer}/consent", body)
      expect reply.status() == 400 or refusal(reply) == (409, "rents_changed")
    }

    expect game.agent.get(offer).body == proposed
  })
}

// ## Plowing

test "the outlook and forecasts charge a field for its cheapest way of plowing" with scenarios {
  with_server(() => {
    game = Match.full(long_dale)
    expect game.margins() == [5_241, 5_239, 4_201, 4_463]
    expect game.forecast(game.offer(0, Terms { moves: two_way().moves })) == [-15, 105]
  })
}

// ## What one swap does to another

// These two are for Long Dale. After the second, strip 4 is worth less to farm 2.
fn exchange_of_4_and_38() -> Terms {
  Terms { moves: [give(4, 1, 2), give(38, 2, 1)], rents: [pay(2, 1, 407)] }
}

fn exchange_beside_4() -> Terms {
  Terms { moves: [give(10, 2, 3), give(11, 2, 3), give(39, 3, 2)] }
}

test "a swap stays open when another leaves it worth as much" with scenarios {
  with_server(() => {
    game = Match.full(long_dale)
    offer = game.offer(2, exchange_of_4_and_38())
    expect game.forecast(offer) == [253, 253]
    game.agree(Terms { moves: [give(21, 2, 3), give(59, 3, 2)] })
    expect game.status(offer) == "open" and game.forecast(offer) == [253, 253]
    expect game.consent(1, offer).text_at("status") == "agreed"
  })
}

test "a swap lapses when another makes it worth less to its proposer" with scenarios {
  with_server(() => {
    game = Match.full(long_dale)
    offer = game.offer(2, exchange_of_4_and_38())
    game.agree(exchange_beside_4())
    weighed = game.agent.post("{game.path}/forecast", json.encode(exchange_of_4_and_38()))
    expect weighed.int_at("changes.1.margin") == -27
    expect game.status(offer) == "lapsed"
    expect refusal(game.consent(1, offer)) == (409, "not_open")

    kill()
    start([])
    expect refusal(game.consent(1, offer)) == (409, "not_open")
  })
}

test "a swap lapses only if the farm that it's worth less to has consented" with scenarios {
  with_server(() => {
    game = Match.full(long_dale)
    offer = game.offer(0, Terms { ..three_way(), rents: [pay(0, 1, 113), pay(2, 1, 181)] })
    expect game.forecast(offer) == [258, 257, 257]
    farm = each(1, 2)
    expect game.consent(farm, offer).status() == 200
    game.agree(exchange_beside_4())
    if farm == 2 {
      expect game.status(offer) == "lapsed"
    } else {
      expect game.status(offer) == "open" and game.forecast(offer) == [258, 257, 42]
      expect game.agent.get(offer).json_at("consents") == "[0,1]"
    }
  })
}

test "a swap lapses when another takes away a way in that it needs" with scenarios {
  with_server(() => {
    game = Match.full(long_dale)
    offer = game.offer(2, Terms { moves: [give(34, 2, 3)] })
    game.agree(Terms { moves: [give(32, 3, 1)] })
    expect game.status(offer) == "lapsed"
  })
}

test "when a consent races with a swap that would spoil it, it's never agreed at a loss"
    with scenarios {
  with_server(() => {
    game = Match.full(long_dale)
    offers = [game.offer(2, exchange_of_4_and_38()), game.offer(2, exchange_beside_4())]
    statuses =
      simulate(only: [], () => tasks.map_index(2, i => game.consent([1, 3][i], offers[i]).status()))

    // Each makes the other worth less to farm 2.
    expect statuses.sorted() == [200, 409]
    for i, offer in offers {
      expect game.status(offer) == if statuses[i] == 200 { "agreed" } else { "lapsed" }
    }
  })
}

test "whatever fails, a swap is never saved without the lapses that it causes" with scenarios {
  with_server(() => {
    game = Match.full(long_dale)
    (offer, other) = (game.offer(2, exchange_of_4_and_38()), game.offer(2, exchange_beside_4()))
    _ = simulate(() => game.consent(3, other))
    expect game.status(offer) == if game.status(other) == "agreed" { "lapsed" } else { "open" }
  })
}

test "swaps suggested together can all be open at once" with scenarios {
  with_server(() => {
    game = Match.full(long_dale)
    round = game.suggestions("together=true").map(found => copy found.terms)
    offers = round.map(terms => game.offer(terms.parties()[0], terms))
    for i in each([0, 1], [1, 0]) {
      expect game.consent(round[i].parties()[1], offers[i]).text_at("status") == "agreed"
    }
  })
}

// ## Every route
// These tests find the routes by themselves. To them, a customer is one game and its people.

fn set_up_customer(name: Str) -> Customer {
  game = Match.full(Setup { ..dale, name })
  expect game.consent(1, game.offer(0, Terms { moves: [game.spare(0, 1)] })).status() == 200
  expect game.players[1].post("{game.offer(0, game.ring())}/decline", "").status() == 200
  expect game.close(1).status() == 200
  expect game.agent.post("{game.path}/forecast", json.encode(game.ring())).status() == 200
  expect game.ask("keep=4,17").status() == 200
  haggled = game.offer(0, game.ring())
  expect game.change_rents(0, haggled, [pay(0, 2, 30)]).status() == 200
  expect game.consent_at(1, haggled, [pay(0, 2, 30)]).status() == 200
  _ = game.offer(0, game.ring())
  leaving = json.object().put("password", "{name}-leaver password").finish()
  expect sign_up("{name}-leaver").call("DELETE", "/me", leaving).status() == 204

  // The test knows a leak by its text, and some replies have only numbers. So it also makes sure
  // that every route of a game turns a stranger away.
  stranger = sign_up("{name}-stranger")
  Customer {
    people: [game.agent] + game.players,
    refused: [(stranger, "/games/:id/* except /games/:id/players")],
    never_sees: [(game.players + [stranger], "invitations")],
  }
}

data SavedGame { invitation: Text, players: List<Text?> }
data StoredGame is json.Json { row: SavedGame }

// There's no database to query, so this answers `never_sees` from the store. It leaves out the
// empty games that the test has players make, since they're the agents of those.
fn invitations(_query: Sql) -> List<List<Text?>> {
  games = scenarios.stored_rows("games").map(stored => {
    (json.try_decode<StoredGame>(stored.value) else panic("unreadable game")).row
  })

  games
    .filter(game => game.players.any(player => player is not none))
    .map(game => [some(game.invitation)])
}

test "each route keeps games apart" with scenarios {
  set_time_limit(5m)

  // An invitation works for whoever has it.
  access_test.run(
    with_server,
    set_up_customer,
    [:shared_input("POST /games/:id/players", "invitation")],
    read_rows: invitations,
  )
}

// The test above knows a leak by its text, and these replies have only numbers.
test "an outsider can't read a game's figures" with scenarios {
  with_server(() => {
    (game, outsider) = (Match.full(dale), Match.full(fell).agent)
    expect game.close(1).status() == 200
    for (client, status) in [(game.agent, 200), (outsider, 404)] {
      expect client.post("{game.path}/forecast", json.encode(game.ring())).status() == status
      for page in ["outlook", "standings", "seasons/1", "suggestions"] {
        expect client.get("{game.path}/{page}").status() == status
      }
    }
  })
}

// `two_worlds` would find these routes by itself, but it tries each number in a reply as an id, and
// never gets through a valley's.
fn Match.probe(self, client: TestClient, offer: Str, terms: Str) -> List<(Int, Text)> {
  var replies = ["/games", @path, offer, "{offer}/forecast"].map(path => client.get(path))
  for page in [
    "map", "outlook", "standings", "seasons/1", "seasons/2", "swaps", "swaps?status=agreed",
    "suggestions", "suggestions?farm=3",
  ] {
    replies.push(client.get("{@path}/{page}"))
  }

  for action in ["forecast", "swaps"] { replies.push(client.post("{@path}/{action}", terms)) }
  for action in ["consent", "decline"] { replies.push(client.post("{offer}/{action}", "")) }
  for body in [rents_body([]), `{}`] { replies.push(client.put("{offer}/rents", body)) }
  replies.push(client.post("{offer}/consent", `{"rents":40}`))
  replies.push(client.post("{@path}/players", `{"invitation":"a guess"}`))
  replies.push(client.post("{@path}/seasons/2/close", ""))
  replies.push(client.delete(@path))
  replies.map(reply => (Int(reply.status()), copy reply.body))
}

test "an outsider is sent the same replies whether or not a game exists" with scenarios {
  with_server(() => {
    (game, other) = (Match.full(dale), Match.full(fell))
    expect game.consent(1, game.offer(0, Terms { moves: [game.spare(0, 1)] })).status() == 200
    expect game.close(1).status() == 200
    (offer, terms) = (game.offer(0, game.ring()), json.encode(game.ring()))

    outsiders = [other.agent, other.players[1], sign_up("stranger"), anonymous()]
    replies = outsiders.map(outsider => game.probe(outsider, offer, terms))
    expect game.agent.delete(game.path).status() == 204
    expect outsiders.map(outsider => game.probe(outsider, offer, terms)) == replies
  })
}

test "whoever is refused, and at whatever stage of a game, they're told why" with scenarios {
  with_server(() => {
    game = Match.full(dale)
    (offer, terms) = (game.offer(0, game.ring()), json.encode(game.ring()))
    for number in 1..=each(0, 1, 6) { expect game.close(number).status() == 200 }

    // The agent comes last, since their probe deletes the game.
    for client in [anonymous(), sign_up("stranger")] + game.players + [game.agent] {
      _ = refusal(game.join(client))
      for (status, body) in game.probe(client, offer, terms) {
        expect status < 400 or is_explained(body)
      }
    }
  })
}

// This sends thousands of generated requests, and fails if one breaks a rule in state.stet, causes
// a panic or gets a 500.
test "no sequence of requests breaks a rule" (seed: request_search.Seed) with scenarios {
  set_time_limit(120s)
  request_search.run(with_server, seed, set_up_customer)
}
