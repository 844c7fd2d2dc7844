// Changing the rents of an open swap.
import tasks
import server/scenarios { kill, start }
import ./matches { Match, refusal, rents_body, sign_up, three_way, two_way, with_server }
import ./rents { Rent }
import ./samples { long_dale, pay }
import ./swap { Terms }

with scenarios

// ## Changes that are taken

test "a change of rent leaves the same swap open, and outlasts a restart" {
  with_server(() => {
    game = Match.full(long_dale)
    offer = game.offer(0, two_way())
    (proposed, outlook) = (game.agent.get(offer), game.agent.get("{game.path}/outlook"))
    changed = game.change_rents(0, offer, [pay(1, 0, 200)])
    expect changed.status() == 200 and changed.text_at("status") == "open"
    expect changed.body == proposed.body.replace(`"amount":250`, `"amount":200`)
    expect game.forecast(offer) == [185, -95]
    expect game.agent.get("{game.path}/outlook").body == outlook.body
    expect game.agent.get("{game.path}/swaps").json_at("items") == "[{changed.body}]"
    for status in ["declined", "lapsed"] {
      expect game.agent.get("{game.path}/swaps?status={status}").int_at("items.size") == 0
    }

    kill()
    start([])
    expect game.rents(offer) == [pay(1, 0, 200)]
    expect refusal(game.consent(1, offer)) == (409, "rents_changed")
  })
}

test "the rent can be dropped, or turned round" {
  with_server(() => {
    game = Match.full(long_dale)
    offer = game.offer(0, two_way())
    expect game.change_rents(0, offer, []).json_at("rents") == "[]"
    expect game.forecast(offer) == [-15, 105]
    expect game.change_rents(0, offer, [pay(0, 1, 40)]).status() == 200
    expect game.forecast(offer) == [-55, 145]
  })
}

test "a ring's rents are changed together" {
  with_server(() => {
    game = Match.full(long_dale)
    offer = game.offer(0, three_way())
    expect game.forecast(offer) == [310, -69, 531]
    expect game.change_rents(0, offer, [pay(0, 2, 100), pay(1, 2, 50)]).status() == 200
    expect game.forecast(offer) == [271, -87, 588]
  })
}

test "a swap is agreed at its new rent, which is then final" {
  with_server(() => {
    game = Match.full(long_dale)
    (before, offer) = (game.margins(), game.offer(0, two_way()))
    expect game.change_rents(0, offer, [pay(1, 0, 200)]).status() == 200
    shown = game.players[1].get(offer)
    expect game.players[1].post("{offer}/consent", shown.body).text_at("status") == "agreed"
    expect game.rises_since(before) == [185, -95, 0, 0]
    expect refusal(game.change_rents(0, offer, [pay(1, 0, 300)])) == (409, "not_open")
    expect game.rents(offer) == [pay(1, 0, 200)]
  })
}

test "a farm that consented before a change of rent has to consent again" {
  with_server(() => {
    game = Match.full(long_dale)
    (before, offer) = (game.margins(), game.offer(0, three_way()))
    expect game.consent(1, offer).json_at("consents") == "[0,1]"
    expect game.change_rents(0, offer, [pay(1, 0, 900)]).json_at("consents") == "[0]"
    expect game.consent_at(2, offer, [pay(1, 0, 900)]).text_at("status") == "open"
    expect game.margins() == before

    // The same request again is no change, so farm 2's consent stands.
    expect game.change_rents(0, offer, [pay(1, 0, 900)]).json_at("consents") == "[0,2]"
    expect game.consent_at(1, offer, [pay(1, 0, 900)]).text_at("status") == "agreed"
  })
}

test "the same rents in another order are other rents" {
  with_server(() => {
    game = Match.full(long_dale)
    owed: List<Rent> = [pay(0, 1, 113), pay(2, 1, 181)]
    offer = game.offer(0, Terms { ..three_way(), rents: owed })
    expect refusal(game.consent_at(1, offer, owed.reversed())) == (409, "rents_changed")
    expect game.consent(1, offer).json_at("consents") == "[0,1]"

    expect game.change_rents(0, offer, owed.reversed()).json_at("consents") == "[0]"
    expect refusal(game.consent(1, offer)) == (409, "rents_changed")
    expect game.consent_at(1, offer, owed.reversed()).json_at("consents") == "[0,1]"
  })
}

test "a change of rent counts toward neither quota" {
  with_server(() => {
    game = Match.full(long_dale)
    first = game.offer(0, two_way())
    for _ in 0..19 { expect game.propose(0, two_way()).status() == 201 }
    expect game.propose(0, two_way()).status() == 409
    for amount in 1..=501 {
      expect game.change_rents(0, first, [pay(1, 0, amount)]).status() == 200
    }

    expect game.players[0].post("{first}/decline", "").status() == 200
    expect game.propose(0, two_way()).status() == 201
  })
}

// ## Changes that are refused

test "anyone but the proposer is refused a change of rent, whatever they send" {
  with_server(() => {
    (game, outsider) = (Match.full(long_dale), sign_up("outsider"))
    (offer, body) = (game.offer(0, two_way()), each(rents_body([pay(1, 0, 200)]), `{}`))
    for farm in [1, 2] {
      expect refusal(game.players[farm].put("{offer}/rents", body)) == (403, "not_proposer")
    }

    expect refusal(game.agent.put("{offer}/rents", body)) == (403, "not_player")
    expect outsider.put("{offer}/rents", body).status() == 404
    expect game.rents(offer) == [pay(1, 0, 250)]

    expect game.close(1).status() == 200
    expect refusal(game.players[0].put("{offer}/rents", body)) == (409, "not_open")
  })
}

test "rents that are refused leave the swap as it was" {
  with_server(() => {
    game = Match.full(long_dale)
    offer = game.offer(0, two_way())
    proposed = game.agent.get(offer).body
    expect refusal(game.change_rents(0, offer, [pay(1, 1, 250)])) == (400, "same_farm")
    expect refusal(game.change_rents(0, offer, [pay(4, 0, 250)])) == (400, "no_such_farm")
    expect refusal(game.change_rents(0, offer, [pay(1, 0, 250), pay(2, 0, 30)]))
      == (400, "parties_changed")
    for body in [
      `{"rents":[{"payer":1,"payee":0,"amount":0}]}`,
      `{"rents":[{"payer":1,"payee":0,"amount":1000001}]}`,
      rents_body(List.filled(101, pay(1, 0, 1))),
      `{}`,
      `{"rents":null}`,
      `{"rents":[],"moves":[{"strip":6,"from":1,"to":0}]}`,
    ] {
      expect game.players[0].put("{offer}/rents", body).status() == 400
    }

    expect game.agent.get(offer).body == proposed
    expect game.consent(1, offer).text_at("status") == "agreed"
  })
}

// ## Races and faults

test "when a consent races with a rise in rent, the farm never pays the higher one" {
  with_server(() => {
    game = Match.full(long_dale)
    (before, offer) = (game.margins(), game.offer(0, two_way()))
    body = each("", rents_body([pay(1, 0, 250)]))
    (answer, change) = simulate(
      only: [],
      () => tasks.all(
        () => game.players[1].post("{offer}/consent", body),
        () => game.change_rents(0, offer, [pay(1, 0, 900)]),
      ),
    )

    if answer.status() == 200 {
      expect refusal(change) == (409, "not_open") and game.rises_since(before) == [235, -145, 0, 0]
    } else {
      expect refusal(answer) == (409, "rents_changed") and change.status() == 200
      expect game.status(offer) == "open" and game.margins() == before
    }
  })
}

test "whatever fails, new rents are never saved with a consent to the old ones" {
  with_server(() => {
    game = Match.full(long_dale)
    offer = game.offer(0, three_way())
    (_, change) = simulate(
      () => tasks.all(
        () => game.consent(1, offer),
        () => game.change_rents(0, offer, [pay(1, 0, 900)]),
      )
    )

    if game.rents(offer) == three_way().rents {
      expect change.end is not :status(200)
    } else {
      expect game.rents(offer) == [pay(1, 0, 900)]
      expect game.agent.get(offer).json_at("consents") == "[0]"
      expect refusal(game.consent(1, offer)) == (409, "rents_changed")
    }
  })
}
