// Proposing and answering swaps. consent_bodies.tests and rent_changes.tests go on from here.
import tasks
import server/scenarios
import ./matches { Match, dale, fell, moved, with_server }
import ./samples { give }

with scenarios

// ## Proposing

test "a swap has at most 100 rents, each of 1 to 1,000,000 crowns" {
  with_server(() => {
    game = Match.full(dale)
    moves = json.encode([game.spare(0, 1)])
    for (count, amount, status) in [
      (100, 1_000_000, 201),
      (101, 1, 400),
      (1, 0, 400),
      (1, 1_000_001, 400),
    ] {
      rent = json.object().put("payer", 0).put("payee", 1).put("amount", amount).finish()
      owed = List.filled(count, "{rent}").join(",")
      body = `{"moves":` + moves + `,"rents":[` + owed + `]}`
      expect game.players[0].post("{game.path}/swaps", body).status() == status
    }
  })
}

test "a swap that would strand a strip is refused, and says which" {
  with_server(() => {
    game = Match.full(dale)
    back = game.strips().first_where(strip => strip.way_in.size == 2) else panic("no back strip")
    front = give(back.way_in[0], back.tenant, (back.tenant + 1) % 3)
    refused = game.propose(back.tenant, Terms { moves: [front] })
    expect refused.status() == 409
    expect refused.text_at("message") == "These strips would have no way in: {back.id}"
  })
}

// ## Answering

test "no strip moves until the last party consents" {
  with_server(() => {
    game = Match.full(dale)
    (before, terms) = (game.tenants(), game.ring())
    offer = game.offer(0, terms)
    expect game.consent(1, offer).json_at("consents") == "[0,1]"
    expect game.agent.post("{offer}/consent", "").text_at("error") == "not_player"
    expect game.tenants() == before
    expect game.agent.get("{game.path}/swaps").int_at("items.size") == 1

    expect game.consent(2, offer).text_at("status") == "agreed"
    expect game.tenants() == moved(before, terms.moves)
    expect game.agent.get("{game.path}/swaps").int_at("items.size") == 0
    expect game.agent.get("{game.path}/swaps?status=agreed").int_at("items.size") == 1
  })
}

test "the invitation is the same after a swap and a season" {
  with_server(() => {
    game = Match.full(dale)
    expect game.consent(1, game.offer(0, Terms { moves: [game.spare(0, 1)] })).status() == 200
    expect game.close(1).status() == 200
    expect game.show().text_at("invitation") == game.invitation
  })
}

test "a player in another game can't see or answer a swap" {
  with_server(() => {
    (game, other) = (Match.full(dale), Match.full(fell))
    offer = game.offer(0, game.ring())
    for path in [offer, offer.replace(game.path, other.path)] {
      expect other.players[1].get(path).status() == 404
      expect other.players[1].get("{path}/forecast").status() == 404
      expect other.consent(1, path).status() == 404
    }
  })
}

// ## Races and faults

test "when two farms race for one strip, one gets it and the other swap lapses" {
  with_server(() => {
    game = Match.full(dale)
    (before, moves) = (game.tenants(), [game.spare(0, 1), game.spare(0, 2)])
    offers = moves.map(move => game.offer(0, Terms { moves: [move] }))
    unrelated = game.offer(1, Terms { moves: [game.spare(1, 2)] })
    statuses =
      simulate(only: [], () => tasks.map_index(2, i => game.consent(i + 1, offers[i]).status()))
    expect statuses.sorted() == [200, 409]

    winner = if statuses[0] == 200 { 0 } else { 1 }
    expect game.tenants() == moved(before, [moves[winner]])
    expect game.status(offers[1 - winner]) == "lapsed" and game.status(unrelated) == "open"
  })
}

test "when the last consent races with backing out, just one of them counts" {
  with_server(() => {
    game = Match.full(dale)
    (before, move) = (game.tenants(), game.spare(0, 1))
    offer = game.offer(0, Terms { moves: [move] })
    answers = ["decline", "consent"]
    statuses = simulate(
      only: [],
      () => tasks.map_index(2, i => game.players[i].post("{offer}/{answers[i]}", "").status()),
    )
    expect statuses.sorted() == [200, 409]
    expect game.tenants() == if statuses[0] == 200 { before } else { moved(before, [move]) }
  })
}

test "whatever fails, a swap is saved whole or not at all" {
  with_server(() => {
    game = Match.full(dale)
    (before, terms) = (game.tenants(), game.ring())
    offer = game.offer(0, terms)
    replies = simulate(() => tasks.map_index(2, i => game.consent(i + 1, offer)))

    is_agreed = game.status(offer) == "agreed"
    expect game.tenants() == if is_agreed { moved(before, terms.moves) } else { before }
    expect is_agreed or not replies.all(reply => reply.end is :status(200))

    for farm in 1..3 { _ = game.consent(farm, offer) }
    expect game.tenants() == moved(before, terms.moves)
  })
}
