import json
import tasks
import server/scenarios { kill, start }
import ./matches { Match, refusal, three_way, with_server }
import ./samples { give, long_dale, pay }

with scenarios

// These two are for Long Dale. After the second, strip 4 is worth less to farm 2.
fn exchange_of_4_and_38() -> Terms {
  Terms { moves: [give(4, 1, 2), give(38, 2, 1)], rents: [pay(2, 1, 407)] }
}

fn exchange_beside_4() -> Terms {
  Terms { moves: [give(10, 2, 3), give(11, 2, 3), give(39, 3, 2)] }
}

test "a swap stays open when another leaves it worth as much" {
  with_server(() => {
    game = Match.full(long_dale)
    offer = game.offer(2, exchange_of_4_and_38())
    expect game.forecast(offer) == [253, 253]
    game.agree(Terms { moves: [give(21, 2, 3), give(59, 3, 2)] })
    expect game.status(offer) == "open" and game.forecast(offer) == [253, 253]
    expect game.consent(1, offer).text_at("status") == "agreed"
  })
}

test "a swap lapses when another makes it worth less to its proposer" {
  with_server(() => {
    game = Match.full(long_dale)
    offer = game.offer(2, exchange_of_4_and_38())
    game.agree(exchange_beside_4())
    weighed = game.agent.post("{game.path}/forecast", json.encode(exchange_of_4_and_38()))
    expect weighed.int_at("changes.1.margin") == -27
    expect game.status(offer) == "lapsed"
    expect refusal(game.consent(1, offer)) == (409, "not_open")

    kill()
    start([])
    expect refusal(game.consent(1, offer)) == (409, "not_open")
  })
}

test "a swap lapses when it's worth less to its proposer, even if it's still a gain" {
  with_server(() => {
    game = Match.full(long_dale)
    terms = Terms { moves: [give(4, 1, 2), give(16, 2, 1)], rents: [pay(2, 1, 115)] }
    (proposer, status) = each((2, "lapsed"), (1, "open"))
    offer = game.offer(proposer, terms)
    expect game.forecast(offer) == [323, 323]

    game.agree(Terms { moves: [give(12, 3, 2), give(58, 2, 3)] })
    weighed = game.agent.post("{game.path}/forecast", json.encode(terms))
    expect [0, 1].map(i => weighed.int_at("changes.{i}.margin")) == [323, 317]
    expect game.status(offer) == status
  })
}

test "a swap lapses only if the farm that it's worth less to has consented" {
  with_server(() => {
    game = Match.full(long_dale)
    offer = game.offer(0, Terms { ..three_way(), rents: [pay(0, 1, 113), pay(2, 1, 181)] })
    expect game.forecast(offer) == [258, 257, 257]
    farm = each(1, 2)
    expect game.consent(farm, offer).status() == 200
    game.agree(exchange_beside_4())
    if farm == 2 {
      expect game.status(offer) == "lapsed"
    } else {
      expect game.status(offer) == "open" and game.forecast(offer) == [258, 257, 42]
      expect game.agent.get(offer).json_at("consents") == "[0,1]"
    }
  })
}

test "a swap lapses when another takes away a way in that it needs" {
  with_server(() => {
    game = Match.full(long_dale)
    offer = game.offer(2, Terms { moves: [give(34, 2, 3)] })
    game.agree(Terms { moves: [give(32, 3, 1)] })
    expect game.status(offer) == "lapsed"
  })
}

test "when a consent races with a swap that would spoil it, it's never agreed at a loss" {
  with_server(() => {
    game = Match.full(long_dale)
    offers = [game.offer(2, exchange_of_4_and_38()), game.offer(2, exchange_beside_4())]
    statuses =
      simulate(only: [], () => tasks.map_index(2, i => game.consent([1, 3][i], offers[i]).status()))

    // Each makes the other worth less to farm 2.
    expect statuses.sorted() == [200, 409]
    for i, offer in offers {
      expect game.status(offer) == if statuses[i] == 200 { "agreed" } else { "lapsed" }
    }
  })
}

test "whatever fails, a swap is never saved without the lapses that it causes" {
  with_server(() => {
    game = Match.full(long_dale)
    (offer, other) = (game.offer(2, exchange_of_4_and_38()), game.offer(2, exchange_beside_4()))
    _ = simulate(() => game.consent(3, other))
    expect game.status(offer) == if game.status(other) == "agreed" { "lapsed" } else { "open" }
  })
}
