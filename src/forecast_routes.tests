import server/scenarios
import ./matches { Match, dale, two_way, with_server }
import ./samples { long_dale }

with scenarios

test "terms can be weighed before and after they're proposed, which changes nothing" {
  with_server(() => {
    game = Match.full(dale)
    (terms, player) = (game.ring(), game.players[1])
    outlook = player.get("{game.path}/outlook")
    weighed = player.post("{game.path}/forecast", json.encode(terms))
    offer = game.offer(0, terms)
    expect player.get("{offer}/forecast").body == weighed.body
    expect player.get("{game.path}/outlook").body == outlook.body

    for farm in 1..3 { expect game.consent(farm, offer).status() == 200 }
    expect player.get("{offer}/forecast").text_at("error") == "not_open"
    expect player.get("{game.path}/outlook").int_at("farms.1.margin")
      == outlook.int_at("farms.1.margin") + weighed.int_at("changes.1.margin")
  })
}

test "the outlook and forecasts charge a field for its cheapest way of plowing" {
  with_server(() => {
    game = Match.full(long_dale)
    expect game.margins() == [5_241, 5_239, 4_201, 4_463]
    expect game.forecast(game.offer(0, Terms { moves: two_way().moves })) == [-15, 105]
  })
}
