import tasks
import server/scenarios
import ./matches { Match, sign_up, with_server }
import ./samples { give, long_dale }

with scenarios

test "a suggestion has terms to propose and their forecast, and open swaps don't affect it" {
  with_server(() => {
    game = Match.full(long_dale)
    reply = game.agent.get("{game.path}/suggestions")
    terms = reply.json_at("suggestions.0.terms")
    expect reply.int_at("suggestions.size") == 10
    expect terms
      == `{"moves":[{"strip":4,"from":1,"to":2},{"strip":16,"from":2,"to":1}],`
        + `"rents":[{"payer":2,"payee":1,"amount":115}]}`
    expect reply.json_at("suggestions.0.changes")
      == game.agent.post("{game.path}/forecast", terms).json_at("changes")
    expect scenarios.stored_rows("swaps").is_empty()

    expect game.players[1].post("{game.path}/swaps", terms).status() == 201
    expect game.ask("").body == reply.body
  })
}

test "each option for suggestions is passed on" {
  with_server(() => {
    game = Match.full(long_dale)
    expect game.suggestions("limit=13").size == 13
    expect game.suggestions("farm=3&limit=1").map(found => found.terms.moves)
      == [[give(4, 1, 2), give(24, 3, 1), give(58, 2, 3)]]
    expect game.suggestions("together=true&keep=0,29")[1].terms.moves
      == [give(2, 3, 0), give(49, 0, 3)]
    expect game.ask("together=false&keep=").body == game.ask("").body
  })
}

test "suggestions are refused for bad options, to outsiders and after the last season" {
  with_server(() => {
    (game, outsider) = (Match.full(long_dale), sign_up("outsider"))
    expect game.ask("farm=4").text_at("error") == "no_such_farm"
    expect game.ask("keep=3,60").text_at("error") == "no_such_strip"
    for options in [
      "farm=4", "farm=-1", "farm=x", "farm=", "keep=3,60", "keep=x", "keep=3,", "keep=-1",
      "keep=3&keep=4", "limit=0", "limit=201", "together=maybe",
    ] {
      expect game.ask(options).status() == 400
      expect outsider.get("{game.path}/suggestions?{options}").status() == 404
    }

    expect game.close(1).status() == 200
    expect game.ask("").status() == 409 and game.ask("").text_at("error") == "game_over"
  })
}

test "swaps suggested together give what was shown, even if they're agreed at once" {
  with_server(() => {
    game = Match.full(long_dale)
    (before, round) = (game.margins(), game.suggestions("together=true"))
    expect round.size == 2
    match each("in order", "backward", "at once") {
      "in order" => for suggestion in round { game.agree(suggestion.terms) }
      "backward" => for suggestion in round.reversed() { game.agree(suggestion.terms) }
      else => simulate(only: [], () => { _ = tasks.map_index(2, i => game.agree(round[i].terms)) })
    }

    after = game.margins()
    expect List.filled_by(4, farm => after[farm] - before[farm]) == [138, 323, 323, 137]
  })
}

test "swaps suggested together can all be open at once" {
  with_server(() => {
    game = Match.full(long_dale)
    round = game.suggestions("together=true").map(found => copy found.terms)
    offers = round.map(terms => game.offer(terms.parties()[0], terms))
    for i in each([0, 1], [1, 0]) {
      expect game.consent(round[i].parties()[1], offers[i]).text_at("status") == "agreed"
    }
  })
}
