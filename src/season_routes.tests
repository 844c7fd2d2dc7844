import tasks
import server/scenarios { Reply }
import ./game { Setup }
import ./matches { Match, dale, moved, sign_up, two_way, with_server }
import ./samples { give, long_dale, pay }
import ./swap { Terms }

with scenarios

// The tenant of each strip, going by a season's report.
fn reported_tenants(reply: Reply) -> List<Size> {
  var held = List<(Size, Size)>()
  for account in json.decode<Report>(reply.body).farms {
    for strip in account.fields.flat_map(worked => worked.field.strips) {
      held.push((strip, account.farm))
    }
  }

  held.sort()
  for i, (strip, _) in held { expect strip == i }
  held.map(((_, tenant)) => tenant)
}

test "a whole game: each season charges each strip to the one farm that then held it" {
  with_server(() => {
    game = Match.full(dale)
    var history = List<List<Size>>(), gains = List.filled(3, 0)
    for number in 1..=6 {
      offer = game.offer(0, game.ring())
      for farm in 1..3 { expect game.consent(farm, offer).status() == 200 }
      history.push(game.tenants())
      report = game.close(number)
      expect report.int_at("farms.2.rent") == 40 * number
      for farm in 0..3 { gains[farm] += report.int_at("gains.{farm}") }
    }

    for i, tenants in history {
      expect reported_tenants(game.players[1].get("{game.path}/seasons/{i + 1}")) == tenants
    }

    standings = game.players[1].get("{game.path}/standings")
    expect standings.int_at("seasons_played") == 6 and standings.json_at("is_over") == "true"
    for place in 0..3 {
      expect standings.int_at("farms.{place}.gain") == gains[standings.int_at("farms.{place}.farm")]
    }

    expect game.propose(0, game.ring()).text_at("error") == "game_over"
    expect game.close(7).status() == 409
  })
}

test "a long game has every weather, and its standings total all of its reports" {
  with_server(() => {
    game = Match(Setup { ..dale, farms: 2, seasons: 60 }, sign_up("agent"))
    reports = List.filled_by(60, i => json.decode<Report>(game.close(i + 1).body))
    expect Weather.all.all(weather => reports.any(report => report.weather == weather))

    standings = game.agent.get("{game.path}/standings")
    expect standings.json_at("is_over") == "true"
    expect json.decode<List<Standing>>(standings.json_at("farms"))
      == List.filled_by(2, farm => Standing {
        farm,
        gain: 0,
        margin: reports.sum(report => report.farms[farm].margin),
        harvest_kg: reports.sum(report => report.farms[farm].harvest_kg),
      })
  })
}

test "rent runs on when the strips go back, until another swap offsets it" {
  with_server(() => {
    game = Match.full(Setup { ..long_dale, seasons: 6 })
    game.agree(two_way(rent: 60))
    game.agree(Terms { moves: [give(49, 1, 0), give(6, 0, 1)] })
    expect game.close(1).json_at("gains") == "[60,-60,0,0]"
    standings = game.agent.get("{game.path}/standings")
    expect List.filled_by(4, place => standings.int_at("farms.{place}.farm")) == [0, 2, 3, 1]

    game.agree(Terms { ..two_way(), rents: [pay(0, 1, 60)] })
    outlook = game.agent.get("{game.path}/outlook")
    for farm in 0..4 { expect outlook.int_at("farms.{farm}.rent") == 0 }
    expect game.margins() == [5_226, 5_344, 4_201, 4_463]
  })
}

test "only the agent ends a season" {
  with_server(() => {
    game = Match.full(dale)
    expect game.players[0].post("{game.path}/seasons/1/close", "").status() == 403
    expect game.agent.get("{game.path}/seasons/1").status() == 404
  })
}

test "a swap that races with the season's end is wholly in its report, or lapses" {
  with_server(() => {
    game = Match.full(dale)
    (before, terms) = (game.tenants(), game.ring())
    offer = game.offer(0, terms)
    expect game.consent(1, offer).status() == 200
    (answer, report) =
      simulate(only: [], () => tasks.all(() => game.consent(2, offer), () => game.close(1)))

    outcome = (game.status(offer), reported_tenants(report), report.int_at("farms.0.rent"))
    if answer.status() == 200 {
      expect outcome == ("agreed", moved(before, terms.moves), -40)
    } else {
      expect outcome == ("lapsed", before, 0)
    }
  })
}

test "whatever fails, a season ends once and keeps the report that was sent" {
  with_server(() => {
    game = Match(dale, sign_up("agent"))
    replies = simulate(() => tasks.map_index(2, _ => game.close(1))) + [game.close(1)]
    saved = game.agent.get("{game.path}/seasons/1")
    sent = replies.filter(reply => reply.end is :status(200))
    expect sent.size <= 1 and sent.all(reply => reply.body == saved.body)
    expect saved.status() == 200 and game.show().int_at("season") == 2
  })
}
