// What the body of a consent may and may not be.
import json
import random
import server/scenarios
import ./matches { Match, dale, refusal, rents_body, sign_up, two_way, with_server }
import ./samples { long_dale, pay }

with scenarios

// ## Bodies that are taken

test "a consent agrees a swap if it's bare, or names the swap's rents" {
  with_server(() => {
    game = Match.full(long_dale)
    offer = game.offer(0, two_way())
    expect refusal(game.consent_at(1, offer, [pay(1, 0, 200)])) == (409, "rents_changed")

    noted = `{"rents":[{"payer":1,"payee":0,"amount":250}],"note":"gladly"}`
    bodies: List<Text> = ["", `{}`, "\{ }\n", noted, game.agent.get(offer).body]
    reply = game.players[1].post("{offer}/consent", bodies[each(0..bodies.size)])
    expect reply.text_at("status") == "agreed"
    expect game.agent.get("{game.path}/outlook").int_at("farms.1.rent") == -250
  })
}

test "a consent may name the rents that it's for, and the rest of its body is ignored" {
  with_server(() => {
    game = Match.full(dale)
    (offer, player) = (game.offer(0, game.ring()), game.players[1])
    refused = game.consent_at(1, offer, [pay(0, 2, 41)])
    expect refused.status() == 409 and refused.text_at("error") == "rents_changed"

    shown = player.get(offer)
    expect shown.json_at("consents") == "[0]"
    for body in ["", `{}`, shown.body] {
      expect player.post("{offer}/consent", body).json_at("consents") == "[0,1]"
    }

    expect game.consent_at(2, offer, [pay(0, 2, 40)]).text_at("status") == "agreed"
  })
}

// ## Bodies that are refused

// As Windows writes text: a byte-order mark, and then two bytes for each character.
fn in_utf16(ascii: Str) -> List<u8> {
  var bytes: List<u8> = [0xff, 0xfe]
  for byte in ascii.bytes { bytes.put_le16(byte) }
  bytes
}

test "a consent that can't be read is refused, and changes nothing" {
  with_server(() => {
    (game, outsider) = (Match.full(long_dale), sign_up("outsider"))
    offer = game.offer(0, two_way())
    proposed = game.agent.get(offer).body
    owed = `[{"payer":1,"payee":0,"amount":200}]`
    for (client, status) in [(game.players[1], 400), (outsider, 404)] {
      for body in [
        `{"rents":OWED,"note":"a","note":"b"}`,
        `{"rents":OWED,"rents":OWED}`,
        `{"rents":OWED,}`,
        `{"rents":OWED`,
        `OWED`,
        `{"rent":OWED}`,
        `{"terms":{"rents":OWED}}`,
        `{"consent":false}`,
        `{"note":"gladly"}`,
        `{"rents":null}`,
        `{"rents":40}`,
        `{"rents":[{"payer":1,"payee":0,"amount":0}]}`,
        `[]`,
        "null",
        "yes",
        " ",
      ] {
        expect client.post("{offer}/consent", body.replace("OWED", owed)).status() == status
      }

      wide = in_utf16(rents_body([pay(1, 0, 200)]))
      expect client.call_with_bytes("POST", "{offer}/consent", wide).status() == status
      expect client.post("{offer}/consent", "rents={owed.percent_encode()}", :form).status()
        == status
    }

    expect game.agent.get(offer).body == proposed
  })
}

test "a bad body is refused after the agent is, and before a bystander or a closed swap" {
  with_server(() => {
    game = Match.full(long_dale)
    offer = game.offer(0, two_way(rent: 60))
    (path, body) = ("{offer}/consent", `{"consent":false}`)
    expect refusal(game.agent.post(path, body)) == (403, "not_player")
    expect game.players[2].post(path, body).status() == 400
    expect refusal(game.consent(2, offer)) == (403, "not_a_party")

    expect game.players[1].post("{offer}/decline", "").status() == 200
    expect game.players[1].post(path, body).status() == 400
    expect refusal(game.consent(1, offer)) == (409, "not_open")
  })
}

// Cuts a stretch out of the body, and may put something else there.
fn garbled(body: Str, edit rng: random.Rng) -> List<u8> {
  from = rng.below(body.size + 1)
  to = min(from + rng.below([2, 8, body.size][rng.below(3)]), body.size)
  pieces: List<Text> = ["", ",", `"`, "[", "]", `{`, `}`, " ", "null", `"rents":[],`, `"note":1,`]
  added = if rng.below(4) == 0 {
    [u8(rng.below(256))]
  } else {
    copy pieces[rng.below(pieces.size)].bytes
  }

  concat([body.bytes[..from], added, body.bytes[to..]])
}

test "however a consent is garbled, it counts for no rent that it doesn't name" (seed: Int) {
  with_server(() => {
    game = Match.full(long_dale)
    offer = game.offer(0, two_way(rent: 777))
    proposed = game.agent.get(offer).body
    var rng = random.new(seed)
    for _ in 0..50 {
      body = garbled(`{"note":"a","rents":[{"payer":1,"payee":0,"amount":200}]}`, edit rng)
      if body.is_empty() or json.equals(body, `{}`) { continue }  // That's a bare consent.

      reply = game.players[1].call_with_bytes("POST", "{offer}/consent", body)
      expect reply.status() == 400 or refusal(reply) == (409, "rents_changed")
    }

    expect game.agent.get(offer).body == proposed
  })
}
