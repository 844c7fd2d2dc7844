import server/scenarios { TestClient }
import ./matches { Match, dale, sign_up, two_way, with_server }
import ./samples { long_dale }
import ./swap { Terms }

with scenarios

data Listed is json.Json { id: Text }
data ListedPage is json.Json { items: List<Listed>, next: Text? }

fn page_at(client: TestClient, path: Str) -> ListedPage {
  json.decode<ListedPage>(client.get(path).body)
}

// The ids on each page of a list, at two to a page.
fn pages(client: TestClient, path: Str) -> List<List<Text>> {
  var found = List<List<Text>>(), from: Text = ""
  loop {
    page = page_at(client, "{path}?limit=2&from={from}")
    found.push(page.items.map(item => item.id))
    from = page.next else return found
  }
}

test "games and swaps are listed a page at a time, oldest first" {
  with_server(() => {
    (game, agent) = (Match.full(dale), sign_up("agent"))
    games = List.filled_by(3, _ => Match(dale, agent).show().text_at("id"))
    expect pages(agent, "/games") == [[games[0], games[1]], [games[2]]]

    swaps = List.filled_by(3, _ => game.propose(0, game.ring()).text_at("id"))
    expect pages(game.agent, "{game.path}/swaps") == [[swaps[0], swaps[1]], [swaps[2]]]
  })
}

test "swaps are listed by their status, and up to 200 at a time" {
  with_server(() => {
    game = Match.full(long_dale)
    path = "{game.path}/swaps"
    ids = List.filled_by(2, _ => game.propose(0, two_way(rent: 60)).text_at("id"))
    expect game.players[1].post("{path}/{ids[0]}/decline", "").status() == 200
    expect game.close(1).status() == 200

    expect page_at(game.agent, "{path}?status=declined").items == [Listed { id: ids[0] }]
    expect page_at(game.agent, "{path}?status=lapsed").items == [Listed { id: ids[1] }]
    expect page_at(game.agent, path).items.is_empty()
    for query in ["status=closed", "limit=0", "limit=201"] {
      expect game.agent.get("{path}?{query}").status() == 400
    }

    expect game.agent.get("{path}?limit=200").status() == 200
  })
}

test "a page has 50 items if there's no limit" {
  with_server(() => {
    game = Match.full(long_dale)
    for _ in 0..50 { _ = Match(dale, game.agent) }

    // One farm can't have that many open, so three share them.
    for farm in 0..3 {
      gift = Terms { moves: [game.spare(farm, 3)] }
      for _ in 0..17 { expect game.propose(farm, gift).status() == 201 }
    }

    for path in ["/games", "{game.path}/swaps"] {
      first = page_at(game.agent, path)
      expect first.items.size == 50
      second = page_at(game.agent, "{path}?from={first.next else panic("no second page")}")
      expect second.items.size == 1 and second.next is none
    }
  })
}
