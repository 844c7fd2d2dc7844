import server/scenarios { TestClient }
import ./matches { Match, dale, sign_up, with_server }

with scenarios

data Listed is json.Json { id: Text }
data ListedPage is json.Json { items: List<Listed>, next: Text? }

// The ids on each page of a list, at two to a page.
fn pages(client: TestClient, path: Str) -> List<List<Text>> {
  var found = List<List<Text>>(), from: Text = ""
  loop {
    page = json.decode<ListedPage>(client.get("{path}?limit=2&from={from}").body)
    found.push(page.items.map(item => item.id))
    from = page.next else return found
  }
}

test "games and swaps are listed a page at a time, oldest first" {
  with_server(() => {
    (game, agent) = (Match.full(dale), sign_up("agent"))
    games = List.filled_by(3, _ => Match(dale, agent).show().text_at("id"))
    expect pages(agent, "/games") == [[games[0], games[1]], [games[2]]]

    swaps = List.filled_by(3, _ => game.propose(0, game.ring()).text_at("id"))
    expect pages(game.agent, "{game.path}/swaps") == [[swaps[0], swaps[1]], [swaps[2]]]
  })
}
