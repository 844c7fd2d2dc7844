// The routes that set up a game and show it.
import json { Json }
import server/http { Created, Reply, Request, Response, SignedIn }
import server/private_rows { Private }
import server/verbs { Verbs }
import ./game { Game, Name }
import ./state { database }

pub fn add_routes(edit router: http.Router<Text>) { router.write("POST /games", create) }

data NewGame is Json { name: Name }
data GameSummary is Json { id: Text, name: Text }

fn create(caller: SignedIn<Text>, request: Request, new: NewGame) -> Response {
  database.write(request, caller, (state, tx) => {
    id = tx.new_id()
    state.games.insert(id, Private(id, Game { name: new.name, agent: tx.user_id }))
    Created(GameSummary { id, name: new.name }).respond()
  })
}
