// The stored data, and the rules that it follows. Rows are kept in memory, and each change is
// synced to a log on disk before its response is sent.
import server/private_rows { Private }
import server/saved_state { Tx }
import server/store
import ./game { Game }

pub data GameIndexes { agent: store.Index<Text>, member: store.Index<Text> }

pub GameIndexes is store.Indexes<Text, Private<Game>> {
  fn add_keys(edit self, _id: Text, stored: Private<Game>) {
    game = stored.read_for_index(@agent)
    @agent.add(game.agent)
    @member.add(game.agent)
    for player in game.players {
      if player is some(member) { @member.add(member) }
    }
  }
}

// Each row's owner is the id of its game.
pub type State {
  pub games: store.Table<Text, Private<Game>, store.InMemory, GameIndexes> = store.Table(),
}

pub State is store.Tables

pub const database = saved_state.Database<State>.new()

pub fn State.add_game(edit self, id: Str, take game: Game) { @games.insert(id, Private(id, game)) }

pub fn State.save_game(edit self, id: Str, take game: Game) { @games.put(id, Private(id, game)) }

pub fn State.remove_game(edit self, id: Str) {
  State { games: _ } = self  // A new table won't compile until it's listed here.
  @games.remove(id)
}

// Deletes the games that a removed member ran, and vacates the farms that they played. The library
// calls it as that member.
pub fn State.remove_member(edit self, edit tx: Tx, _member_id: Str) {
  for id in @games.all_with_key(it => it.member, tx.user_id).keys() {
    var game = contents(@games.get(id) else panic("the index lists only games that exist"))
    match game.role_of(tx.user_id) else panic("the index lists only the member's games") {
      :agent => @remove_game(id)
      :player(farm) => {
        game.players[farm] = none
        @save_game(id, game)
      }
    }
  }
}

// Keep this private, since it reads any game's rows.
fn contents<T: Copy>(stored: Private<T>) -> T {
  stored.read(private_rows.read_as(stored.owner)) else panic("a row's owner can read it")
}

pub State is saved_state.Stored {
  keeps_members = true

  // This runs after every change, whichever route made it. If a rule is broken, nothing is saved.
  fn rules(_before: State, after: State, edit tx: Tx) {
    State { games } = after  // A new table won't compile until it's listed here.

    tx.guard_rule(
      "an agent runs at most 100 games",
      games.count_by(it => it.agent, tx.user_id) <= 100,
      message: "You run too many games. Delete one first.",
    )
  }
}
