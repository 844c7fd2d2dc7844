// The stored data, and the rules that it follows. Rows are kept in memory, and each change is
// synced to a log on disk before its response is sent.
import server/private_rows { Private }
import server/saved_state { Tx }
import server/store
import ./game { Game }

pub data GameIndexes { agent: store.Index<Text> }

pub GameIndexes is store.Indexes<Text, Private<Game>> {
  fn add_keys(edit self, _id: Text, stored: Private<Game>) {
    game = stored.read_for_index(@agent)
    @agent.add(game.agent)
  }
}

// Each row's owner is the id of its game.
pub type State {
  pub games: store.Table<Text, Private<Game>, store.InMemory, GameIndexes> = store.Table(),
}

pub State is store.Tables

pub const database = saved_state.Database<State>.new()

// Deletes the games that a removed member ran. The library calls it as that member.
pub fn State.remove_member(edit self, edit tx: Tx, _member_id: Str) {
  State { games: _ } = self  // A new table won't compile until it's listed here.
  for id in @games.all_with_key(it => it.agent, tx.user_id).keys() { @games.remove(id) }
}

pub State is saved_state.Stored {
  keeps_members = true

  // This runs after every change, whichever route made it. If a rule is broken, nothing is saved.
  fn rules(_before: State, after: State, edit tx: Tx) {
    State { games } = after  // A new table won't compile until it's listed here.

    tx.guard_rule(
      "an agent runs at most 100 games",
      games.count_by(it => it.agent, tx.user_id) <= 100,
      message: "You run too many games. Delete one first.",
    )
  }
}
