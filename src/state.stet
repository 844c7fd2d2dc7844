// The stored tables. Rows are kept in memory, and each change is synced to a log on disk before its
// response is sent. This module's parts have the larger changes, and the rules that all must pass.
part deleted_accounts, quotas, rules, state_consents, state_lapses, state_seasons

import server/members { Members }
import server/private_rows { Private }
import server/saved_state { Tx }
import server/store
import ./books { Weather }
import ./forecast
import ./game { Game }
import ./lapse { Baseline, Event }
import ./rents
import ./season { Report }
import ./swap { Refusal, Rents, Status, Swap, Terms }
import ./valley { FarmId }

pub data GameIndexes { agent: store.Index<Text>, member: store.Index<Text> }

pub GameIndexes is store.Indexes<Text, Private<Game>> {
  fn add_keys(edit self, _id: Text, stored: Private<Game>) {
    game = stored.read_for_index(@agent)
    @agent.add(game.agent)
    @member.add(game.agent)
    for player in game.players {
      if player is some(member) { @member.add(member) }
    }
  }
}

pub data SwapIndexes {
  status: store.Index<(Text, Text)>,
  proposer: store.Index<(Text, Int)>,
  open_proposer: store.Index<(Text, Int)>,
}

pub SwapIndexes is store.Indexes<(Text, Text), Private<Swap>> {
  fn add_keys(edit self, key: (Text, Text), stored: Private<Swap>) {
    swap = stored.read_for_index(@status)
    @status.add((key.0, swap.status.name))
    @proposer.add((key.0, swap.proposer))
    if swap.status is :open { @open_proposer.add((key.0, swap.proposer)) }
  }
}

// A game's id is the owner of each of its rows, and the first part of their keys.
pub type State {
  pub games: store.Table<Text, Private<Game>, store.InMemory, GameIndexes> = store.Table(),
  pub swaps: store.Table<(Text, Text), Private<Swap>, store.InMemory, SwapIndexes> = store.Table(),
  pub reports: store.Table<(Text, Int), Private<Report>> = store.Table(),
}

pub State is store.Tables

pub const database = saved_state.Database<State>.new()

pub fn State.add_game(edit self, id: Str, take game: Game) { @games.insert(id, Private(id, game)) }

pub fn State.save_game(edit self, id: Str, take game: Game) {
  claim identical(@swaps, old @swaps) and identical(@reports, old @reports)
  claim @games.differs_only_at(old @games, id) and identical(@saved_game(id), some(game))

  @games.put(id, Private(id, game))
}

pub fn State.remove_game(edit self, id: Str) {
  // A new table won't compile until it's listed here.
  State { games: _, swaps: _, reports: _ } = self
  @games.remove(id)
  _ = @swaps.remove_range(:under(id))
  _ = @reports.remove_range(:under(id))
}

pub fn State.add_report(edit self, game_id: Str, take report: Report) {
  @reports.insert((game_id, report.season), Private(game_id, report))
}

pub fn State.add_swap(edit self, game_id: Str, id: Str, take swap: Swap) {
  @swaps.insert((game_id, id), Private(game_id, swap))
}

pub fn State.save_swap(edit self, game_id: Str, id: Str, take swap: Swap) {
  @swaps.put((game_id, id), Private(game_id, swap))
}

// The game that's saved under an id. Only claims can call this.
pub spec fn State.saved_game(self, id: Str) -> Game? {
  stored = try @games.row(id)
  if stored.owner == id { contents(stored) } else { none }
}

// Keep these two private, since they read any game's rows.
fn State.game(self, id: Str) -> Game? { contents(try @games.get(id)) }

fn contents<T: Copy>(stored: Private<T>) -> T {
  stored.read(private_rows.read_as(stored.owner)) else panic("a row's owner can read it")
}

pub State is saved_state.Stored {
  keeps_members = true

  // This runs after every change, whichever route made it. If a rule is broken, nothing is saved.
  fn rules(before: State, after: State, edit tx: Tx) {
    // A new table won't compile until it's listed here.
    State { games: _, swaps: _, reports: _ } = after

    enforce_rules_on_swaps(before, after, edit tx)
    enforce_rules_on_seasons(before, after, edit tx)
    enforce_rules_on_people(before, after, edit tx)
    enforce_quotas(before, after, edit tx)

    // These rules are only proved, and the prover needs them to be listed here. A function passes
    // on its helpers' `proved require` lines to the routes only if it has one of its own.
    //
    // `skips_proof` lets off the tests that break a rule on purpose, as `keeps_rule` does by
    // itself. No route or job can set it, since package.stet forbids that.
    if not tx.skips_proof {
      proved require every_change_has_a_swap(before, after)
      proved require open_swaps_keep_their_worth(before, after)
      proved require new_reports_are_true(before, after)
      proved require no_deleted_party_agrees(before, after, tx.members)
      proved require no_deleted_agent_invites(before, after, tx.members)
    }
  }
}
