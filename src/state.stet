// The stored data, and the rules that it follows. Rows are kept in memory, and each change is
// synced to a log on disk before its response is sent.
import server/private_rows { Private }
import server/saved_state { Tx }
import server/store
import ./game { Game }
import ./season { Report }
import ./swap { Status, Swap, Terms }
import ./valley { FarmId }

pub data GameIndexes { agent: store.Index<Text>, member: store.Index<Text> }

pub GameIndexes is store.Indexes<Text, Private<Game>> {
  fn add_keys(edit self, _id: Text, stored: Private<Game>) {
    game = stored.read_for_index(@agent)
    @agent.add(game.agent)
    @member.add(game.agent)
    for player in game.players {
      if player is some(member) { @member.add(member) }
    }
  }
}

pub data SwapIndexes {
  status: store.Index<(Text, Text)>,
  proposer: store.Index<(Text, Int)>,
  open_proposer: store.Index<(Text, Int)>,
}

pub SwapIndexes is store.Indexes<(Text, Text), Private<Swap>> {
  fn add_keys(edit self, key: (Text, Text), stored: Private<Swap>) {
    swap = stored.read_for_index(@status)
    @status.add((key.0, swap.status.name))
    @proposer.add((key.0, swap.proposer))
    if swap.status is :open { @open_proposer.add((key.0, swap.proposer)) }
  }
}

// A game's id is the owner of each of its rows, and the first part of their keys.
pub type State {
  pub games: store.Table<Text, Private<Game>, store.InMemory, GameIndexes> = store.Table(),
  pub swaps: store.Table<(Text, Text), Private<Swap>, store.InMemory, SwapIndexes> = store.Table(),
  pub reports: store.Table<(Text, Int), Private<Report>> = store.Table(),
}

pub State is store.Tables

pub const database = saved_state.Database<State>.new()

pub fn State.add_game(edit self, id: Str, take game: Game) { @games.insert(id, Private(id, game)) }

pub fn State.save_game(edit self, id: Str, take game: Game) { @games.put(id, Private(id, game)) }

pub fn State.remove_game(edit self, id: Str) {
  // A new table won't compile until it's listed here.
  State { games: _, swaps: _, reports: _ } = self
  @games.remove(id)
  _ = @swaps.remove_range(:under(id))
  _ = @reports.remove_range(:under(id))
}

pub fn State.add_report(edit self, game_id: Str, take report: Report) {
  @reports.insert((game_id, report.season), Private(game_id, report))
}

pub fn State.add_swap(edit self, game_id: Str, id: Str, take swap: Swap) {
  @swaps.insert((game_id, id), Private(game_id, swap))
}

pub fn State.save_swap(edit self, game_id: Str, id: Str, take swap: Swap) {
  @swaps.put((game_id, id), Private(game_id, swap))
}

// Which of a game's open swaps can no longer stand.
pub type Lapsing = all | moving_a_strip_of(Terms) | with_party(FarmId)

pub fn State.lapse_swaps(edit self, game_id: Str, which: Lapsing) {
  for (key, stored) in @swaps.all_with_key(it => it.status, (game_id, Status.open.name)).to_list() {
    var swap = contents(stored)
    lapses = match which {
      :all => true
      :moving_a_strip_of(terms) => swap.terms.shares_strip_with(terms)
      :with_party(farm) => swap.terms.parties().has(farm)
    }

    if lapses {
      swap.lapse()
      @save_swap(game_id, key.1, swap)
    }
  }
}

// Deletes one game that a removed member ran, or vacates one farm that they played. All of their
// games could be too much for one change. Returns false once none is left.
pub fn State.remove_member_from_a_game(edit self, member: Str) -> Bool {
  [id] = @games.all_with_key(it => it.member, member).limit(1).keys() else return false
  var game = @game(id) else panic("the index lists only games that exist")
  match game.role_of(member) else panic("the index lists only the member's games") {
    :agent => @remove_game(id)
    :player(farm) => {
      game.players[farm] = none
      @save_game(id, game)
      @lapse_swaps(id, :with_party(farm))  // The farm's next player hasn't consented to them.
    }
  }

  true
}

// Keep these two private, since they read any game's rows.
fn State.game(self, id: Str) -> Game? { contents(try @games.get(id)) }

fn contents<T: Copy>(stored: Private<T>) -> T {
  stored.read(private_rows.read_as(stored.owner)) else panic("a row's owner can read it")
}

pub State is saved_state.Stored {
  keeps_members = true

  // This runs after every change, whichever route made it. If a rule is broken, nothing is saved.
  fn rules(before: State, after: State, edit tx: Tx) {
    State { games, swaps, reports } = after  // A new table won't compile until it's listed here.

    only_by_swap = games.all_changes(before.games, (id, _, _) => {
      (some(was), some(now)) = (before.game(id), after.game(id)) else return true
      if now.leases == was.leases and now.rent_roll == was.rent_roll { return true }

      has_no_swap = swaps.all_changes(before.swaps, ((game_id, _), old_row, new_row) => {
        game_id != id or not became_agreed(old_row, new_row)
      })

      not has_no_swap
    })

    tx.guard_rule("strips and rents change only by an agreed swap", only_by_swap)

    in_full = swaps.all_changes(before.swaps, ((id, _), old_row, new_row) => {
      stored = new_row else return true
      if not became_agreed(old_row, new_row) { return true }
      (before.game(id), after.game(id)) is (some(was), some(now))
        and shows_exactly(contents(stored).terms, was, now)
    })

    tx.guard_rule("an agreed swap is carried out exactly", in_full)

    own_consent = swaps.all_changes(before.swaps, ((id, _), old_row, new_row) => {
      stored = new_row else return true
      game = before.game(id) else return false
      contents(stored).consents.all(farm => {
        game.players[farm] == tx.user_id
          or (old_row is some(was) and contents(was).consents.has(farm))
      })
    })

    tx.guard_rule("only a farm's player consents for it", own_consent)

    is_binding = swaps.all_changes(before.swaps, ((id, _), old_row, new_row) => {
      was = contents(old_row else return true)
      now = contents(new_row else return not games.has(id))
      was.status is :open and now.terms == was.terms
    })

    tx.guard_rule("a swap's terms and its outcome are final", is_binding)

    reports_stand = reports.all_old_rows(before.reports, stored => not games.has(stored.owner))
    tx.guard_rule("a season's report never changes", reports_stand)

    // These limits are for each farm, so that one player can't use up another's share.
    few_open = swaps.all_new_values(
      before.swaps,
      stored => (stored.owner, Int(contents(stored).proposer)),
      proposer => swaps.count_by(it => it.open_proposer, proposer) <= 20,
    )
    tx.guard_rule(
      "a farm has at most 20 open proposals",
      few_open,
      message: "You have too many open proposals. Decline one first.",
    )

    few_in_all = swaps.all_new_values(
      before.swaps,
      stored => (stored.owner, Int(contents(stored).proposer)),
      proposer => swaps.count_by(it => it.proposer, proposer) <= 500,
    )
    tx.guard_rule(
      "a farm proposes at most 500 swaps",
      few_in_all,
      message: "You have proposed too many swaps in this game.",
    )

    tx.guard_rule(
      "an agent runs at most 100 games",
      games.count_by(it => it.agent, tx.user_id) <= 100,
      message: "You run too many games. Delete one first.",
    )
  }
}

fn became_agreed(was: Private<Swap>?, now: Private<Swap>?) -> Bool {
  (now is some(new_row) and contents(new_row).status is :agreed)
    and not (was is some(old_row) and contents(old_row).status is :agreed)
}

// This calls none of the code that carries a swap out, so that it can't share a mistake with it.
fn shows_exactly(terms: Terms, before: Game, after: Game) -> Bool {
  var tenants = copy before.leases.tenants, net = copy before.rent_roll.net
  for move in terms.moves {
    if tenants[move.strip] != move.from { return false }
    tenants[move.strip] = move.to
  }

  for rent in terms.rents {
    net[rent.payer] -= rent.amount
    net[rent.payee] += rent.amount
  }

  after.leases.valley == before.leases.valley
    and after.leases.tenants == tenants
    and after.rent_roll.net == net
}
