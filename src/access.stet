// Who may do what. Handlers look inside rows only through these functions.
//
// A game's agent and its players see all of it, apart from the invitation, which is the agent's to
// hand out. To anyone else, the game doesn't exist.
import error
import sha256
import server/http
import server/members { Members }
import server/private_rows { Private, Reader }
import server/saved_state { Tx }
import ./game { Game, Role }
import ./season { Report }
import ./state { State, has_deleted_agent }
import ./swap { Swap }
import ./valley { FarmId }

// Someone who is in a game, and that game as it was when they were let in. A player's copy has no
// invitation, so no route can show them it.
pub check Viewer { reader: Reader, role: Role, pub readonly game: Game }

pub fn viewer_for(state: State, caller: http.SignedIn<Text>, game_id: Str) -> Viewer {
  claim if is_in(state, game_id, caller.id) {
    succeeds and result.is_for(state, game_id, caller.id)
  } else {
    fails e and identical(e, error.not_found())
  }

  admit(state, caller.id, game_id)
}

// The same, for whoever a change is made for.
pub fn writer_for(state: State, tx: Tx, game_id: Str) -> Viewer {
  claim if is_in(state, game_id, tx.user_id) {
    succeeds and result.is_for(state, game_id, tx.user_id)
  } else {
    fails e and identical(e, error.not_found())
  }

  admit(state, tx.user_id, game_id)
}

fn admit(state: State, member: Str, game_id: Str) -> Viewer {
  claim if succeeds {
    result.reader.owner == game_id and result.game.role_of(member) == result.role
  }

  reader = private_rows.read_as(game_id)
  var game = find_game(state, reader)
  if member != game.agent { game.invitation = "" }
  role = error.found(game.role_of(member))
  Viewer { reader, role, game }
}

spec fn is_in(state: State, game_id: Str, member: Str) -> Bool {
  state.saved_game(game_id) is some(game)
    and (game.agent == member or game.players.any(player => player == member))
}

spec fn Viewer.is_for(self, state: State, game_id: Str, member: Str) -> Bool {
  game = state.saved_game(game_id) else return false
  @reader.owner == game_id and match @role {
    :agent => game.agent == member and identical(@game, game)
    :player(farm) => farm < game.players.size
      and game.players[farm] == member
      and identical(@game, Game { ..game, invitation: "" })
  }
}

// The game that an invitation is for. A wrong one gets the same 404 as a game that doesn't exist,
// and so does one whose agent has deleted their account.
pub fn invited_to(state: State, accounts: Members, game_id: Str, invitation: Str) -> Game {
  claim if state.saved_game(game_id) is some(game)
      and game.invitation == invitation
      and accounts.get(game.agent) is not none {
    succeeds and identical(result, game)
  } else {
    fails e and identical(e, error.not_found())
  }

  game = find_game(state, private_rows.read_as(game_id))
  if has_deleted_agent(game, accounts) { fail error.not_found() }
  error.found(if sha256.constant_time_eq(game.invitation, invitation) { some(game) } else { none })
}

fn find_game(state: State, reader: Reader) -> Game {
  stored = error.found(state.games.get(reader.owner))
  error.found(copy stored.read(reader))
}

pub fn Viewer.game_id(self) -> Str { @reader.owner }

// The agent has none.
pub fn Viewer.farm(self) -> FarmId? {
  if @role is :player(farm) { farm } else { none }
}

pub fn Viewer.invitation(self) -> Text? {
  claim (result is not none) == (@role is :agent)

  if @role is :agent { @game.invitation } else { none }
}

pub fn Viewer.must_be_agent(self) {
  if @role is not :agent {
    fail error.forbidden("Only the agent may do this.", code: "not_agent")
  }
}

// The farm that the viewer answers for. The agent answers for none.
pub fn Viewer.own_farm(self) -> FarmId {
  @farm() else fail error.forbidden("Only a player may do this.", code: "not_player")
}

// Returns none if the row belongs to another game. It's private, since a game's row has its
// invitation.
fn Viewer.open<T: Copy>(self, stored: Private<T>) -> T? { stored.read(@reader) }

pub fn Viewer.open_swap(self, stored: Private<Swap>) -> Swap? { @open(stored) }

pub fn Viewer.swap(self, state: State, id: Str) -> Swap {
  error.found(@open(error.found(state.swaps.get((@game_id(), id)))))
}

pub fn Viewer.report(self, state: State, number: Int) -> Report {
  error.found(@open(error.found(state.reports.get((@game_id(), number)))))
}
