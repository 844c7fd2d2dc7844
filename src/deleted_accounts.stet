// A game goes on naming a deleted account until it's cleared in the background. Until then, nothing
// that the account left behind may count: its invitations, its consents or its farm.
part of state

fn is_deleted(member: Str, accounts: Members) -> Bool { accounts.get(member) is none }

// Such a game's invitation lets nobody in.
pub fn has_deleted_agent(game: Game, accounts: Members) -> Bool { is_deleted(game.agent, accounts) }

// Whether the player of a farm that these terms name has deleted their account. Such terms can't be
// agreed.
fn has_deleted_party(terms: Terms, game: Game, accounts: Members) -> Bool {
  claim result != parties_have_accounts(terms, game.players, accounts)

  parties = terms.parties()
  any farm, player in game.players {
    parties.has(farm) and player is some(member) and is_deleted(member, accounts)
  }
}

// The game with those players' farms vacant already, so that no swap is suggested for them.
pub fn without_deleted_players(game: Game, accounts: Members) -> Game {
  players = game.players.map(player => {
    if player is some(member) and not is_deleted(member, accounts) { copy player } else { none }
  })

  Game { ..game, players }
}

// Deletes one game that a deleted account ran, or vacates one farm that it played. All of its
// games could be too much for one change. Returns false once none is left.
pub fn State.clear_account_from_a_game(edit self, member: Str) -> Bool {
  [id] = @games.all_with_key(it => it.member, member).limit(1).keys() else return false
  var game = @game(id) else panic("the index lists only games that exist")
  match game.role_of(member) else panic("the index lists only the member's games") {
    :agent => @remove_game(id)
    :player(farm) => {
      game.players[farm] = none
      @save_game(id, game)
      @lapse_swaps(id, :farm_vacated(farm))
    }
  }

  true
}
