// Saves a consent, and the swap that it may complete.
part of state

// Saves a farm's consent to a swap, and all that follows if it was the last one needed. The rules
// in rules.stet are proved from these claims, which spares their proofs the game's logic.
pub fn State.add_consent(
  edit self,
  key: (Text, Text),
  swap: Swap,
  farm: FarmId,
  seen: Rents?,
  game: Game,
  accounts: Members,
) -> Swap {
  proved require @saved_game(key.0) is some(saved)
    and identical(saved.players, game.players)
    and identical(saved.leases, game.leases)
    and identical(saved.rent_roll, game.rent_roll)

  // For the rules on reports.
  claim identical(@reports, old @reports)

  // For the rules on who may change a swap or consent to it, and how. The first is about this swap,
  // and the second about all the others.
  claim if succeeds {
    identical(@swaps.row(key), some(Private(key.0, result)))
      and swap.status is :open
      and is_same_offer(swap, result)
      and every other in result.consents { other == farm or swap.consents.has(other) }
  }

  claim every other: (Text, Text) {
    other == key or is_kept_or_lapsed(old self, self, key.0, other)
  }

  // For "an agreed swap is carried out exactly", and the rules on a game's seasons and people.
  claim if succeeds and result.status is :agreed {
    @games.differs_only_at(old @games, key.0)
      and (old @games).row(key.0) is some(old_stored)
      and @games.row(key.0) is some(new_stored)
      and contents(old_stored).differs_only_in_holdings(contents(new_stored))
      and swap.terms.were_carried_out(contents(old_stored), contents(new_stored))
  } else {
    identical(@games, old @games)
  }

  // Each of the next two is a rule itself.
  claim if (old @swaps).row(key) is some(stored) and contents(stored).status is :open {
    every_change_has_a_swap(old self, self)
  }

  claim open_swaps_keep_their_worth(old self, self)

  // No rule needs this one, since a rule can't see what was sent. It shows that a consent is saved
  // only for the rents that it names.
  claim if succeeds {
    seen == swap.terms.rents or (seen is none and not swap.has_changed_rents)
  }

  // For `no_deleted_party_agrees`.
  claim if succeeds { parties_have_accounts(swap.terms, game.players, accounts) }

  (game_id, id) = key
  var answered = swap, swapped = game
  answered.consent(farm, edit swapped, seen)

  // The swap is still open only because its game hasn't yet been cleared of that account.
  if has_deleted_party(swap.terms, game, accounts) { fail Refusal.not_open(:lapsed) }

  @save_swap(game_id, id, answered)
  if answered.status is :agreed { @save_holdings_and_lapses(game_id, swapped) }
  answered
}

// Saves just the leases and the rents, since a player's copy of a game has no invitation.
fn State.save_holdings_and_lapses(edit self, id: Str, swapped: Game) {
  earlier = @game(id) else panic("a swap's game exists")
  later = Game { ..earlier, leases: swapped.leases, rent_roll: swapped.rent_roll }
  @save_game(id, later)
  @lapse_swaps(id, :swap_agreed(Baseline(earlier), Baseline(later)))
}
