// Saves the lapses that an event causes. lapse.stet says which swaps those are.
part of state

pub fn State.lapse_swaps(edit self, game_id: Str, event: Event) {
  claim identical(@games, old @games) and identical(@reports, old @reports)
  claim every key: (Text, Text) { is_kept_or_lapsed(old self, self, game_id, key) }
  claim every key: (Text, Text) {
    key.0 != game_id or is_settled_or_spared(@swaps.row(key), event)
  }

  rows = @swaps.all_with_key(it => it.status, (game_id, Status.open.name)).to_list()
  for done, (key, stored) in rows {
    invariant every i in 0..done { is_settled_or_spared(@swaps.row(rows[i].0), event) }
    invariant every other: (Text, Text) { is_kept_or_lapsed(old self, self, game_id, other) }

    prove key.0 == game_id and identical((old @swaps).row(key), some(stored))
    var swap = contents(stored)
    if event.makes_lapse(swap) {
      swap.lapse()
      @save_swap(game_id, key.1, swap)
      prove has_lapsed(some(stored), @swaps.row(key))
    }
  }
}

// The swap is no longer open, or the event leaves it so. A forecast isn't proved to return, so this
// asks that `makes_lapse` did.
spec fn is_settled_or_spared(row: Private<Swap>?, event: Event) -> Bool {
  stored = row else return true
  swap = contents(stored)
  swap.status is not :open or (event.makes_lapse(swap) returns _ and not event.makes_lapse(swap))
}

// Only that game's swaps may have lapsed.
spec fn is_kept_or_lapsed(before: State, after: State, game_id: Str, key: (Text, Text)) -> Bool {
  identical(before.swaps.row(key), after.swaps.row(key))
    or (key.0 == game_id and has_lapsed(before.swaps.row(key), after.swaps.row(key)))
}

spec fn has_lapsed(old_row: Private<Swap>?, new_row: Private<Swap>?) -> Bool {
  (some(old_stored), some(new_stored)) = (old_row, new_row) else return false
  (was, now) = (contents(old_stored), contents(new_stored))
  was.status is :open
    and now.status is :lapsed
    and is_same_offer(was, now)
    and identical(now.consents, was.consents)
}

spec fn is_same_offer(was: Swap, now: Swap) -> Bool {
  identical(now.terms, was.terms)
    and now.proposer == was.proposer
    and now.has_changed_rents == was.has_changed_rents
}
