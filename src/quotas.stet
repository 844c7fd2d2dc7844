// How much one account or one farm may store. An honest request can go over a quota, so these are
// checked and not proved, and each has a message for its 409.
part of state

const max_games_per_agent = 100

// These are for each farm, so that one player can't use up another's share.
const max_open_proposals = 20
const max_proposals_in_all = 500

// A rule's name has to be a literal, so each one spells out its number for the log.
fn enforce_quotas(before: State, after: State, edit tx: Tx) {
  tx.guard_rule(
    "a farm has at most 20 open proposals",
    all_new_proposers(before, after, proposer => {
      after.swaps.count_by(it => it.open_proposer, proposer) <= max_open_proposals
    }),
    message: "You have too many open proposals. Decline one first.",
  )

  tx.guard_rule(
    "a farm proposes at most 500 swaps",
    all_new_proposers(before, after, proposer => {
      after.swaps.count_by(it => it.proposer, proposer) <= max_proposals_in_all
    }),
    message: "You have proposed too many swaps in this game.",
  )

  tx.guard_rule(
    "an agent runs at most 100 games",
    after.games.count_by(it => it.agent, tx.user_id) <= max_games_per_agent,
    message: "You run too many games. Delete one first.",
  )
}

// Tests each farm that has proposed a swap in this change, as its game's id and its number.
fn all_new_proposers(before: State, after: State, is_within: fn((Text, Int)) -> Bool) -> Bool {
  after.swaps.all_new_values(
    before.swaps,
    stored => (stored.owner, Int(contents(stored).proposer)),
    is_within,
  )
}
