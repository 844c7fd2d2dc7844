# Notes

## Rules that must always hold
1. A swap happens in full or doesn't happen at all.
2. My strips and my rent never change without my consent, and nobody can consent for me. A consent counts only for the rents that it was given to, so unless it's bare, I'm held only to rents that I named.
3. No exchange leaves a strip without a way in for its tenant.
4. Every strip has exactly one tenant in each season.
5. Whatever rent one farm pays, another receives.
6. A swap's moves and parties never change. Only its proposer can change its rents, and only while it's open.
7. If another swap makes one that I've consented to worth less to me, it can no longer be agreed.
8. A season is charged once, and its report never changes afterward. Nor do the starting strips that gains are measured against.
9. A field never takes more turns than its strips would apart.
10. As the game stands, every suggestion is a possible swap, and raises each of its farms' fair-weather margins by the share, or by one crown more. Swaps suggested together can all be agreed, in any order, and each farm gains just what it was shown.
11. Nobody outside my game can see it or change it. Only the agent is shown the invitation.
12. An account plays at most one farm in a game, and the agent plays none. Nobody can take my farm from me, and I'm not held to its last player's consent to an open swap.
13. From the moment that an account is deleted, no swap is agreed on its consent, its farm is in no suggestion, and its invitations let nobody in.
14. A wrong password never deletes an account.

## Other rules

### Games and accounts
- A game's one invitation is enough to take a farm, even after the last season. Someone who has it, including the agent, can take several farms with several accounts. The agent can't change it or remove a player.
- A game needn't be full. A vacant farm is worked and reported as usual, and a swap that names it waits for its player.
- Everyone in a game sees all of it, including other farms' proposals.
- A player who deletes their account leaves their farm vacant, with its strips and rents, for anyone with the invitation. An agent's games are deleted with their account. Games are cleared one at a time just afterward, and until its turn a game still shows the swaps as open and holds the farm.
- In a request to delete an account, a `password` of null counts as left out. One that's blank or isn't text is wrong. A body that can't be read gets 400 or 415, and deletes nothing.

### Swaps
- A way in is a lane beside the strip, or a chain of the same tenant's adjoining strips that leads to one. Nobody has a right of way over a neighbor's land. A yard isn't a way in, and can't be swapped.
- A farm in a swap needn't both give and get land. It may give up a strip for rent alone, or even all of its strips.
- An agreed swap counts for the whole of the season that's under way. Its rent runs to the end of the game, even if the strips change hands again. A later swap can offset it.
- A swap's worth is compared only with what it was just before another is agreed. So it lapses even if it's still a gain, or still worth more than when it was proposed.
- Two lists of rents are the same only if they have the same rents in the same order. So sending a swap's own rents again isn't a change, and drops no consent, but putting them in another order is one. Consents that were dropped don't come back if the old rents do.
- A consent's body is read as JSON whatever its content type. `{}` may have whitespace in or around it, but whitespace alone isn't an empty body. A field can't be repeated inside an ignored one either.
- If two suggestions tie, and one's moves are the start of the other's, the shorter comes first.

### Seasons
- Harvests, sales and costs are rounded down, field by field. Driving within a field is free.
- A farm has to work all of its fields, even one that loses money. Its margin may be negative, but nobody goes bankrupt.
- Farms with equal gains are listed in the order of their numbers.

### Limits
- An agent keeps at most 100 games, with names of up to 100 characters. A swap has at most 100 rents, each of 1 to 1,000,000 crowns.
- A farm has at most 20 open proposals, and 500 in a game, counting its earlier players'. Suggestions take no account of that, so a party with a proposal to spare has to propose one.

### The order of refusals
- A consent is refused first for an outsider or the agent, then for its body, and then for a farm that isn't a party or a swap that isn't open.
- A change of rent is refused first for who sent it, then for a swap that isn't open, then for its body, then as a proposal's terms would be, and last for its parties. A proposer that would leave itself out gets `parties_changed`, and not `not_a_party`.
- A request for suggestions is refused first for an outsider, then for a value that can't be read (such as a negative or blank `farm`), then for a game that's over, and then for a farm or a strip that doesn't exist. A blank `keep` keeps nothing, and `together` also takes spellings such as `1` and `on`.

### Saved games
- A saved game is charged by today's rules from the season under way, for its starting strips too. A closed season's report keeps the figures that it had.
- Its open swaps don't lapse just because a new build starts, even if they're now worth less. One that already lacks a way in is refused consent and a change of rent, and lapses when the next swap is agreed.
