# Notes

## Open questions about the spec
- **Who may be an agent?** Taken as anyone who signs up, so a stranger can fill the server. One account's 100 largest games, played to the end, take about 540 MB of memory and 10,000 small requests. With a limit of 1 GB, a second such account made every other game's writes fail with 507. The quotas are for each account, so they can't stop that. The alternative is that the operator names the agents.
- **Is the invitation enough to take a farm?** Taken as yes, even after the last season. Someone who has it, including the agent, can take several farms with several accounts and consent for each. The agent can't change it or remove a player. The alternative is an invitation for each farm, which works once.
- **What is a way in?** Taken as a lane beside the strip, or a chain of the same tenant's adjoining strips that leads to one. Nobody has a right of way over a neighbor's land.
- **How long does rent run?** Taken as every season from the swap to the end of the game, even if the strips change hands again. A later swap can offset it.
- **Must every farm in a swap both give and get land?** Taken as no. A farm may give up a strip for rent alone, or even all of its strips, since it has to consent.
- **What ends a season?** Taken as the agent's word, and not a clock.

## Rules that must always hold
1. A swap happens in full or doesn't happen at all.
2. My strips and my rent never change without my consent, and nobody can consent for me.
3. No exchange leaves a strip without a way in for its tenant.
4. Every strip has exactly one tenant in each season.
5. Whatever rent one farm pays, another receives.
6. A season is charged once, and its report never changes afterward. Nor do the starting strips that gains are measured against.
7. Nobody outside my game can see it or change it. Only the agent is shown the invitation.
8. An account plays at most one farm in a game, and the agent plays none. Nobody can take my farm from me, and I'm not held to its last player's consent to an open swap.
9. From the moment that an account is deleted, no swap is agreed on its consent, and its invitations let nobody in.

## Other rules
- Everyone in a game sees all of it, including other farms' proposals.
- A game needn't be full. A vacant farm is worked and reported as usual, and a swap that names it waits for its player.
- An agreed swap counts for the whole of the season that's under way.
- An open swap lapses when the season ends, when another swap moves one of its strips, or when a party deletes their account.
- If another swap has taken away a way in that an open one needs, consent to it is refused, but it stays open.
- A yard isn't a way in, and can't be swapped. Driving within a field is free.
- Harvests, sales and costs are rounded down, field by field.
- A margin may be negative. Nobody goes bankrupt.
- Farms with equal gains are listed in the order of their numbers.
- A player who deletes their account leaves their farm vacant, with its strips and rents, for anyone with the invitation. An agent's games are deleted with their account. Games are cleared one at a time just afterward, and until its turn a game still shows the swaps as open and holds the farm.
- Deleting an account takes its `password`, unless the caller logged in during the last ten minutes.
- An agent keeps at most 100 games, with names of up to 100 characters. A farm has at most 20 open proposals, and 500 in a game, counting its earlier players'. A swap has at most 100 rents, each of 1 to 1,000,000 crowns.
