# Notes

## Open questions about the spec
- **What is a way in?** Taken as a lane beside the strip, or a chain of the same tenant's adjoining strips that leads to one. Nobody has a right of way over a neighbor's land.
- **How long does rent run?** Taken as every season from the swap to the end of the game, even if the strips change hands again. A later swap can offset it.
- **Must every farm in a swap both give and get land?** Taken as no. A farm may give up a strip for rent alone, or even all of its strips, since it has to consent.
- **What ends a season?** Taken as the agent's word, and not a clock.

## Rules that must always hold
1. A swap happens in full or doesn't happen at all.
2. My strips and my rent never change without my consent, and nobody can consent for me.
3. No exchange leaves a strip without a way in for its tenant.
4. Every strip has exactly one tenant in each season.
5. Whatever rent one farm pays, another receives.
6. A season is charged once, and its report never changes afterward.
7. Nobody outside my game can see it or change it.
