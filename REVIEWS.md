# Reviews

These describe the program as it then was. The bug has since been fixed, and the owner has settled every question. README.md and NOTES.md say what holds today.

## 2027-01-08, at 8917209

One small bug was found. Unless they say otherwise, the examples start from a new game with 4 farms and seed 3, and a player on every farm. "49: 0→1" moves strip 49 from farm 0 to farm 1.

### Bug: a consent that names one rent can be charged another

**Input.** Farm 0 proposes 49: 0→1 and 6: 1→0, with farm 1 paying farm 0 250. Farm 1 consents with a body that names 200, and repeats another field:

    {"rents":[{"payer":1,"payee":0,"amount":200}],"note":"a","note":"b"}

**Right answer.** A refusal, with the swap left open. NOTES.md says that a consent counts only for the rents that it was given to (rule 2), and that the object's other fields are ignored. Without the notes, the reply is 409 `rents_changed`.

**What it did.** It replied 200, with the swap `agreed` at 250, and the season's report charged farm 1 250. Sending the same `rents` of 200 twice in the object also agrees it at 250. And once the proposer has changed the rent to 200, the body above gets 409 `rents_changed`, though it names the right rents.

It takes an unusual body, and the wrong charge was seen only on a swap whose rent had never changed.

### For the owner to decide

Each of these was seen on the built server. README.md or NOTES.md allows it, but it could hurt a player.

1. **Should a consent with a mistyped body count as a plain yes?** On the swap above, `{"rents":[{"payer":1,"payee":0,"amount":200}],}` agrees it at 250, because of the stray comma. So does a missing brace, the list of rents by itself, or the rents inside `terms`. The farm can't take that back alone.
2. **Should a consent stand when another swap changes what it's worth?** Farm 1 proposes 4: 1→2 and 5: 2→1, paying farm 2 139, which would raise its margin by 228. The two then agree 3: 2→1 and 6: 1→2, with farm 1 paying 224. The first swap is still open, and farm 2's consent to it now lowers farm 1's margin by 214. Both came from one list of suggestions, without `together`.
3. **Should one invitation be enough to take any number of farms?** A player's second account took farm 1, used up its 500 proposals, gave the player all of its strips and 1,000,000 a season, and was deleted. The next newcomer was given that farm, with no land and a margin of −1,000,000, and couldn't propose anything. The agent can't undo it. A farm can also be taken after the last season.
4. **Should anyone be able to sign up and make games?** With a memory limit of 256 MB, two accounts filled the server in 7 seconds, by about 9,500 large proposals. A proposal in someone else's game then got 507.
5. **Should a suggestion show other weather?** With `together=true`, the second one shows farm 3 a rise of 167. Once it's agreed, that farm's gain is 167 in a fair season, 291 in a dry one and −25 in a wet one.
6. **Should rent end when the strips go back?** If the first swap above is agreed, and its two strips are swapped back with no rent, farm 1 still pays 250 a season.
7. **Should a bare consent do when the rent has gone down?** After a cut from 250 to 200, the payer's bare consent gets 409 `rents_changed`. This is the open question in NOTES.md.

### What else was tried, with nothing found

- **A separate model,** over 48,000 random steps in 120 games of 2 to 30 farms, including the largest and smallest seeds. It agreed on proposals, consents, changes of rent, refusals, lapses, forecasts, reports, standings, pages, and suggestions with their options. README.md's examples run as written.
- **Strangers and repeats:** an outsider and a caller with no token, a deleted player's name taken by someone else, and repeated idempotency keys.
- **Odd input:** rents at and past their limits, huge ids, bad cursors and options, and markup in a game's name.
- **Races:** 300 of a rise in rent, two consents, a decline and a season's end. No farm paid the higher rent, and each report matched its swap.
- **The data:** 12 kills while four games were swapping lost nothing that was acknowledged, and left no half swap. A second server on the same folder is refused, and a linked folder works. A log that's cut short opens with a warning and the games before the cut, and an emptied one is refused.
- **The largest game:** 30 farms, 100 seasons and 15,000 proposals, each of 450 moves and 100 rents. It took about 300 MB, and the slowest request that was timed, deleting it, took 0.24 s. Suggestions for 36 lopsided valleys took at most 0.14 s, and 30 requests at once took 1.4 s.

## 2027-01-09, at d730d53

No new bug was found. This review looked where the one above didn't. The code hasn't changed since, so that one's bug and questions stand. The examples start from the same game, unless they say otherwise.

### For the owner to decide

Each of these was seen on the built server, and none breaks a rule in README.md or NOTES.md.

1. **Should joining two strips ever make them dearer to plow?** A field is plowed in one direction, even where its strips lie at right angles. Farm 1 is dealt strips 4 and 6, which make an L. As one field they take 77 turns, or 462 crowns. By the same rule they'd take 17 and 16 apart, or 198 crowns, and the farm can't choose to work them apart. Each of 100 deals of 4 farms had a field that takes more turns than its strips would apart. SPEC.md has players form fields that are cheaper to plow.
2. **Should a farm have to work a field that loses money?** With 30 farms and seed 3, 100 of the 358 fields that are dealt cost more than they sell for in fair weather, and farm 15 starts with a margin of −1,346. Farm 14 gains 472 a season just by giving strips 257 and 258 away. So in a large game, a farm can climb the standings by shedding land. Such fields were rare with 8 farms or fewer.
3. **Should a wrong password delete an account?** Within ten minutes of logging in, `DELETE /me` with `{"password":"wrong password"}` gets 204. An agent's games go with the account, for all of their players. After ten minutes, it gets 403.
4. **Should farms 21 apart have the same color on the map?** Farm 0 is #e2cd8d and farm 21 is #e2c98d, so the legend can't tell them apart. Each strip's label still names its tenant.

Two of the earlier questions reach further than they say:

- **A consent that can't be read (1).** A consent that names 200 also agrees the swap at 250 if it's sent in UTF-16, gzipped, as a form, or in Latin-1 with `"note":"Søren"`. So it needn't be mistyped.
- **Filling the memory (4).** It doesn't take proposals. One player consented to one large swap 100,000 times, each with a new `Idempotency-Key`, in 77 seconds. After the game was deleted and the server restarted, it still used 139 MB of its 256. That alone blocked no other game.

### What else was tried, with nothing found

- **Older saved games:** data written by the builds from before suggestions (58a57a7) and before changes of rent (b4ea4bd), after a stop and after a kill. Games, maps, swaps, reports and standings read the same, and tokens and idempotency keys still worked. An old open swap's rent could be changed, which dropped its old consent. The old builds then refused that data, and left it whole.
- **Requests under way:** a consent, a new game and the taking of a farm, each held halfway through its body while the caller logged out or deleted their account, and a consent held while the rent rose. All were refused.
- **Clearing deleted accounts:** five kills while an agent of 100 games and a player in 400 were being cleared. The work was finished afterward.
- **Running out of room:** when files could grow no more, a consent got 507, and a restart had just the swaps that were acknowledged. With memory full, a swap could still be declined and the server restarted, and games and accounts could then be deleted.
- **Endless haggling:** 89,000 changes of rent on four of the largest swaps, through 12 kills. None that was acknowledged was lost, and the data stayed under 5 MB.
- **Races for a quota:** 16 callers at once got just 20 open proposals, 100 games, and one farm for one account. Paging through swaps while declining them missed none.
- **Valleys and maps:** in 490 deals of 2 to 30 farms, nothing overlapped, and every gate was on a lane. On 116 maps, the strips, labels, colors and gates matched the game. One map's shapes were drawn and looked at. There was no browser, so whether the labels fit is still unseen.
- **Suggestions:** five games were played until none was left. In 779 valleys that were rearranged to make the search slow, it took at most 0.22 s.
- **Odd input:** misspelled and extra fields in terms, `moves` in a change of rent, repeated options, odd names for games and accounts, and a swap that strands 86 strips.
