# Notes

## Rules that must always hold
1. In every proposal, each district has exactly one representative.
2. In every proposal, each territory is connected and includes its representative's home.
3. No proposal moves more accounts than I allowed, counted from today's owners.
4. Each pin gets one reply, in order, however many I send at once. Once a pin is acknowledged, every later proposal honors it.
5. No proposal gives anyone a trip over their limit. Once a change of limit is acknowledged, every later proposal keeps it, until I change it again.
6. The hours, the accounts moved, the longest trips and the farthest districts that a proposal shows are the true ones.
7. One scenario never changes another's proposals, pins or limits.
8. A restored proposal has exactly the territories of the one that I asked for, and no restore lifts a pin or a limit.
9. After a restore, nothing else is proposed for that call until I send it another request.
10. A refused pin, limit or restore changes nothing.
11. A line that's refused as `bad_request` costs me no open call, pin, limit or remembered proposal.

## Other rules that a user would notice
These are the ones that neither SPEC.md nor README.md gives.

### Plans
- There's no cap on one person's hours.
- Trip limits are the only rule about compactness, so borders can be ragged.
- To reach work beyond districts with no hours, a territory takes a way through them, whoever's they are. It may be one district wide, and its districts and accounts count as moved.
- With no pins, restores or changes of limit, the same scenario and seed give the same proposals, as far as the time allows.
- A pin looks through at most 100 bytes of the lines behind it for each district on the map, so a long batch can take several proposals.

### Travel and limits
- With no limit, `travel` changes the trips that are shown, and not the plans.
- An empty `travel` is the wrong length unless `neighbors` is empty too.
- A limit can't be removed during a call, but no trip can reach 1,000,000,000.
- With no pins and an allowance that covers every account, limits are refused only if no plan keeps them.

### Mending
- The moves that mend today's territories count against the allowance. The server gives districts that are cut off or too far to others, or if that moves too many accounts, joins them to home by a corridor.
- If it finds no way to, its refusal names the district that's furthest over its limit today, if any is, and the first listed in a tie. A district that's cut off has no trip, so it isn't named.
- The server makes only a quick attempt at mending today's territories, and at a pin or a limit that no remembered proposal keeps. So `no_plan` doesn't mean that no plan exists, which is acceptable.

### Restores
- A refused restore names the first listed district whose pin it breaks, or else the first listed representative whose limit it does.
- A restored plan gets no preference later. A lone pin or a limit that forces a new proposal takes the best plan to be had, which may be the one that the manager went back from, and a woken search may find that one again.

### Connections, time and memory
- A connection sees only its own calls, and they take turns to search. While lines of any kind are waiting behind a pin, they search for only one round a second.
- A call's time runs from when it's accepted, and no pin, limit or restore extends it.
- A connection with no open call is closed after 60 seconds of silence. So is any that stalls for that long in the middle of a line, or that blocks the server's replies for that long.
- Parsing a request, starting a call, a pin, a limit, a restore and a round of a search may each use 20 seconds of processor time. Past that, the request is refused or the call ends, as `failed`.
- If accepted calls outgrow memory, one that's searching ends as `failed` once there's less than 1 KB to spare for each of its districts. So large calls end first, whoever's they are.
- While a call is open, a line of over 1 MiB that there's no memory to receive is skipped, and refused as `busy` when it ends.
