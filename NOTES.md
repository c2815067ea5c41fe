# Notes

## Open questions
None.

## Rules that must always hold
1. In every proposal, each district has exactly one representative.
2. In every proposal, each territory is connected and includes its representative's home.
3. No proposal moves more accounts than I allowed, counted from today's owners.
4. Once my pin is acknowledged, every later proposal honors it. A refused pin changes nothing.
5. The hours and the accounts moved that a proposal shows are the true ones.
6. One scenario never changes another's proposals, pins or limits.
7. No proposal gives anyone a trip over their limit. Once a change of limit is acknowledged, every later proposal keeps it, until I change it again. A refused limit changes nothing.
8. The longest trip and farthest district that a proposal shows are the true ones. A district's trip is the least total travel from its representative's home, inside that territory.
9. A limit never costs me a pin, a connected territory, or more accounts than I allowed.
10. A restored proposal has exactly the territories of the one that I asked for.
11. After a restore, nothing else is proposed for that call until I send it another request.
12. A refused restore changes nothing, and no restore lifts a pin or a limit.
13. A line that's refused as `bad_request` costs me no open call, pin, limit or remembered proposal.
14. However many pins I send at once, each gets one reply, in order, and every proposal after a `pinned` honors that pin.
15. Crossing empty land never breaks a territory apart, or breaks a pin, a limit or the allowance.

## Other rules that a user would notice
- A pin is to today's owner, unless it names someone else.
- A district counts as one account, unless it gives its number.
- "Even" means the standard deviation of the territories' hours. There's no cap on one person's hours.
- Balance comes first until it's within 1% of the mean workload, which a scenario may change, and then fewer moves do. Trips play no part in how plans rank.
- Trip limits are the only rule about compactness, so borders can be ragged.
- To reach work beyond districts with no hours, a territory takes a way through them, whoever's they are. It may be one district wide, and its districts and accounts count as moved.
- A border takes the least travel that's given for it, both ways. If no border has a time, each counts as 1, and if any has, each needs one. An empty `travel` is the wrong length unless `neighbors` is empty too.
- A representative's own `max_trip` replaces the scenario's, and a `limit` replaces either, higher or lower. A limit can't be removed during a call, but no trip can reach 1,000,000,000.
- If today's territories break a rule or a limit, the server mends them, and counts those moves against the allowance. It gives districts that are cut off or too far to others, or if that moves too many accounts, joins them to home by a corridor. If it finds no way to, it refuses the scenario.
- That refusal names the district that's furthest over its limit today, if any is, and the first listed in a tie. A district that's cut off has no trip, so it isn't named.
- A call remembers its first proposal and the 31 before the latest. A pin or a limit is accepted if one of those, or the latest, keeps all the pins and limits that would then hold.
- For any other pin or limit, and for mending today's territories, the server makes a quick attempt. So `no_plan` doesn't mean that no plan exists, which is acceptable.
- If today's territories obey the rules and keep the limits that would then hold, and every pin is to today's owner, no pin or limit is refused. That's so even if they broke an earlier limit.
- A remembered proposal can be restored if it keeps the pins and limits that hold now, even if it broke a limit in between. Otherwise the refusal names the first listed district whose pin it breaks, or else the first listed representative whose limit it does.
- Any accepted limit wakes a settled search, and so does a pin that forces a new proposal. Nothing else does, even after a restore. No pin, limit or restore extends the call's time.
- A restored plan gets no preference later. A lone pin or a limit that forces a new proposal takes the best plan to be had, which may be the one that the manager went back from, and a woken search may find that one again.
- With no pins and an allowance that covers every account, limits are refused only if no plan keeps them.
- With no limit, `travel` changes the trips that are shown, and not the plans.
- If the server hits a bug in one call, that call ends as `failed`, or that request is refused, and the connection's other calls carry on.
- Anyone who can reach the port may call. Nothing is saved, and a connection sees only its own calls.
- Parsing a request, starting a call, a pin, a limit, a restore and a round of a search may each use 20 seconds of processor time. Past that, the request is refused or the call ends, as `failed`.
- If accepted calls outgrow memory, one that's searching ends as `failed` once there's less than 1 KB to spare for each of its districts. So large calls end first, whoever's they are.
- While a call is open, a line of over 1 MiB that there's no memory to receive is skipped, and refused as `busy` when it ends.
- A call's time runs from when it's accepted, and the calls on a connection take turns to search. While requests are waiting behind a pin, they search for only one round a second.
- Among plans that are equally even and move as many accounts, the one that moves fewer districts wins.
- With no pins, restores or changes of limit, the same scenario and seed give the same proposals, as far as the time allows.
- A connection with no open call is closed after 60 seconds of silence. So is any that stalls for that long in the middle of a line, or that blocks the server's replies for that long.
