# Notes

## Open questions
- **Who is "its representative" in a pin?** It could be today's owner, or whoever has the district in a proposal. A pin means today's owner unless it names someone else.
- **How many accounts does a district have?** The spec counts accounts moved, but doesn't list them in what managers send. A district may give its number, and otherwise counts as one.
- **What if today's territories already break the rules?** The server mends them, and counts those moves against the allowance. It gives cut-off districts to their neighbors, or if that moves too many accounts, joins them to home by a corridor. If it finds no way to, it refuses the scenario.
- **Is a quick `no_plan` better than a slow answer?** The server now and then refuses a pin, or broken territories, for which a plan exists. Searching longer would miss fewer, but would hold up the connection's other calls.
- **Is "even" about the whole team, or its busiest person?** The server uses the standard deviation. Among 100 representatives, one can be nearly 10% over the mean in a plan that counts as within 1%. A limit for each person would move more accounts.
- **How much balance is worth moving an account?** The spec gives only a cap. Balance comes first until it's within 1% of the mean workload, which a scenario may change, and then fewer moves do.
- **Should territories be compact?** The spec only asks that they be connected, so borders can be ragged. Smoothing them would cost some balance, or move more accounts.
- **What should a manager see if the server hits a bug in one call?** That call ends as `failed`, or that request is refused, and the connection's other calls carry on. Closing the connection would be simpler for clients, but would lose their other pins.
- **Who may call?** The spec names no sign-in, so anyone who can reach the port may. Nothing is saved, and a connection sees only its own calls.

## Rules that must always hold
1. In every proposal, each district has exactly one representative.
2. In every proposal, each territory is connected and includes its representative's home.
3. No proposal moves more accounts than I allowed, counted from today's owners.
4. Once my pin is acknowledged, every later proposal honors it. A refused pin changes nothing.
5. The hours and the accounts moved that a proposal shows are the true ones.
6. One scenario never changes another's proposals or pins.

## Other rules that a user would notice
- A call remembers its first proposal and the 31 before the latest. A pin is accepted if one of those, or the latest, honors it along with the other pins.
- For any other pin, and for mending today's territories, the server makes a quick attempt. So `no_plan` doesn't mean that no plan exists.
- If today's territories obey the rules and every pin is to today's owner, no pin is refused.
- A pin that forces a new proposal wakes a settled search, but doesn't extend the call's time.
- Parsing a request, starting a call, a pin and a round of a search may each use 20 seconds of processor time. Past that, the request is refused or the call ends, as `failed`.
- A scenario is refused as `busy` unless the server has 2 KB to spare for each of its districts. A call that's searching ends as `failed` once there's less than 1 KB for each, so large calls end first, whoever's they are.
- A call's time runs from when it's accepted, and the calls on a connection take turns to search.
- Among plans that are equally even and move as many accounts, the one that moves fewer districts wins.
- With no pins, the same scenario and seed give the same proposals, as far as the time allows.
- A connection with no open call is closed after 60 seconds of silence. So is any that stalls for that long in the middle of a line, or that blocks the server's replies for that long.
