# Reviews

## 2027-01-08, at 3827b73

No proposal that I checked broke a rule on owners, connectedness, the allowance, pins, limits or restores, and nothing panicked.

### Bugs

**1. The search gives up, with workloads far from even, when a border runs through land with no visits.**
- *Input:* a grid 30 wide and 10 high, numbered d0 to d299 by rows. Each district lists the ones to its left and above it. The first 3 columns and the last 7 are towns, with 10 hours and 1 account in each district. Those between have 0 hours and 0 accounts. Ann lives in d150 and owns the first 13 columns, and Bo lives in d179 and owns the rest. The allowance is 1,000, `seconds` is 3,600, and there are no limits.
- *Right answer:* a more even plan. Ann has 300 hours and Bo 700, and moving 20 accounts gives each 500. README.md says that the search needn't find the best plan, but here it offers nothing, on a small map with allowance and time to spare.
- *What it did:* it sent proposal 1, at imbalance 200.00, and then `settled` within 0.1 s. A manager would take that to mean that nothing can be done. Nine of seeds 0 to 9 do so, and all ten if the empty districts have one account each. Pinning d173 to Ann then leads to 0.00, with 20 accounts moved. With 0.1 hours in each empty district, all ten seeds get within 1%.
- *A smaller case:* 12 districts in a line, with 10 hours, then eight with 0, then three with 10, and `accounts` left out. Ann lives in the first and owns only that, and Bo lives in the last. With an allowance of 1,000, it settles on proposal 1, at 10.00. Giving Ann nine more districts makes 0.00.

**2. A refusal gives the wrong range for `travel`.** This one is minor.
- *Input:* a district with `"travel":[-1]` or `"travel":[86400]`.
- *Right answer:* `bad_request`, with README.md's range of 1 to 10,000.
- *What it did:* it said "must be 0 to 65535". Sending 0 or 65535 then gets "must be 1 to 10000".

### For the owner to decide

README.md or NOTES.md allows each of these, but they could hurt a manager. I saw each happen.
- **One stray line ends every call on its connection.** A blank line, a trailing comma, `NaN` for hours or a call name of 65 bytes closes it. The other calls' pins, limits and remembered proposals are lost, as they are at a restart, or after a 60 s stall in the middle of a line. Should a connection with open calls survive a bad line?
- **A mistaken pin can't be undone.** Once a district is pinned to the wrong person, pinning it back is `bad_pin`, and restoring proposal 1 is `bad_restore`. The only way out is a new call. This is NOTES.md's open question.
- **A limit that binds nobody undoes a restore.** After restoring proposal 1, a limit of 1,000,000,000 woke the search, which proposed the rejected plan again.
- **"Within 1%" can leave one person 10% over.** Among 100 people, one with 1,099 hours and the rest with 999, the imbalance is 9.95, which is under 1% of the mean.

### What I tried
- 12,000 random scenarios of 3 to 60 districts, from 24 clients at once, with about 99,000 pins, limits and restores. A checker of my own rechecked every proposal. On maps of up to 8 districts, I compared with an exhaustive search: 5 of 6,930 calls settled short of the best balance, and one pin and one limit got `no_plan` though a plan existed, which NOTES.md accepts.
- Maps of up to 900 districts with towns, at four allowances, with and without limits. Pinning a known plan's moves one at a time, in a new call, was never refused.
- About 60 odd lines: numbers at and past their limits, repeated fields, deep nesting, bad UTF-8, and lines on either side of 16 MiB.
- A stranger naming another connection's call, a repeated call name, the edge of the remembered proposals, the same seed beside a busy call, and a restart.
- Silence, split and trickled lines, and a slow reader, on the real clock.
- 15 calls of 50,000 districts and nearly 1,000,000 neighbors on one connection, which peaked at about 950 MB. With 512 MB, large requests and one call got `failed`, and the connection and a small call survived.

## 2027-01-08, at bd107a2

A second review of the same code, so the findings above still stand. No proposal that I checked broke a rule, and nothing panicked.

In each grid below, districts are numbered from d0 by rows, list the ones to their left and above, and have 1 account. A grid "in blocks" gives them to r0, r1 and so on by rows. Each person lives half the width and half the height into their block, rounded down, and their districts have 10, 15 or 20 hours, as their number modulo 3 is 0, 1 or 2.

### Bugs

**1. Pinning whole territories on a large map takes minutes, and the call can run out before the pins are answered.**
- *Input:* a grid 250 wide and 200 high, in blocks 25 wide and 20 high, with an allowance of 10,000. The manager wants r0 to r49 left as they are. So the `solve` is followed at once by a `pin` to today's owner for each of d0 to d24999, in order. The client reads as it sends, and the server has no other caller.
- *Right answer:* all the pins acknowledged within seconds. Pins are the only way to hold a territory still, and SPEC.md says that they can be sent during a search. The server can do it: with a restore of proposal 1 before the same pins, and a limit of 1,000,000,000 after them, it acknowledged them all in 0.6 s, and had as even a plan at 0.7 s.
- *What it did:* with the default 30 seconds, it acknowledged 4,855 pins before the call ended, and refused the other 20,145 as `unknown_call`. With `seconds` at 3,600, the pins took 191 s, and 184 s on a second run, with the server busy throughout. It sent about 4,600 proposals, or 2.9 GB, on the way.
- *Smaller cases:* the first 10 territories, or 5,000 pins, took 33 s against 0.24 s, and also outlasted the default call. The first 2 took 0.8 s, and 1,000 pins on a map of 3,000 districts took 2 s.

### For the owner to decide

README.md or NOTES.md allows each of these, but they could hurt a manager. I saw each happen.
- **Where the tolerance can't be met, many customers move for almost nothing.** Take a grid 60 wide and 50 high, in blocks 15 wide and 10 high, with an allowance of 600. Add one person who lives on an island of 1,000 hours. A proposal moved 254 accounts at imbalance 258.29, and the search then settled on 351 accounts at 258.22. That's 97 more accounts for about 4 minutes. Should a gain have to be worth its moves?
- **One manager's calls can end another's.** With 512 MB, a call of 50,000 districts was searching. Other connections then opened 128 calls of 10,000 districts, and left them resting. The first call ended as `failed`, before any newcomer was told `busy`. Should newcomers be refused first?
- **A scenario that one move would mend can be refused.** Take a grid 3 wide and 2 high, with 10 hours in each district. Its owners are r0, r2, r0, r1, r0 and r2, and r0, r1 and r2 live in d0, d3 and d5. An allowance of 1 gets `no_plan`, though giving d1 to r0 mends it. This is rare: 71 of 40,000 generated scenarios were refused at an allowance known to be enough.
- **A refusal blames the allowance when no allowance would do.** One person who lives at the end of a line of 3 districts, with a `max_trip` of 1, is told that no way was found "within the allowance". It does name the trip and the limit too.
- **One district with very many accounts makes the search move more elsewhere.** On a random map of 200 districts, 178 accounts moved. With 20,000 accounts in one home, which can never move, it was 206, and with 1,000,000 it was 270. A map in blocks wasn't affected at 20,000.

### What I tried
- Batches of 300 to 25,000 pins, on maps of 3,000 to 50,000 districts, both during a search and at rest.
- 60,000 scenarios built from a known plan, with stray owners, a new hire or pins, and 24 more of up to 50,000 districts. Of the 20,000 with pins, 3 had one refused that the known plan honors.
- 1,400 maps with a known even plan: lines, trees, sparse roads, homes side by side, new hires, pins and tight limits. All but 2 settled within 5% of the mean workload.
- 600 maps, most with lopsided hours or accounts. In 6, moving one more district would have improved the settled plan a little.
- Two rules of NOTES.md, which both held: that with a full allowance limits are refused only if no plan keeps them (1,500 maps, against an exhaustive search), and that `travel` alone changes no plan (60 maps).
- Ids with quotes, backslashes, emoji and look-alike letters, and 1,000,000 hours and accounts in each of 50,000 districts.
- A small call beside 120 searching connections, which was answered within 0.03 s. A line of 15 MiB during a search, a reader at 10 Mbit/s, strangers with unfinished lines, hanging up during a search, and a shutdown while busy.
