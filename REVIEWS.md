# Reviews

## 2027-01-08, at 3827b73

No proposal that I checked broke a rule on owners, connectedness, the allowance, pins, limits or restores, and nothing panicked.

### Bugs

**1. The search gives up, with workloads far from even, when a border runs through land with no visits.**
- *Input:* a grid 30 wide and 10 high, numbered d0 to d299 by rows. Each district lists the ones to its left and above it. The first 3 columns and the last 7 are towns, with 10 hours and 1 account in each district. Those between have 0 hours and 0 accounts. Ann lives in d150 and owns the first 13 columns, and Bo lives in d179 and owns the rest. The allowance is 1,000, `seconds` is 3,600, and there are no limits.
- *Right answer:* a more even plan. Ann has 300 hours and Bo 700, and moving 20 accounts gives each 500. README.md says that the search needn't find the best plan, but here it offers nothing, on a small map with allowance and time to spare.
- *What it did:* it sent proposal 1, at imbalance 200.00, and then `settled` within 0.1 s. A manager would take that to mean that nothing can be done. Nine of seeds 0 to 9 do so, and all ten if the empty districts have one account each. Pinning d173 to Ann then leads to 0.00, with 20 accounts moved. With 0.1 hours in each empty district, all ten seeds get within 1%.
- *A smaller case:* 12 districts in a line, with 10 hours, then eight with 0, then three with 10, and `accounts` left out. Ann lives in the first and owns only that, and Bo lives in the last. With an allowance of 1,000, it settles on proposal 1, at 10.00. Giving Ann nine more districts makes 0.00.

**2. A refusal gives the wrong range for `travel`.** This one is minor.
- *Input:* a district with `"travel":[-1]` or `"travel":[86400]`.
- *Right answer:* `bad_request`, with README.md's range of 1 to 10,000.
- *What it did:* it said "must be 0 to 65535". Sending 0 or 65535 then gets "must be 1 to 10000".

### For the owner to decide

README.md or NOTES.md allows each of these, but they could hurt a manager. I saw each happen.
- **One stray line ends every call on its connection.** A blank line, a trailing comma, `NaN` for hours or a call name of 65 bytes closes it. The other calls' pins, limits and remembered proposals are lost, as they are at a restart, or after a 60 s stall in the middle of a line. Should a connection with open calls survive a bad line?
- **A mistaken pin can't be undone.** Once a district is pinned to the wrong person, pinning it back is `bad_pin`, and restoring proposal 1 is `bad_restore`. The only way out is a new call. This is NOTES.md's open question.
- **A limit that binds nobody undoes a restore.** After restoring proposal 1, a limit of 1,000,000,000 woke the search, which proposed the rejected plan again.
- **"Within 1%" can leave one person 10% over.** Among 100 people, one with 1,099 hours and the rest with 999, the imbalance is 9.95, which is under 1% of the mean.

### What I tried
- 12,000 random scenarios of 3 to 60 districts, from 24 clients at once, with about 99,000 pins, limits and restores. A checker of my own rechecked every proposal. On maps of up to 8 districts, I compared with an exhaustive search: 5 of 6,930 calls settled short of the best balance, and one pin and one limit got `no_plan` though a plan existed, which NOTES.md accepts.
- Maps of up to 900 districts with towns, at four allowances, with and without limits. Pinning a known plan's moves one at a time, in a new call, was never refused.
- About 60 odd lines: numbers at and past their limits, repeated fields, deep nesting, bad UTF-8, and lines on either side of 16 MiB.
- A stranger naming another connection's call, a repeated call name, the edge of the remembered proposals, the same seed beside a busy call, and a restart.
- Silence, split and trickled lines, and a slow reader, on the real clock.
- 15 calls of 50,000 districts and nearly 1,000,000 neighbors on one connection, which peaked at about 950 MB. With 512 MB, large requests and one call got `failed`, and the connection and a small call survived.
