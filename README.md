# Sales Territory Balancer

A TCP server that redraws connected sales territories to even out workload. It streams proposals as it finds them, each with the accounts that it moves, and accepts pins and limits on trips while it searches. A manager can also go back to an earlier proposal.

    stet build
    tmp/main --listen 127.0.0.1:9000

There's no sign-in or encryption, so keep it on a trusted network. Nothing is saved. To try it from bash:

    exec 3<>/dev/tcp/127.0.0.1/9000
    cat examples/north.jsonl >&3
    sed '/"done"/q' <&3

That proposes giving district c to Bo, and then takes it back when c is pinned to Ann.

## Protocol

Each message is a JSON object on one line. Its `type` says what it is, and its `call` is a name that you choose for the scenario. Several calls can be open on one connection, and their replies interleave. Closing the connection, or just its sending side, ends them.

| You send | Fields |
|-|-|
| `solve` | `districts`: each has an `id`, its `neighbors`, visit `hours`, today's `owner` and optionally its number of `accounts` (1). Listing a border on one side is enough. It may also give its `travel` to each of its `neighbors`, in the same order. |
| | `representatives`: each has an `id`, a `home` district and optionally their own `max_trip`. |
| | `max_accounts_moved`: the allowance, counted from today's owners. |
| | Optionally a `max_trip` for those without their own (no limit), `seconds` for the call to stay open (30), `tolerance_percent` (1) and a `seed` for the search (0). |
| `pin` | `district`, and optionally `representative` (today's owner). A pin lasts for the rest of the call. To hold whole territories still, send their pins all at once. |
| `limit` | `representative` and `max_trip`. It replaces that person's limit, higher or lower, and wakes a settled search. |
| `restore` | The number of a `proposal` to go back to: the call's first, its latest, or one of the 31 before that. The search then rests until a limit, or a pin that forces a new proposal, wakes it. |
| `stop` | None. It ends the call early. |

| You receive | Meaning |
|-|-|
| `started` | The scenario is accepted. Proposal 1 follows, which is today's territories, mended if they break the rules or a limit. |
| `proposal` | A whole plan, which replaces the one before. |
| `pinned` | The pin holds from here on. It has the `district`, the `representative` and the number of the `proposal` that now stands. If that's a new one, it comes next. |
| `limited` | The limit holds until you change it. It has the `representative`, the `max_trip` and the number of the `proposal` that now stands. That's a new one only if the latest breaks the limit, and then it comes next. |
| `restored` | The call has gone back. It has the number that you asked for, as `from`, and that of the `proposal` that now stands. That's a new one unless the latest has those territories already, and a new one comes next. `settled` always follows. |
| `settled` | The search has stopped finding anything better, or is resting after a restore. You can still pin, change a limit, restore, or stop. |
| `done` | The call is over. It has a `reason` (`time_up`, `stopped`, or `failed` if its search hit a bug or a limit) and the number of `proposals`. |
| `error` | A request was refused, and nothing changed. It has a `code` and a `message`. It has no `call` if the line's call can't be read, and then the connection closes unless a call is open on it. |

A proposal looks like this, on one line:

    {"type":"proposal","call":"north","number":2,"imbalance_hours":0.50,"accounts_moved":3,
     "moves":[{"district":"c","from":"ann","to":"bo","accounts":3}],
     "territories":[{"representative":"ann","hours":20.50,"longest_trip":1,"farthest":"b","districts":["a","b"]},
                    {"representative":"bo","hours":19.50,"longest_trip":1,"farthest":"c","districts":["c","d"]}]}

`imbalance_hours` is the standard deviation of the territories' hours. The search lowers it until it's within `tolerance_percent` of the mean workload, and from there looks for plans that move fewer accounts. Ties go to the plan that moves fewer districts, and then to the lower imbalance. Each proposal is better than the last in that sense, unless a pin, a limit or a restore forced it.

Pins that are sent together each get their own reply, in order. If one forces a proposal, the server looks at those that are waiting behind it, and tries for a plan that suits them too. That needn't be the best to be had, and the search then goes on from it.

A district's trip is the least total travel from its representative's home, staying inside that territory. `longest_trip` is a territory's longest, and `farthest` is that trip's district, or the first listed in a tie. A trip may equal its limit. A border takes the same time both ways, which is the least given for it. If no border has a time, each counts as 1. If any has, each needs one from at least one side.

| Error code | Cause |
|-|-|
| `bad_request` | The line isn't JSON, or a field is missing, unknown or out of range. |
| `bad_scenario` | An id is repeated or unknown, a district borders itself or can't be reached from any home, a `travel` list is the wrong length, a border lacks a time, or the scenario is empty or too large. |
| `bad_pin` | An id is unknown, or the district is someone else's home or pinned to someone else. |
| `bad_limit` | The representative is unknown. |
| `bad_restore` | The proposal isn't yet made, is no longer remembered, or breaks a pin or a limit that now holds. The message says which. |
| `no_plan` | No plan was found that obeys the rules, for this scenario or with this pin or limit. If a scenario has districts that are too far today, the message names one, with its trip and its limit. |
| `call_in_use`, `unknown_call` | That call is already open, or isn't. |
| `busy` | The connection has too many calls open, or the server is full. If there was no room to receive the line, the error has no `call`. |
| `failed` | The server hit a bug or a limit on this request. Open calls carry on. |
| `too_long`, `idle`, `shutting_down` | These end the connection. No other error does while a call is open on it. |

A connection may have 16 calls open, for up to 3,600 seconds each, and a line may have 16 MiB. A scenario may have 50,000 districts, 1,000 representatives and 1,000,000 listed neighbors. A district may have up to 1,000,000 accounts and as many hours, to two decimal places. Travel is a whole number from 1 to 10,000, and `max_trip` is one from 0 to 1,000,000,000. A restore's `proposal` is one from 1 to 1,000,000,000. An id has 1 to 64 bytes, with no tab, newline or other character below a space. Keep reading as you send: while its replies are blocked, the server takes in at most 64 MiB of requests, and less if it's short of memory.

A new call of any size is refused as `busy` unless it leaves 150 MB to spare, which is room for a call of the largest size to go on. Calls may use 70% of the server's memory, which is the machine's unless `STET_MEMORY` sets it, so give the server at least 256 MB. Calls that were accepted can still outgrow it, and so can several of the largest requests that arrive together. Then a call or a request gets `failed`.

## What's proved, and what isn't

**Checked on every plan.** The code that searches for plans and mends territories only makes suggestions, and isn't proved. Each suggestion goes through a check before it's proposed. It's proved that the check passes exactly the plans that obey these rules, and that a call's current plan always does:
- Each district has exactly one representative.
- Each territory is connected and includes its representative's home.
- No more accounts move than allowed.
- Each pinned district is with the representative that it's pinned to.
- Nobody has a trip over their limit.

What the search finds is also checked to be better than the latest proposal, and that comparison is proved to be the one described above. If a plan from the search fails either check, its call ends as `failed`.

**Also proved:**
- *Your scenario.* A call works on the borders, travel, owners, homes, hours, accounts, allowance and tolerance in its `solve` line, and they never change. It starts with that line's limits.
- *Its proposals.* Each shows exactly its call's current plan, with the true `territories`, `hours`, `longest_trip`, `farthest`, `moves`, `accounts_moved` and `imbalance_hours`, which is rounded to the nearest hundredth.
- *Your pins.* `pinned` names the district and the representative that you asked for. From then until that call's `done`, every proposal that's sent for it lists the district once, under that representative. A pin makes a new proposal only if the latest one doesn't honor it.
- *Your limits.* `limited` names the representative and the limit that you asked for. From then until their next `limited` or that call's `done`, no proposal that's sent for it shows them a longer trip. A limit makes a new proposal only if the latest one breaks it, and changes no pin and nobody else's limit.
- *Your restores.* A restore is accepted just when the call remembers that proposal and it keeps the pins and limits that now hold, unless the request is refused as `failed`. `restored` names the number that you asked for, and the proposal that then stands gives every district to the same person as that one did. It's a new proposal just when the latest differs, and `settled` follows. Nothing else is then proposed for that call until another request names it, and its deadline is unchanged.
- *Your other calls.* A request changes only the call that it names, a round of the search changes only one call, and a refused request changes nothing. The rule that closes a connection after a line with no `call` never applies while a call is open. But calls share time and memory, so one can slow another, or make it end as `failed`.
- *Your time.* When the server looks for calls whose time is up, it ends exactly those whose deadline has passed.
- *Valid territories are accepted.* If today's territories obey the rules and keep the limits, they come back as proposal 1. The scenario has to be within the sizes above, with no repeated or unknown id, no district that borders itself and no travel that's missing or left over. It can still be refused for a call name that's in use, a connection with 16 calls open or a server that's short of memory, or as `failed`.
- *You can keep today's territories.* As long as every pin is to today's owner, a pin or a limit is accepted if today's territories obey the rules and keep the limits that would then hold.
- *You can keep what you've been shown.* A call remembers its first proposal, its latest and the 31 before that. It accepts a pin or a limit if one of those keeps all the pins and limits that would then hold.

**Where the proofs stop:**
- They don't say that work finishes or never panics, so any request or call may get `failed`, and a connection may be closed.
- They rely on Stet's libraries for JSON, tasks and sockets.
- They begin once a whole line has arrived, and take each field's range and default from the code. Receiving lines, and that those ranges and defaults are the ones above, are only tested.
- That proposals keep acknowledged pins and limits is proved of what's written to the connection. The other rules are proved of the replies as they're made, and sending those is only tested.
- Two rules are proved only inside a call: that you can keep what you've been shown, and that a limit leaves other people's alone. For those, handing your request to its call is only tested.

**Only tested:**
- That every reply is sent, and in order, along with `stop`, setting deadlines and waking for them, the other time limits, the calls' turns, which pins wake a settled search, and the wording of errors.
- That no error but `too_long`, `idle` and `shutting_down` ends a connection with a call open, that newcomers are refused while a large call has room, and that thousands of pins take only seconds.
- That a panic or a limit ends only its own call or request. The tests plant a panic in a search and one in a pin, since no request is known to cause one, and run the built server short of memory. Receiving a line and writing a reply aren't contained, so running out of memory there still ends the connection.
- That a bad scenario is refused, mending today's territories, and finding a plan for any other pin or limit.
- How good the plans are. The search matches an exhaustive one on 500 small maps, with and without limits, and evens out 3,000 districts without going past today's longest trip. It moves work across districts with no hours, though it can miss the way if pins, limits and the allowance leave very few. It needn't find the best plan in general, and `settled` doesn't mean that no better one exists.

src/manager.tests rechecks the rules and the order of proposals from the request's ids, with code of its own, on generated maps, pins, limits and restores. test/largest.py rechecks the rules on what the built server sends, at the largest sizes. The other scripts in test/ run it short of memory and with batches of pins, and slow/ has one that takes too long for the gate.

## Code

A request goes from src/lines.stet (receiving) and talk.stet (the connection) through session.stet (its calls) to call.stet (one scenario, with its pins and limits), and replies leave through writer.stet. plan.stet has the rules and the check, travel.stet reads the borders' times, and trips.stet defines and measures trips. search.stet and repair.stet suggest plans, by making the trades in board.stet, and crossing.stet strings trades together to get across districts with no hours. Under a limit, reach.stet keeps each trade within it, and handover.stet mends what's too far. valid_input.stet and session_terms.stet are only for proofs.
