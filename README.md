# Sales Territory Balancer

A TCP server that redraws connected sales territories to even out workload. It streams proposals as it finds them, each with the accounts that it moves, and accepts pins while it searches.

    stet build
    tmp/main --listen 127.0.0.1:9000

There's no sign-in or encryption, so keep it on a trusted network. Nothing is saved. To try it from bash:

    exec 3<>/dev/tcp/127.0.0.1/9000
    cat examples/north.jsonl >&3
    sed '/"done"/q' <&3

That proposes giving district c to Bo, and then takes it back when c is pinned to Ann.

## Protocol

Each message is a JSON object on one line. Its `type` says what it is, and its `call` is a name that you choose for the scenario. Several calls can be open on one connection, and their replies interleave. Closing the connection, or just its sending side, ends them.

| You send | Fields |
|-|-|
| `solve` | `districts`: each has an `id`, its `neighbors`, visit `hours`, today's `owner` and optionally its number of `accounts` (1). Listing a border on one side is enough. |
| | `representatives`: each has an `id` and a `home` district. |
| | `max_accounts_moved`: the allowance, counted from today's owners. |
| | Optionally `seconds` for the call to stay open (30), `tolerance_percent` (1) and a `seed` for the search (0). |
| `pin` | `district`, and optionally `representative` (today's owner). A pin lasts for the rest of the call. |
| `stop` | None. It ends the call early. |

| You receive | Meaning |
|-|-|
| `started` | The scenario is accepted. Proposal 1 follows, which is today's territories, mended if they break the rules. |
| `proposal` | A whole plan, which replaces the one before. |
| `pinned` | The pin holds from here on. It has the `district`, the `representative` and the number of the `proposal` that now stands. If that's a new one, it comes next. |
| `settled` | The search has stopped finding anything better. You can still pin, or stop. |
| `done` | The call is over. It has a `reason` (`time_up`, `stopped`, or `failed` if its search hit a bug or a limit) and the number of `proposals`. |
| `error` | A request was refused, and nothing changed. It has a `code` and a `message`. If it has no `call`, the connection then closes. |

A proposal looks like this, on one line:

    {"type":"proposal","call":"north","number":2,"imbalance_hours":0.50,"accounts_moved":3,
     "moves":[{"district":"c","from":"ann","to":"bo","accounts":3}],
     "territories":[{"representative":"ann","hours":20.50,"districts":["a","b"]},
                    {"representative":"bo","hours":19.50,"districts":["c","d"]}]}

`imbalance_hours` is the standard deviation of the territories' hours. The search lowers it until it's within `tolerance_percent` of the mean workload, and from there looks for plans that move fewer accounts. Each proposal is better than the last in that sense, unless a pin forced it.

| Error code | Cause |
|-|-|
| `bad_request` | The line isn't JSON, or a field is missing, unknown or out of range. |
| `bad_scenario` | An id is repeated or unknown, a district borders itself or can't be reached from any home, or the scenario is empty or too large. |
| `bad_pin` | An id is unknown, or the district is someone else's home or pinned to someone else. |
| `no_plan` | No plan was found that obeys the rules, for this scenario or with this pin. |
| `call_in_use`, `unknown_call` | That call is already open, or isn't. |
| `busy` | The connection has too many calls open, or the server is full. |
| `failed` | The server hit a bug or a limit on this request. Open calls carry on. |
| `too_long`, `idle`, `shutting_down` | These end the connection. |

A connection may have 16 calls open, for up to 3,600 seconds each, and a line may have 16 MiB. A scenario may have 50,000 districts, 1,000 representatives and 1,000,000 listed neighbors. A district may have up to 1,000,000 accounts and as many hours, to two decimal places. An id has 1 to 64 bytes, with no tab, newline or other character below a space. Keep reading as you send: while its replies are blocked, the server takes in at most 64 MiB of requests, and less if it's short of memory.

## What's proved, and what isn't

**Checked on every plan.** The search and the repairs only suggest owners, and aren't proved. Each suggestion goes through a check before it's proposed. It's proved that the check passes exactly the plans that obey these rules, and that a call's current plan always does:
- Each district has exactly one representative.
- Each territory is connected and includes its representative's home.
- No more accounts move than allowed.
- Each pinned district is with the representative that it's pinned to.

What the search finds is also checked to be better than the latest proposal, and that comparison is proved to be the one described above. If it fails either check, that call ends as `failed`.

**Also proved:**
- *Your scenario.* A call works on the borders, owners, homes, hours, accounts, allowance and tolerance in its `solve` line, and they never change.
- *Its proposals.* Each shows exactly its call's current plan, with the true `territories`, `hours`, `moves`, `accounts_moved` and `imbalance_hours`, which is rounded to the nearest hundredth.
- *Your pins.* `pinned` names the district and the representative that you asked for. From then until that call's `done`, every proposal that's sent for it lists the district once, under that representative. A pin makes a new proposal only if the latest one doesn't honor it.
- *Your other calls.* A request changes only the call that it names, a round of the search changes only one call, and a refused request changes nothing.
- *Your time.* When the server looks for calls whose time is up, it ends exactly those whose deadline has passed.
- *Valid territories are accepted.* If a scenario is within the limits, has no repeated or unknown id and no district that borders itself, and today's territories obey the rules, they come back as proposal 1. As long as every pin is then to today's owner, none is refused. The exceptions are a call name that's in use, a connection with 16 calls open, a server that's short of memory, and `failed`.
- *Earlier proposals can be pinned.* A call remembers its first proposal and the 31 before the latest. It accepts a pin that one of those, or the latest, honors along with the other pins.

**Where the proofs stop.** They don't say that work finishes or never panics, so they don't rule out `failed`, or a connection being closed. They rely on Stet's libraries for JSON, tasks and sockets. The rule about pins is proved of what's written to the connection. The others are proved of the replies that a connection's calls make, and passing those on is only tested. That earlier proposals can be pinned is proved of a call, once the pin's ids have been found.

**Only tested:**
- That every reply is sent, and in order, along with `stop`, setting deadlines and waking for them, the other time limits, the calls' turns and the wording of errors.
- That a panic or a limit ends only its own call or request. The tests plant a panic in a search and one in a pin, since no request is known to cause one, and run the built server short of memory. Receiving a line and writing a reply aren't contained, so running out of memory there still ends the connection.
- That a bad scenario is refused, mending today's territories, and finding a plan for any other pin.
- How good the plans are. The search matches an exhaustive one on 500 small maps, but needn't find the best plan in general.

src/manager.tests rechecks the rules and the order of proposals from the request's ids, with code of its own, on generated maps and pins. test/largest.py rechecks the rules on what the built server sends, at the largest sizes.

## Code

A request goes from src/talk.stet (the connection) through session.stet (its calls) to call.stet (one scenario and its pins), and replies leave through writer.stet. plan.stet has the rules and the check. search.stet and repair.stet suggest plans, by making the trades in board.stet. valid_input.stet and session_terms.stet are only for proofs.
