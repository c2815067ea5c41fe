# Sales Territory Balancer

This server helps a sales manager even out their representatives' workloads, while moving few customers to someone new. You send it a map of today's territories over TCP. It searches for better ones, and sends you a proposal each time that it finds one, with the number of customer accounts that would move. You can steer the search while it runs.

- A **district** is the smallest piece of the map. It has accounts, the hours that it takes to visit them, and neighbors. Its **owner** is the representative who has it today.
- A **territory** is all of one representative's districts. It has to be connected and to include their **home**, which is the district that they live in.
- A **plan** gives every district to one representative, and a **proposal** is a plan that the server sends you.
- The **allowance** is the most accounts that a plan may move away from today's owners.
- A **scenario** is your question: the districts, the representatives and the allowance.
- A **call** is the conversation about one scenario. You give it a name, and it stays open until you stop it or its time is up.
- A **pin** holds a district with one representative for the rest of the call.
- A **trip** is the least total travel from a representative's home to one of their districts, staying inside their territory. A **limit** is the longest trip that they may be given.

## Try it

Build the server and start it, from the top of the project. It runs until you press Ctrl-C.

    stet build
    tmp/main --listen 127.0.0.1:9000

Then open a second terminal in the same folder, and run this in bash:

    exec 3<>/dev/tcp/127.0.0.1/9000
    cat examples/north.jsonl >&3
    sed '/"done"/q' <&3

That sends the two lines of examples/north.jsonl. The first opens a call about four districts in a row, of which Ann has three and Bo has one. The second pins district c to today's owner, who is Ann.

    {"type":"solve","call":"north","max_accounts_moved":5,"seconds":3,"representatives":[{"id":"ann","home":"a"},{"id":"bo","home":"d"}],"districts":[{"id":"a","neighbors":["b"],"hours":10,"accounts":4,"owner":"ann"},{"id":"b","neighbors":["c"],"hours":10.5,"accounts":2,"owner":"ann"},{"id":"c","neighbors":["d"],"hours":8,"accounts":3,"owner":"ann"},{"id":"d","neighbors":[],"hours":11.5,"accounts":1,"owner":"bo"}]}
    {"type":"pin","call":"north","district":"c"}

These replies come back, the last of them after three seconds:

    {"type":"started","call":"north"}
    {"type":"proposal","call":"north","number":1,"imbalance_hours":8.50,"accounts_moved":0,"moves":[],"territories":[{"representative":"ann","hours":28.50,"longest_trip":2,"farthest":"c","districts":["a","b","c"]},{"representative":"bo","hours":11.50,"longest_trip":0,"farthest":"d","districts":["d"]}]}
    {"type":"proposal","call":"north","number":2,"imbalance_hours":0.50,"accounts_moved":3,"moves":[{"district":"c","from":"ann","to":"bo","accounts":3}],"territories":[{"representative":"ann","hours":20.50,"longest_trip":1,"farthest":"b","districts":["a","b"]},{"representative":"bo","hours":19.50,"longest_trip":1,"farthest":"c","districts":["c","d"]}]}
    {"type":"pinned","call":"north","district":"c","representative":"ann","proposal":3}
    {"type":"proposal","call":"north","number":3,"imbalance_hours":8.50,"accounts_moved":0,"moves":[],"territories":[{"representative":"ann","hours":28.50,"longest_trip":2,"farthest":"c","districts":["a","b","c"]},{"representative":"bo","hours":11.50,"longest_trip":0,"farthest":"d","districts":["d"]}]}
    {"type":"settled","call":"north"}
    {"type":"done","call":"north","reason":"time_up","proposals":3}

Proposal 1 is today's territories. Proposal 2 nearly evens out the hours by giving c to Bo, which moves three accounts. Then the pin is accepted, so proposal 3 gives c back, and the search finds nothing better.

There's no sign-in or encryption, so anyone who can reach the port may call. Keep the server on a trusted network. It saves nothing.

## Protocol

Each message is a JSON object on one line. Its `type` says what it is, and its `call` is the name of its call. Several calls can be open on one connection, and their replies interleave. Closing the connection, or just its sending side, ends them. An optional field's default is given here in parentheses.

| You send | Fields |
|-|-|
| `solve` | `districts`: each has an `id`, its `neighbors`, visit `hours`, today's `owner` and optionally its number of `accounts` (1). Listing a border on one side is enough. It may also give its `travel` to each of its `neighbors`, in the same order. |
| | `representatives`: each has an `id`, a `home` district and optionally their own `max_trip`. |
| | `max_accounts_moved`: the allowance. |
| | Optionally a `max_trip` for those without their own (no limit), `seconds` for the call to stay open (30), `tolerance_percent` (1) and a `seed` for the search (0). |
| `pin` | `district`, and optionally `representative` (today's owner). To hold whole territories still, send their pins all at once. |
| `limit` | `representative` and `max_trip`. It replaces that person's limit, higher or lower. |
| `restore` | The number of a `proposal` to go back to: the call's first, its latest, or one of the 31 before that. The search then rests. |
| `stop` | None. It ends the call early. |

| You receive | Meaning |
|-|-|
| `started` | The scenario is accepted. Proposal 1 follows, which is today's territories, mended if they break the rules or a limit. |
| `proposal` | A whole plan, which replaces the one before. |
| `pinned` | The pin holds from here on. It has the `district`, the `representative` and the number of the `proposal` that now stands. If that's a new one, it comes next. |
| `limited` | The limit holds until you change it. It has the `representative`, the `max_trip` and the number of the `proposal` that now stands. That's a new one only if the latest breaks the limit, and then it comes next. |
| `restored` | The call has gone back. It has the number that you asked for, as `from`, and that of the `proposal` that now stands. That's a new one unless the latest has those territories already, and a new one comes next. `settled` always follows. |
| `settled` | The search has stopped finding anything better, or is resting after a restore. You can still pin, change a limit, restore, or stop. Any accepted limit wakes the search, and so does a pin that forces a new proposal. Nothing else does. |
| `done` | The call is over. It has a `reason` (`time_up`, `stopped`, or `failed` if its search hit a bug or a limit) and the number of `proposals`. |
| `error` | A request was refused, and nothing changed. It has a `code` and a `message`. It has no `call` if the line's call can't be read, and then the connection closes unless a call is open on it. |

### How plans rank

`imbalance_hours` is the standard deviation of the territories' hours. The search lowers it until it's within `tolerance_percent` of the mean workload, and from there looks for plans that move fewer accounts. Ties go to the plan that moves fewer districts, and then to the lower imbalance. Each proposal is better than the last in that sense, unless a pin, a limit or a restore forced it.

### Many pins at once

Pins that are sent together each get their own reply, in order. The first is answered by itself, without a look at those behind it. If a later one forces a proposal, the server looks at the pins that are waiting behind that one, and tries for a plan that suits them too. It looks no further than the call's next request that isn't a pin. The plan needn't be the best to be had, and the search then goes on from it.

Thousands of pins take only seconds, as long as few of them are refused or need a corridor, which is a strip of districts that joins a pinned one to its representative's home. Those are much slower. On a map of 50,000 districts, 100 pins to people picked at random have taken 37 seconds.

### Trips

`longest_trip` is a territory's longest trip, and `farthest` is that trip's district, or the first listed in a tie. A trip may equal its limit. A border takes the same time both ways, which is the least given for it. If no border has a time, each counts as 1. If any has, each needs one from at least one side.

### Errors

| Error code | Cause |
|-|-|
| `bad_request` | The line isn't JSON, or a field is missing, unknown or out of range. |
| `bad_scenario` | An id is repeated or unknown, a district borders itself or can't be reached from any home, a `travel` list is the wrong length, a border lacks a time, or the scenario is empty or too large. |
| `bad_pin` | An id is unknown, or the district is someone else's home or pinned to someone else. |
| `bad_limit` | The representative is unknown. |
| `bad_restore` | The proposal isn't yet made, is no longer remembered, or breaks a pin or a limit that now holds. The message says which. |
| `no_plan` | No plan was found that obeys the rules, for this scenario or with this pin or limit. If a scenario has districts that are too far today, the message names one, with its trip and its limit. |
| `call_in_use`, `unknown_call` | That call is already open, or isn't. |
| `busy` | The connection has too many calls open, or the server is full. If there was no room to receive the line, the error has no `call`. |
| `failed` | The server hit a bug or a limit on this request. Open calls carry on. |
| `too_long`, `idle`, `shutting_down` | These end the connection. No other error does while a call is open on it. |

### Sizes and memory

A connection may have 16 calls open, for up to 3,600 seconds each, and a line may have 16 MiB. A scenario may have 50,000 districts, 1,000 representatives and 1,000,000 listed neighbors. A district may have up to 1,000,000 accounts and as many hours, to two decimal places. Travel is a whole number from 1 to 10,000, and `max_trip` is one from 0 to 1,000,000,000. A restore's `proposal` is one from 1 to 1,000,000,000. An id has 1 to 64 bytes, with no tab, newline or other character below a space. Keep reading as you send: while its replies are blocked, the server takes in at most 64 MiB of requests, and less if it's short of memory.

A new call of any size is refused as `busy` unless it leaves 150 MB to spare, which is room for a call of the largest size to go on. Calls may use 70% of the server's memory, which is the machine's unless `STET_MEMORY` sets it, so give the server at least 256 MB. Calls that were accepted can still outgrow it, and so can several of the largest requests that arrive together. Then a call or a request gets `failed`.

## What's proved, and what's only tested

In short, a proved check holds every proposal to the rules, and a proposal's numbers are proved to be true. How good the plans are, how soon they come, and how the server copes with the network and with memory are only tested.

### Checked on every plan

The code that searches for plans and mends territories isn't proved, so it only makes suggestions. Each one goes through a check before it's proposed. It's proved that the check passes exactly the plans that obey these rules, and that a call's current plan always obeys them:
- Each district has exactly one representative.
- Each territory is connected and includes its representative's home.
- No more accounts move than the allowance.
- Each pinned district is with the representative that it's pinned to.
- Nobody has a trip over their limit.

What the search finds is also checked to be better than the latest proposal, and that comparison is proved to rank plans as described above. If a plan from the search fails either check, its call ends as `failed`.

### Proved

**Scenarios**
- A call works on the borders, travel, owners, homes, hours, accounts, allowance and tolerance in its `solve` line, and they never change. It starts with that line's limits.
- If today's territories obey the rules and keep the limits, they come back as proposal 1.
  - The scenario has to be within the sizes above, with no repeated or unknown id, no district that borders itself and no travel that's missing or left over.
  - It can still be refused if its call's name is in use, its connection has 16 calls open or the server is short of memory.

**Proposals**
- Each shows exactly its call's current plan, with the true `territories`, `hours`, `longest_trip`, `farthest`, `moves` and `accounts_moved`.
- Its `imbalance_hours` is the true one, rounded to the nearest hundredth.

**Pins**
- `pinned` names the district and the representative that you asked for.
- From then until the call's `done`, each of its proposals lists that district once, under that representative.
- A pin makes a new proposal only if the latest one doesn't honor it.

**Limits**
- `limited` names the representative and the limit that you asked for.
- From then until that person's next `limited` or the call's `done`, none of its proposals shows them a longer trip.
- A limit makes a new proposal only if the latest one breaks it.
- A limit changes no pin, and nobody else's limit.

**Keeping a plan that you like**
- A call remembers its first proposal, its latest and the 31 before that. It accepts a pin or a limit if one of those keeps all the pins and limits that would then hold.
- It also accepts one if every pin is to today's owner, and today's territories obey the rules and keep the limits that would then hold.

**Restores**
- A restore is accepted just when the call remembers that proposal, and it keeps the pins and limits that now hold.
- `restored` names the number that you asked for, and the proposal that then stands gives every district to the same person as that one did.
- That's a new proposal just when the latest differs, and `settled` follows.
- Nothing else is proposed for the call until another request names it, and its deadline is unchanged.

**Calls side by side**
- A request changes only the call that it names, and a round of the search changes only one call. But calls share time and memory, so one can slow another, or make it end as `failed`.
- A refused request changes nothing.
- The rule that closes a connection after a line with no `call` never applies while a call is open.
- When the server looks for calls whose time is up, it ends exactly those whose deadline has passed.

### Where the proofs stop

- They don't say that work finishes or never hits a bug. So whatever they promise, any request or call may get `failed`, and a connection may be closed.
- They rely on Stet's libraries for JSON, tasks and sockets.
- They begin once a whole line has arrived, and take each field's range and default from the code. Receiving lines is only tested, and so is that those ranges and defaults are the ones above.
- That proposals keep acknowledged pins and limits is proved of what's written to the connection. The other rules are proved of the replies as they're made, and sending those is only tested.
- Two rules are proved only inside a call: that it accepts what a remembered proposal keeps, and that a limit leaves other people's alone. For those, handing your request to its call is only tested.

### Only tested

- **How good the plans are.** The search matches an exhaustive one on 500 small maps, with and without limits, and evens out 3,000 districts without going past today's longest trip. It moves work across districts with no hours, though it can miss the way if pins, limits and the allowance leave very few. It needn't find the best plan in general, and `settled` doesn't mean that no better one exists.
- **Refusing and mending.** The tests check that a bad scenario is refused, how errors are worded, that today's territories are mended, and that a plan is found for pins and limits that the proofs don't promise to accept.
- **Replies and time.** They check that every reply is sent, and in order. They also cover `stop`, setting deadlines and waking for them, the other time limits, the calls' turns, and which pins wake a settled search.
- **Many pins.** They check that a batch which one plan keeps needs only a few proposals, and that 25,000 pins to today's owners take under ten seconds.
- **Staying connected.** They check that no error but `too_long`, `idle` and `shutting_down` ends a connection with a call open, and that new calls are refused while a large one still has room.
- **Faults.** They check that a bug, or using too much time or memory, ends only its own call or request. They plant a bug in a search and one in a pin, since no request is known to hit one, and run the built server short of memory. Running out of memory while receiving a line or writing a reply still ends the connection.

## Working on it

NOTES.md has the rules that must always hold, and the smaller ones that this page leaves out. These commands run the proofs and the tests:

    stet prove --thorough
    stet test --thorough --scripts

These are the modules in src/, by job:
- **The connection.** talk.stet takes turns between answering and searching. lines.stet receives, protocol.stet defines the messages, and writer.stet sends. batch.stet tells how a batch of pins is handled.
- **Its calls.** session.stet hands each request to its call, and call.stet holds one call's pins, limits and proposals. refusals.stet words the errors, memory.stet says when there's room, and containment.stet keeps a fault to its own call or request.
- **The rules.** scenario.stet and travel.stet read a scenario, and trips.stet defines and measures trips. plan.stet has the rules and the check, and proposal.stet describes a plan for the manager. valid_input.stet and session_terms.stet are only for proofs.
- **The search.** search.stet makes the trades in board.stet, where cutoff.stet keeps territories connected and reach.stet keeps them within their limits. crossing.stet strings trades together to get across districts with no hours, along a way from ways.stet.
- **Mending.** repair.stet bends territories to fit the rules. corridors.stet joins what's cut off, and handover.stet gives away what's too far.

The tests are in four places:
- A module's own tests are beside it. src/maps.tests and src/manager.tests restate the rules and the order of proposals with code of their own, to recheck them on generated maps, pins, limits and restores.
- src/scenes/ runs the whole server on a simulated network and clock, with a file for each topic. Its maps are in src/samples.tests, and its client is src/client.tests.
- The scripts in test/ run the built server at everyday sizes and the largest, short of memory, and with batches of pins. They share test/support/, whose `Call` rechecks the rules on each proposal that it reads.
- slow/ has a script that takes minutes, so the commands above leave it out. Its first lines say how to run it.
