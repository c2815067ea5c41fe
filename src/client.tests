// A manager's side of the protocol, for the tests.
import json
import server/scenarios { write_bytes }
import ./protocol { Limit, Pin, ProposalNumber, Reply, Request, Restore, Solve }
import ./scenario { Accounts, DistrictInput, Hours, Id, RepresentativeInput }
import ./trips { TripLimit }

// Sends a line on the named connection, and returns the lines that arrive before the next pause.
pub fn send(connection: Str, line: Str) -> List<Text> { exchange(connection, line + "\n") }

pub fn receive(connection: Str) -> List<Text> { exchange(connection, "") }

pub fn exchange(connection: Str, text: Str) -> List<Text> {
  write_bytes(connection, text, 1s).bytes().utf8_lossy().lines().map(line => copy line)
}

// Four districts in a row, of which Ann has three and Bo has one.
pub fn solve(call: Str) -> Text {
  [
    `{"type":"solve","call":"` + call + `","max_accounts_moved":5,`,
    `"representatives":[{"id":"ann","home":"a"},{"id":"bo","home":"d"}],"districts":[`,
    `{"id":"a","neighbors":["b"],"hours":10,"accounts":4,"owner":"ann"},`,
    `{"id":"b","neighbors":["c"],"hours":10.5,"accounts":2,"owner":"ann"},`,
    `{"id":"c","neighbors":["d"],"hours":8,"accounts":3,"owner":"ann"},`,
    `{"id":"d","neighbors":[],"hours":11.5,"owner":"bo"}]}`,
  ].join("")
}

// Three districts in a row, which are even once Ann gives b to Bo.
pub const short_map: Text = [
  `{"type":"solve","call":"q","max_accounts_moved":3,`,
  `"representatives":[{"id":"ann","home":"a"},{"id":"bo","home":"c"}],"districts":[`,
  `{"id":"a","neighbors":["b"],"hours":20,"accounts":1,"owner":"ann"},`,
  `{"id":"b","neighbors":["c"],"hours":10,"accounts":3,"owner":"ann"},`,
  `{"id":"c","neighbors":[],"hours":10,"accounts":1,"owner":"bo"}]}`,
].join("")

// Five districts in a row, of which Ann has all but the last.
pub const line_map: Text = [
  `{"type":"solve","call":"q","max_accounts_moved":5,`,
  `"representatives":[{"id":"ann","home":"a"},{"id":"bo","home":"e"}],"districts":[`,
  `{"id":"a","neighbors":["b"],"travel":[10],"hours":40,"owner":"ann"},`,
  `{"id":"b","neighbors":["c"],"travel":[20],"hours":10,"owner":"ann"},`,
  `{"id":"c","neighbors":["d"],"travel":[30],"hours":10,"owner":"ann"},`,
  `{"id":"d","neighbors":["e"],"travel":[40],"hours":10,"owner":"ann"},`,
  `{"id":"e","neighbors":[],"hours":10,"owner":"bo"}]}`,
].join("")

// Ann has a ring of four districts, whose short way around to c passes Bo's border at b.
pub const loop_map: Text = [
  `{"type":"solve","call":"q","max_accounts_moved":5,`,
  `"representatives":[{"id":"ann","home":"a"},{"id":"bo","home":"e"}],"districts":[`,
  `{"id":"a","neighbors":["b","d"],"travel":[10,30],"hours":5,"owner":"ann"},`,
  `{"id":"b","neighbors":["c","e"],"travel":[10,10],"hours":10,"owner":"ann"},`,
  `{"id":"c","neighbors":[],"hours":5,"owner":"ann"},`,
  `{"id":"d","neighbors":["c"],"travel":[30],"hours":10,"owner":"ann"},`,
  `{"id":"e","neighbors":[],"hours":10,"owner":"bo"}]}`,
].join("")

pub fn with_max_trip(map: Str, max_trip: Int, allowance: Int = 5) -> Text {
  map.replace(`moved":5`, "moved\":{allowance},\"max_trip\":{max_trip}")
}

// Districts go from d0 by rows, and `describe` gives each column's hours, accounts and owner.
pub fn two_person_grid(
  width: Size,
  height: Size,
  describe: fn(Int) -> (Int, Accounts, Id),
) -> Solve {
  districts = List.filled_by(width * height, at => {
    (hours, accounts, owner) = describe(at % width)
    var neighbors = List<Id>()
    if at % width > 0 { neighbors.push("d{at - 1}") }
    if at >= width { neighbors.push("d{at - width}") }
    DistrictInput { id: "d{at}", neighbors, hours: Hours.units(100 * hours), accounts, owner }
  })

  middle_row = height / 2 * width
  representatives: List<RepresentativeInput> = [
    RepresentativeInput { id: "ann", home: "d{middle_row}" },
    RepresentativeInput { id: "bo", home: "d{middle_row + width - 1}" },
  ]
  Solve { call: "q", districts, representatives, max_accounts_moved: 1_000 }
}

// Twelve districts in a row. Ann has the first, and eight with no hours lead to Bo's three.
pub fn empty_road() -> Solve {
  two_person_grid(
    12,
    1,
    x => (if 1 <= x <= 8 { 0 } else { 10 }, 1, if x == 0 { "ann" } else { "bo" }),
  )
}

// Ann has 300 hours and Bo has 700, and the border runs through the land between their towns.
pub fn two_towns(accounts_between: Accounts) -> Solve {
  two_person_grid(30, 10, x => {
    owner: Id = if x < 13 { "ann" } else { "bo" }
    if 3 <= x < 23 { (0, accounts_between, owner) } else { (10, 1, owner) }
  })
}

pub fn line_for(request: Solve) -> Text { json.encode(Request.solve(request)) }

pub fn pin(call: Id, district: Id, representative: Id? = none) -> Text {
  json.encode(Request.pin(Pin { call, district, representative }))
}

pub fn limit(call: Id, representative: Id, max_trip: TripLimit) -> Text {
  json.encode(Request.limit(Limit { call, representative, max_trip }))
}

pub fn restore(call: Id, proposal: ProposalNumber) -> Text {
  json.encode(Request.restore(Restore { call, proposal }))
}

pub fn stop(call: Str) -> Text { `{"type":"stop","call":"` + call + `"}` }

pub fn decoded(line: Str) -> Reply {
  json.try_decode<Reply>(line) else panic("not a reply: {line}")
}

// Shortens each reply to its call and its gist. A proposal's gist is its number and its
// territories.
pub fn gist(lines: [Text]) -> List<Text> {
  lines.map(line => match decoded(line) {
    :started(reply) => "{reply.call} started"
    :proposal(reply) => {
      territories = reply.territories.map(territory => territory.districts.join(""))
      "{reply.call} #{reply.number} {territories.join("|")}"
    }
    :pinned(reply) =>
      "{reply.call} pinned {reply.district} {reply.representative} #{reply.proposal}"
    :limited(reply) =>
      "{reply.call} limited {reply.representative} {reply.max_trip} #{reply.proposal}"
    :restored(reply) => "{reply.call} restored #{reply.from} as #{reply.proposal}"
    :settled(reply) => "{reply.call} settled"
    :done(reply) => "{reply.call} {reply.reason.name}"
    :error(reply) => "{reply.call else "-"} {reply.code.name}"
  })
}

// Shortens each proposal to its territories, with their longest trips, and its imbalance.
pub fn plans(lines: [Text]) -> List<Text> {
  lines.filter_map(line => {
    some(:proposal(reply)) = json.try_decode<Reply>(line) else return none
    territories = reply.territories.map(each => {
      "{each.districts.join("")} {each.longest_trip} to {each.farthest}"
    })

    "{territories.join(", ")}, at {reply.imbalance_hours}"
  })
}
