// A manager's side of the protocol, for the tests.
import json
import server/scenarios { write_bytes }
import ./protocol { Limit, Pin, ProposalNumber, Reply, Request, Restore, Solve }
import ./scenario { Id }
import ./trips { TripLimit }

// Sends a line on the named connection, and returns the lines that arrive before the next pause.
pub fn send(connection: Str, line: Str) -> List<Text> { exchange(connection, line + "\n") }

pub fn receive(connection: Str) -> List<Text> { exchange(connection, "") }

pub fn exchange(connection: Str, text: Str) -> List<Text> {
  write_bytes(connection, text, 1s).bytes().utf8_lossy().lines().map(line => copy line)
}

pub fn solve(request: Solve) -> Text { json.encode(Request.solve(request)) }

pub fn pin(call: Id, district: Id, representative: Id? = none) -> Text {
  json.encode(Request.pin(Pin { call, district, representative }))
}

pub fn limit(call: Id, representative: Id, max_trip: TripLimit) -> Text {
  json.encode(Request.limit(Limit { call, representative, max_trip }))
}

pub fn restore(call: Id, proposal: ProposalNumber) -> Text {
  json.encode(Request.restore(Restore { call, proposal }))
}

pub fn stop(call: Str) -> Text { `{"type":"stop","call":"` + call + `"}` }

// Sets a field of a request to any JSON, even what its type can't hold. A path is written like
// "districts/2/hours".
pub fn with_field(line: Str, path: Str, value: Str) -> Text {
  var request = json.Tree.read_json(line) else panic("not JSON: {line}")
  field = json.Tree.read_json(value) else panic("not JSON: {value}")
  expect request.put_at(path.split('/').list(), field)
  request.json()
}

// The line that refuses a request of call q.
pub fn refusal(code: Str, message: Str) -> Text {
  `{"type":"error","call":"q","code":"` + code + `","message":"` + message + `"}`
}

pub fn decoded(line: Str) -> Reply {
  json.try_decode<Reply>(line) else panic("not a reply: {line}")
}

// Shortens each reply to its call and its gist. A proposal's gist is its number and its
// territories.
pub fn gist(lines: [Text]) -> List<Text> {
  lines.map(line => match decoded(line) {
    :started(reply) => "{reply.call} started"
    :proposal(reply) => {
      territories = reply.territories.map(territory => territory.districts.join(""))
      "{reply.call} #{reply.number} {territories.join("|")}"
    }
    :pinned(reply) =>
      "{reply.call} pinned {reply.district} {reply.representative} #{reply.proposal}"
    :limited(reply) =>
      "{reply.call} limited {reply.representative} {reply.max_trip} #{reply.proposal}"
    :restored(reply) => "{reply.call} restored #{reply.from} as #{reply.proposal}"
    :settled(reply) => "{reply.call} settled"
    :done(reply) => "{reply.call} {reply.reason.name}"
    :error(reply) => "{reply.call else "-"} {reply.code.name}"
  })
}

// Shortens each proposal to its territories, with their longest trips, and its imbalance.
pub fn plans(lines: [Text]) -> List<Text> {
  lines.filter_map(line => {
    some(:proposal(reply)) = json.try_decode<Reply>(line) else return none
    territories = reply.territories.map(each => {
      "{each.districts.join("")} {each.longest_trip} to {each.farthest}"
    })

    "{territories.join(", ")}, at {reply.imbalance_hours}"
  })
}
