// The rules on how much memory has to be spare, for a new call, a round and a long line.
import runtime
import server/config
import ./protocol { Solve }
import ./scenario { Scenario }

// A call of the largest size needs a third of this to search. The rest is for the plans that it
// comes to remember, and for parsing the largest request so that it can be refused.
const room_kept_from_newcomers = 150_000_000

// The bytes that it takes to send a proposal, for each district. Running out of memory there would
// end the connection, so a call searches only while there's this much to spare.
const sending_room_per_district = 1_000

// Whether a new call would leave enough to spare, if it took this many more bytes.
pub fn has_room_for_newcomer(bytes: Size = 0) -> Bool {
  config.has_memory_for_growth(room_kept_from_newcomers + bytes)
}

// The bytes that a call is sure to hold. A real one holds about twice as many.
pub fn least_call_size(request: Solve) -> Int {
  request.districts.sum(district => 150 + 10 * Set.of(district.neighbors).size)
}

pub fn has_room_for_round(scenario: Scenario) -> Bool {
  config.has_memory_for_growth(sending_room_per_district * scenario.districts.size)
}

// The runtime stops a task whose growth nears three quarters of memory. What's in use is only
// sampled, so this leaves room for two more such lines.
pub fn has_room_for_line(size: Size) -> Bool {
  limit = runtime.read(:memory_limit) else return true
  used = runtime.read(:memory) else return true
  used + 3 * size <= limit / 4 * 3
}
