// The messages on the wire. Each is a JSON object on a line of its own, whose "type" says what it
// is, and whose "call" says which of the connection's scenarios it's about.
import json { Json }
import ./proposal { Proposal }
import ./refusals
import ./scenario { DistrictInput, Id, Percent, RepresentativeInput, Scenario }
import ./trips { TripLimit }

pub type Request = solve(Solve) | pin(Pin) | limit(Limit) | restore(Restore) | stop(CallName)
pub Request is Json { tag = :member("type") }

pub fn Request.call_name(self) -> Id {
  match self {
    :solve(request) => request.call
    :pin(request) => request.call
    :limit(request) => request.call
    :restore(request) => request.call
    :stop(request) => request.call
  }
}

pub type Seconds = Int where 1 <= it <= 3_600

pub data Solve {
  call: Id,
  districts: List<DistrictInput>,
  representatives: List<RepresentativeInput>,
  max_accounts_moved: Size,
  max_trip: TripLimit? = none,     // for those who don't give their own
  tolerance_percent: Percent = 1,  // of the mean workload
  seconds: Seconds = 30,           // how long the call stays open
  seed: Int = 0,
}

// With no representative, the district is pinned to today's owner.
pub data Pin { call: Id, district: Id, representative: Id? = none }

// Returns the positions of its district and representative.
pub fn Pin.look_up(self, scenario: Scenario) -> (Size, Size) {
  district = scenario.district_positions.get(@district) else fail refusals.unknown_district(self)
  id = @representative else return (district, scenario.districts[district].owner)
  person = scenario.representative_positions.get(id)
    else fail refusals.unknown_representative(@call, :bad_pin, id)
  (district, person)
}

pub data Limit { call: Id, representative: Id, max_trip: TripLimit }

// Returns the position of its representative.
pub fn Limit.look_up(self, scenario: Scenario) -> Size {
  scenario.representative_positions.get(@representative)
    else fail refusals.unknown_representative(@call, :bad_limit, @representative)
}

pub type ProposalNumber = Int where 1 <= it <= 1_000_000_000
pub data Restore { call: Id, proposal: ProposalNumber }

pub type Reply =
  | started(CallName)
  | proposal(Proposal)
  | pinned(Pinned)
  | limited(Limited)
  | restored(Restored)
  | settled(CallName)
  | done(Done)
  | error(Refusal)

pub Reply is Json { tag = :member("type") }

pub data CallName is Json { call: Id }
pub data Done { call: Id, reason: Ending, proposals: Int }
pub type Ending = time_up | stopped | failed

// `proposal` is the number of the proposal that now stands. If it's a new one, it's sent next.
pub data Pinned { call: Id, district: Id, representative: Id, proposal: Int }
pub data Limited { call: Id, representative: Id, max_trip: TripLimit, proposal: Int }
pub data Restored { call: Id, from: ProposalNumber, proposal: Int }

pub spec fn Limited.replaces(self, earlier: Limited) -> Bool {
  @call == earlier.call and @representative == earlier.representative
}

// A refusal names no call if it's about the whole connection, or a line whose call can't be read.
pub data Refusal { call: Id? = none, code: Code, message: Text }

pub type Code =
  | bad_request
  | bad_scenario
  | bad_pin
  | bad_limit
  | bad_restore
  | no_plan
  | call_in_use
  | unknown_call
  | too_long
  | idle
  | busy
  | failed
  | shutting_down

pub fn parse(line: [u8]) -> Request {
  claim if succeeds { json.means_strictly(json.unmarked(line), result) }
  claim every request: Request {
    if is_utf8(json.unmarked(line)) and json.means_strictly(json.unmarked(line), request) {
      succeeds
    }
  }

  json.decode_strict<Request>(line) catch e {
    fail Refusal { call: named_call(line), code: :bad_request, message: e.public_message() }
  }
}

// Returns the call that a line of JSON names, whatever is wrong with its other fields.
pub fn named_call(line: [u8]) -> Id? {
  name = json.decode<CallName>(line.utf8_lossy()) catch _ { return none }
  name.call
}

pub fn Reply.line(self) -> Text {
  claim json.means(result, self) and result.ends_with("\n")

  json.encode(self) + "\n"
}
