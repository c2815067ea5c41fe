// The calls that are open on one connection. Only that connection's task touches them, one request
// at a time, so replies go out in the order that things happened.
part session_terms

import server/config
import ./batch { Backlog }
import ./call { Call }
import ./containment { contain }
import ./memory
import ./plan { obeys_rules_today }
import ./proposal { Proposal, gives_each_district_to_its_owner }
import ./protocol {
  CallName, Done, Ending, Limit, Limited, Pin, Pinned, Refusal, Reply, Request, Restore, Restored,
  Solve,
}
import ./refusals
import ./scenario { Id, InvalidScenario, Scenario }
import ./trips
import ./valid_input { is_valid_today, is_within_limits_today }

const max_open_calls = 16

data OpenCall { call: Call, deadline: MonotonicTime }

pub type Session { calls: List<OpenCall> = [] }  // in the order of their turns to search
  claim every at, open in @calls {
    every other in 0..at { @calls[other].call.id != open.call.id }
  }

pub fn Session.new() -> Session { Session {} }

// `backlog` is what has arrived after the line.
pub fn Session.answer(edit self, line: [u8], backlog: Backlog = Backlog()) -> List<Reply> {
  claim if succeeds {
    @stands_behind(result) and @keeps_pins(old self, result) and @keeps_limits(old self, result)
  }

  // Long work goes through `contain`, so a panic or a limit there can't end the connection.
  claim never uses tasks except [contain, config.has_memory_for_growth]

  // A refused request changes nothing.
  claim if succeeds and result.any(reply => reply is :error(_)) { identical(self, old self) }

  // A request touches only the call that it names, and only `solve` sets a call's scenario.
  claim if succeeds and protocol.parse(line) returns request {
    @keeps_others(old self, request.call_name())
      and if request is :solve(solve) {
        result is [:error(_)] or (not (old self).has(solve.call) and @works_on(solve))
      } else {
        @keeps_terms(old self)
      }
  }

  // Nothing is proposed for any other call.
  claim if succeeds {
    every reply in result {
      if reply is :proposal(proposal) {
        protocol.parse(line) returns request and proposal.call == request.call_name()
      }
    }
  }

  // Valid territories come back as proposal 1, unless the server has no room or hits a fault.
  claim if succeeds and protocol.parse(line) returns :solve(solve) {
    if needs_no_mending(solve) {
      begins_from_today(solve.call, result)
        or (result is [:error(refusal)] and (old self).has_excuse(solve.call, refusal))
    }
  }

  // A pin is acknowledged as it was asked for, or else refused, and not if it must be accepted.
  claim if succeeds and protocol.parse(line) returns :pin(pin) {
    if result is [:error(refusal)] {
      refusal.code is :failed or not (old self).must_accept(pin)
    } else {
      (old self).is_acknowledged(pin, result)
    }
  }

  // So is a limit.
  claim if succeeds and protocol.parse(line) returns :limit(limit) {
    if result is [:error(refusal)] {
      refusal.code is :failed or not (old self).must_accept_limit(limit)
    } else {
      (old self).is_limit_acknowledged(limit, result)
    }
  }

  // And so is a restore.
  claim if succeeds and protocol.parse(line) returns :restore(restore) {
    if result is [:error(refusal)] {
      refusal.code is :failed or not (old self).must_restore(restore)
    } else {
      @has_restored(old self, restore, result)
    }
  }

  @carry_out(@read_request(line), backlog) catch Refusal(refusal) { [:error(refusal)] }
}

// Parsing takes several times a line's size in memory, and finding just its call takes far less.
fn Session.read_request(self, line: [u8]) -> Request {
  has_room = memory.has_room_for_newcomer(line.size)
  contain(() => {
    request = protocol.parse(line)

    // Copying a scenario out of `contain` takes as much memory again, which a full server may lack.
    // So one whose call is sure not to fit gets its refusal here, and not from `solve`.
    if not has_room and request is :solve(solve) and memory.least_call_size(solve) >= line.size {
      @check_can_open(solve.call)
      fail refusals.short_of_memory(solve.call)
    }

    request
  }) else fail refusals.fault(contain(() => protocol.named_call(line)) else none)
}

fn Session.carry_out(edit self, request: Request, backlog: Backlog) -> List<Reply> {
  match request {
    :solve(solve) => @solve(solve)
    :pin(pin) => @pin(pin, backlog)
    :limit(limit) => @limit(limit)
    :restore(restore) => @restore(restore)
    :stop(stop) => [@end(@position(stop.call), :stopped)]
  }
}

fn Session.solve(edit self, request: Solve) -> List<Reply> {
  claim if fails { identical(self, old self) }
  claim if succeeds {
    @keeps_others(old self, request.call) and @stands_behind(result)
  }

  claim if succeeds { not (old self).has(request.call) and @works_on(request) }
  claim if succeeds {
    result is [:started(_), :proposal(_)]
      and @keeps_pins(old self, result)
      and @keeps_limits(old self, result)
  }

  claim if needs_no_mending(request) {
    if succeeds { begins_from_today(request.call, result) }
      and if fails Refusal(refusal) { (old self).has_excuse(request.call, refusal) }
  }

  id = request.call
  @check_can_open(id)

  // Other connections may take the room while this call starts, so look again once it has.
  check_room_for_newcomer(id)
  call = start_contained(request)
  check_room_for_newcomer(id)
  replies: List<Reply> = [:started(CallName { call: id }), :proposal(call.proposal())]
  @calls.push(OpenCall {
    call,
    deadline: Clock.monotonic() + Duration.from_seconds(request.seconds),
  })

  replies
}

fn Session.check_can_open(self, id: Id) {
  if @calls.any(open => open.call.id == id) { fail refusals.call_in_use(id) }
  if @calls.size >= max_open_calls { fail refusals.too_many_calls(id, max_open_calls) }
}

fn check_room_for_newcomer(id: Id) {
  if not memory.has_room_for_newcomer() { fail refusals.short_of_memory(id) }
}

// These claims spare the proof of `solve` from looking inside `contain`.
fn start_contained(request: Solve) -> Call {
  claim if succeeds { is_start_of(result, request) }
  claim if needs_no_mending(request) and fails Refusal(refusal) { refusal.code is :failed }

  contain(() => start_call(request)) else fail refusals.fault(request.call)
}

fn start_call(request: Solve) -> Call {
  claim if succeeds { is_start_of(result, request) }
  claim if needs_no_mending(request) { succeeds }

  scenario = Scenario(
    request.districts, request.representatives, request.max_accounts_moved,
    request.tolerance_percent, request.max_trip,
  ) catch InvalidScenario { reason } {
    fail refusals.bad_scenario(request.call, reason)
  }

  proof valid_input.stays_valid(
    scenario, request.districts, request.representatives, request.max_trip,
  )
  frozen = Frozen.of(scenario)
  Call.start(request.call, frozen, request.seed)
    else fail refusals.cannot_start(request.call, frozen.value)
}

fn Session.pin(edit self, request: Pin, backlog: Backlog) -> List<Reply> {
  claim if fails { identical(self, old self) }
  claim if succeeds {
    @keeps_others(old self, request.call) and @keeps_terms(old self) and @stands_behind(result)
  }

  claim if succeeds {
    (old self).is_acknowledged(request, result)
      and @keeps_pins(old self, result)
      and @keeps_limits(old self, result)
  }

  claim if fails Refusal(refusal) {
    refusal.code is :failed or not (old self).must_accept(request)
  }

  position = @position(request.call)
  before = @calls[position].call
  (district, person) = request.look_up(before.scenario.value)
  after = changed(before, call => {
    call.pin(district, person, backlog) catch e { fail refusals.cannot_pin(request, e) }
  }) else fail refusals.fault(request.call)

  pinned = Pinned {
    call: after.id,
    district: request.district,
    representative: after.scenario.representatives[person].id,
    proposal: after.proposal_count,
  }

  [Reply.pinned(pinned)] + @commit(position, after)
}

fn Session.limit(edit self, request: Limit) -> List<Reply> {
  claim if fails { identical(self, old self) }
  claim if succeeds {
    @keeps_others(old self, request.call) and @keeps_terms(old self) and @stands_behind(result)
  }

  claim if succeeds {
    (old self).is_limit_acknowledged(request, result)
      and @keeps_pins(old self, result)
      and @keeps_limits(old self, result)
  }

  claim if fails Refusal(refusal) {
    refusal.code is :failed or not (old self).must_accept_limit(request)
  }

  position = @position(request.call)
  before = @calls[position].call
  person = request.look_up(before.scenario.value)
  after = changed(before, call => {
    call.limit(person, request.max_trip) catch _ { fail refusals.cannot_limit(request) }
  }) else fail refusals.fault(request.call)

  proof trips.farthest_decide(
    before.scenario.value, after.limits, before.latest.owners, before.latest.farthest,
  )
  limited = Limited {
    call: after.id,
    representative: request.representative,
    max_trip: request.max_trip,
    proposal: after.proposal_count,
  }

  [Reply.limited(limited)] + @commit(position, after)
}

fn Session.restore(edit self, request: Restore) -> List<Reply> {
  claim if fails { identical(self, old self) }
  claim if succeeds {
    @keeps_others(old self, request.call) and @keeps_terms(old self) and @stands_behind(result)
  }

  claim if succeeds {
    @has_restored(old self, request, result)
      and @keeps_pins(old self, result)
      and @keeps_limits(old self, result)
  }

  claim if fails Refusal(refusal) {
    refusal.code is :failed or not (old self).must_restore(request)
  }

  position = @position(request.call)
  before = @calls[position].call
  after = changed(before, call => {
    call.restore(request.proposal) catch e { fail refusals.cannot_restore(request, e) }
  }) else fail refusals.fault(request.call)

  restored = Restored { call: after.id, from: request.proposal, proposal: after.proposal_count }
  settled = CallName { call: after.id }
  replies = [Reply.restored(restored)] + @commit(position, after) + [Reply.settled(settled)]
  proof holds_same_pins(self, old self)
  replies
}

// Works on a copy of the call, so that a refusal or a fault leaves it as it was.
fn changed<E: Copy>(before: Call, change: pure fn(edit Call) fails E) -> Call? {
  contain(() => {
    var after = before
    change(edit after)
    after
  })
}

// Puts a changed call in its place, and returns its proposal if that's a new one.
fn Session.commit(edit self, position: Size, take after: Call) -> List<Reply> {
  proved require position < @calls.size and after.id == @calls[position].call.id

  is_new = after.proposal_count > @calls[position].call.proposal_count
  replies: List<Reply> = if is_new { [:proposal(after.proposal())] } else { [] }
  @calls[position].call = after
  replies
}

// Gives the next call a round of its search.
pub fn Session.search(edit self) -> List<Reply> {
  claim never uses tasks except [contain, config.has_memory_for_growth]
  claim if succeeds { @keeps_terms(old self) }
  claim if succeeds {
    @stands_behind(result) and @keeps_pins(old self, result) and @keeps_limits(old self, result)
  }

  // A round touches only one call.
  claim if succeeds and not (old @calls).is_empty() {
    any was in old @calls { @keeps_others(old self, was.call.id) }
  }

  // A call that has settled, as it does after a restore, stays so and gets no proposal.
  claim if succeeds {
    every was in old @calls {
      if was.call.is_settled() {
        (any open in @calls { identical(open, was) })
          and every reply in result { not (reply is :proposal(next) and next.call == was.call.id) }
      }
    }
  }

  position = @calls.find_where(open => not open.call.is_settled()) else return []
  before = @calls[position].call
  if not memory.has_room_for_round(before.scenario.value) { return [@end(position, :failed)] }
  after = after_a_round(before) else return [@end(position, :failed)]

  var settled = List<Reply>()
  if after.is_settled() { settled.push(:settled(CallName { call: after.id })) }
  replies = @commit(position, after) + settled
  @calls.push(@calls.remove(position))  // Its next turn comes after the others'.
  proof holds_same_pins(self, old self)
  replies
}

// This claim spares the proof of `search` from looking inside `changed`.
fn after_a_round(before: Call) -> Call? {
  claim if succeeds and result is some(call) {
    call.id == before.id
      and call.pins == before.pins
      and call.limits == before.limits
      and identical(call.scenario, before.scenario)
      and call.keeps_history(before)
  }

  changed(before, call => call.advance())
}

// Ends the calls whose time is up.
pub fn Session.expire(edit self) -> List<Reply> {
  claim every open in @calls {
    any was in old @calls { identical(open, was) }
  }

  claim any Clock.monotonic returned time {
    every was in old @calls { @has(was.call.id) == (was.deadline > time) }
  }

  claim every reply in result { reply is :done(_) }
  claim @stands_behind(result) and @keeps_pins(old self, result) and @keeps_limits(old self, result)

  now = Clock.monotonic()
  var replies = List<Reply>()
  while @calls.find_where(open => open.deadline <= now) is some(position) {
    invariant every was in old @calls {
      was.deadline <= now or any open in @calls { identical(open, was) }
    }

    replies.push(@end(position, :time_up))
  }

  replies
}

pub fn Session.has_open_call(self) -> Bool { not @calls.is_empty() }

pub fn Session.is_searching(self) -> Bool { @calls.any(open => not open.call.is_settled()) }

pub fn Session.next_deadline(self) -> MonotonicTime? {
  claim every open in @calls { result is some(deadline) and deadline <= open.deadline }

  @calls.min_by(open => open.deadline)?.deadline
}

fn Session.end(edit self, position: Size, reason: Ending) -> Reply {
  call = @calls.remove(position).call
  :done(Done { call: call.id, reason, proposals: call.proposal_count })
}

fn Session.position(self, id: Id) -> Size {
  @calls.find_where(open => open.call.id == id) else fail refusals.unknown_call(id)
}
