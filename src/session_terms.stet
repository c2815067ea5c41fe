// The terms that a Session's claims use.
part of session

pub spec fn Session.has(self, id: Id) -> Bool {
  any open in @calls { open.call.id == id }
}

// Whether every call but the one with this id is just as it was, and none has been added.
pub spec fn Session.keeps_others(self, before: Session, id: Id) -> Bool {
  every was in before.calls {
    was.call.id == id or any open in @calls { identical(open, was) }
  } and every open in @calls { open.call.id == id or before.has(open.call.id) }
}

// Whether each call was open before, with the same scenario, deadline and proposals so far.
pub spec fn Session.keeps_terms(self, before: Session) -> Bool {
  every open in @calls {
    any was in before.calls {
      was.call.id == open.call.id
        and identical(was.call.scenario, open.call.scenario)
        and was.deadline == open.deadline
        and open.call.keeps_history(was.call)
    }
  }
}

// Whether this request's call is open, on the scenario that it describes.
pub spec fn Session.works_on(self, request: Solve) -> Bool {
  any open in @calls { is_call_for(open.call, request) }
}

pub spec fn is_call_for(call: Call, request: Solve) -> Bool {
  call.id == request.call
    and call.scenario.value.is_as_sent(request.districts, request.representatives)
    and call.scenario.max_accounts_moved == request.max_accounts_moved
    and call.scenario.value.tolerates(request.tolerance_percent)
    and call.scenario.value.has_limits_as_sent(request.representatives, request.max_trip)
    and call.limits == call.scenario.value.starting_limits()
}

spec fn is_start_of(call: Call, request: Solve) -> Bool {
  is_call_for(call, request)
    and call.proposal_count == 1
    and every pin in call.pins { pin is none }
    and if needs_no_mending(request) { call.latest.value.is_todays(call.scenario.value) }
}

spec fn needs_no_mending(request: Solve) -> Bool {
  is_valid_today(request.districts, request.representatives)
    and is_within_limits_today(request.districts, request.representatives, request.max_trip)
}

// Whether what the replies say is true of the calls as they now stand.
pub spec fn Session.stands_behind(self, replies: [Reply]) -> Bool {
  every reply in replies {
    match reply {
      :proposal(proposal) => any open in @calls { open.call.is_shown_by(proposal) }
      :pinned(pin) => @holds(pin)
      :limited(limit) => @holds_limit(limit)
      :done(done) => not @has(done.call)
      :started(_) | :restored(_) | :settled(_) | :error(_) => true
    }
  }
}

pub spec fn Session.holds(self, pin: Pinned) -> Bool {
  any open in @calls {
    open.call.id == pin.call and open.call.has_pin(pin.district, pin.representative)
  }
}

pub spec fn Session.holds_limit(self, limit: Limited) -> Bool {
  any open in @calls {
    open.call.id == limit.call and open.call.has_limit(limit.representative, limit.max_trip)
  }
}

// Whether the replies account for every limit that's gone. One goes only with its call's `done`, or
// with the acknowledgment of the limit that replaces it.
pub spec fn Session.keeps_limits(self, before: Session, replies: [Reply]) -> Bool {
  every limit: Limited {
    not before.holds_limit(limit)
      or @holds_limit(limit)
      or (replies is [:limited(next), ..] and next.replaces(limit))
      or any reply in replies { reply is :done(done) and done.call == limit.call }
  }
}

// Whether the replies account for every change of pins. A pin comes only with its acknowledgment,
// and goes only with its call's `done`.
pub spec fn Session.keeps_pins(self, before: Session, replies: [Reply]) -> Bool {
  every pin: Pinned {
    if before.holds(pin) {
      @holds(pin) or any reply in replies { reply is :done(done) and done.call == pin.call }
    } else if @holds(pin) {
      replies is [:pinned(added), ..] and added.call == pin.call and added.district == pin.district
    } else {
      true
    }
  }
}

// Whether the replies acknowledge just this pin, and give the number of the proposal that stands.
// That's a new one just when the latest doesn't honor the pin.
spec fn acknowledges(call: Call, request: Pin, replies: [Reply]) -> Bool {
  replies is [:pinned(pin), ..]
    and pin.call == request.call
    and pin.district == request.district
    and (request.representative else call.scenario.value.owner_id(request.district))
      == pin.representative
    and (pin.proposal == call.proposal_count) == call.latest_gives(pin.district, pin.representative)
    and names_what_stands(call, pin.proposal, replies)
}

// Whether an acknowledgment's number is that of the latest proposal, or of a new one that follows.
spec fn names_what_stands(call: Call, number: Int, replies: [Reply]) -> Bool {
  if replies is [_, :proposal(next)] {
    next.call == call.id and next.number == number == call.proposal_count + 1
  } else {
    replies.size == 1 and number == call.proposal_count
  }
}

spec fn Session.is_acknowledged(self, request: Pin, replies: [Reply]) -> Bool {
  any open in @calls {
    open.call.id == request.call and acknowledges(open.call, request, replies)
  }
}

// Whether today's territories obey the rules and the limits, and this pin and those so far are to
// today's owners.
spec fn Session.must_accept(self, request: Pin) -> Bool {
  any open in @calls {
    scenario = open.call.scenario.value
    open.call.id == request.call
      and obeys_rules_today(scenario, open.call.limits)
      and open.call.has_only_todays_pins()
      and scenario.owner_id(request.district) is some(owner)
      and (request.representative is none or request.representative == owner)
  }
}

// Whether the replies acknowledge just this limit, and give the number of the proposal that stands.
// That's a new one just when this person's longest trip in the latest is over the limit.
spec fn Session.is_limit_acknowledged(self, request: Limit, replies: [Reply]) -> Bool {
  replies is [:limited(limit), ..]
    and limit.call == request.call
    and limit.representative == request.representative
    and limit.max_trip == request.max_trip
    and any open in @calls {
      call = open.call
      call.id == request.call
        and call.scenario.representative_positions.get(request.representative) is some(at)
        and (limit.proposal == call.proposal_count)
          == (call.latest.farthest[at].trip <= request.max_trip)
        and names_what_stands(call, limit.proposal, replies)
    }
}

// Whether today's territories obey the rules and the new limits, and each pin is to today's owner.
spec fn Session.must_accept_limit(self, request: Limit) -> Bool {
  any open in @calls {
    call = open.call
    call.id == request.call
      and call.scenario.representative_positions.get(request.representative) is some(at)
      and obeys_rules_today(call.scenario.value, call.limits.with_item_at(at, request.max_trip))
      and call.has_only_todays_pins()
  }
}

// Whether the call has gone back as it was asked to, and the replies say so.
spec fn Session.has_restored(self, before: Session, request: Restore, replies: [Reply]) -> Bool {
  replies is [:restored(restored), .., :settled(settled)]
    and restored.call == request.call
    and restored.from == request.proposal
    and settled.call == request.call
    and any at, was in before.calls {
      was.call.id == request.call
        and was.call.can_restore(request.proposal)
        and @calls.get(at) is some(open)
        and open.call.id == request.call
        and open.call.is_restored_from(was.call, request.proposal)
        and restored.proposal == open.call.proposal_count
        and names_what_stands(was.call, restored.proposal, replies[..replies.size - 1])
    }
}

spec fn Session.must_restore(self, request: Restore) -> Bool {
  any open in @calls {
    open.call.id == request.call and open.call.can_restore(request.proposal)
  }
}

spec fn begins_from_today(id: Id, replies: [Reply]) -> Bool {
  replies is [:started(started), :proposal(first)]
    and started.call == id
    and first.call == id
    and first.number == 1
    and first.moves.is_empty()
}

// The reasons for which a valid scenario may be refused.
spec fn Session.has_excuse(self, id: Id, refusal: Refusal) -> Bool {
  @has(id)
    or @calls.size >= 16
    or config.has_memory_for_growth returned false
    or refusal.code is :failed
}

pub proof fn proposals_honor_pins(session: Session, replies: [Reply]) {
  require session.stands_behind(replies)
  claim every reply in replies {
    if reply is :proposal(proposal) {
      session.has(proposal.call) and every pin: Pinned {
        if pin.call == proposal.call and session.holds(pin) {
          proposal.gives(pin.district, pin.representative)
        }
      }
    }
  }

  prove every open in session.calls {
    every shown: Proposal {
      every pin: Pinned {
        if open.call.is_shown_by(shown) and open.call.has_pin(pin.district, pin.representative) {
          shown.gives(pin.district, pin.representative)
        }
      }
    }
  } by {
    gives_each_district_to_its_owner(shown, open.call.scenario.value, open.call.latest.value)
  }
}

pub proof fn proposals_keep_limits(session: Session, replies: [Reply]) {
  require session.stands_behind(replies)
  claim every reply in replies {
    every limit: Limited {
      if reply is :proposal(proposal)
          and limit.call == proposal.call
          and session.holds_limit(limit) {
        proposal.keeps_limit(limit.representative, limit.max_trip)
      }
    }
  }
}

// Which pins a session holds depends on its calls' own, and not on their plans or their order.
proof fn holds_same_pins(session: Session, other: Session) {
  require session.has_pins_as_in(other), other.has_pins_as_in(session)
  claim every pin: Pinned { session.holds(pin) == other.holds(pin) }
}

spec fn Session.has_pins_as_in(self, other: Session) -> Bool {
  every open in @calls {
    any was in other.calls {
      was.call.id == open.call.id
        and was.call.pins == open.call.pins
        and identical(was.call.scenario, open.call.scenario)
    }
  }
}
