// The terms that a Session's claims use.
part of session

pub spec fn Session.has(self, id: Id) -> Bool {
  any open in @calls { open.call.id == id }
}

// Whether every call but the one with this id is just as it was, and none has been added.
pub spec fn Session.keeps_others(self, before: Session, id: Id) -> Bool {
  every was in before.calls {
    was.call.id == id or any open in @calls { identical(open, was) }
  } and every open in @calls { open.call.id == id or before.has(open.call.id) }
}

// Whether each call was open before, with the same scenario and the same deadline.
pub spec fn Session.keeps_terms(self, before: Session) -> Bool {
  every open in @calls {
    any was in before.calls {
      was.call.id == open.call.id
        and identical(was.call.scenario, open.call.scenario)
        and was.deadline == open.deadline
    }
  }
}

// Whether this request's call is open, on the scenario that it describes.
pub spec fn Session.works_on(self, request: Solve) -> Bool {
  any open in @calls { is_call_for(open.call, request) }
}

pub spec fn is_call_for(call: Call, request: Solve) -> Bool {
  call.id == request.call
    and call.scenario.value.is_as_sent(request.districts, request.representatives)
    and call.scenario.max_accounts_moved == request.max_accounts_moved
    and call.scenario.value.tolerates(request.tolerance_percent)
}

// Whether each proposal among the replies shows the current plan of the call that it names.
pub spec fn Session.stands_behind(self, replies: [Reply]) -> Bool {
  every reply in replies {
    if reply is :proposal(proposal) {
      any open in @calls { open.call.is_shown_by(proposal) }
    }
  }
}

spec fn begins_from_today(id: Id, replies: [Reply]) -> Bool {
  replies is [:started(started), :proposal(first)]
    and started.call == id
    and first.call == id
    and first.number == 1
    and first.moves.is_empty()
}

// The reasons for which a valid scenario may be refused.
spec fn Session.has_excuse(self, id: Id, refusal: Refusal) -> Bool {
  @has(id)
    or @calls.size >= 16
    or config.has_memory_for_growth returned false
    or refusal.code is :failed
}
