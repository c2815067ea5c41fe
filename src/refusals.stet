// The code and the wording of each refusal that leaves a connection's calls open. The reasons for
// `bad_request` come from the JSON library, and those for `bad_scenario` from reading the scenario.
import ./call { PinError, RestoreError }
import ./protocol { Code, Limit, Pin, Refusal, Restore }
import ./scenario { Id, Scenario }
import ./trips

pub fn fault(call: Id?) -> Refusal {
  Refusal { call, code: :failed, message: "the server failed on this request" }
}

pub fn short_of_memory(call: Id?) -> Refusal {
  Refusal { call, code: :busy, message: "the server is short of memory" }
}

pub fn too_many_calls(call: Id, count: Size) -> Refusal {
  Refusal { call, code: :busy, message: "{count} calls are already open" }
}

pub fn call_in_use(call: Id) -> Refusal {
  Refusal { call, code: :call_in_use, message: "that call is still open" }
}

pub fn unknown_call(call: Id) -> Refusal {
  Refusal { call, code: :unknown_call, message: "that call isn't open" }
}

pub fn unknown_district(request: Pin) -> Refusal {
  Refusal { call: request.call, code: :bad_pin, message: "unknown district {request.district}" }
}

pub fn unknown_representative(call: Id, code: Code, id: Id) -> Refusal {
  Refusal { call, code, message: "unknown representative {id}" }
}

pub fn bad_scenario(call: Id, reason: Str) -> Refusal {
  Refusal { call, code: :bad_scenario, message: reason }
}

pub fn cannot_start(call: Id, scenario: Scenario) -> Refusal {
  limits = scenario.starting_limits()
  message = if trips.worst_overrun(scenario, limits, scenario.todays_owners()) is some(overrun) {
    id = scenario.districts[overrun.district].id
    "the trip to district {id} is {overrun.trip}, over the limit of {overrun.limit}, "
      + "and no way was found to mend today's territories within the allowance"
  } else {
    "no way was found to connect today's territories to their homes within the allowance"
      + if trips.is_anyone_limited(limits) { " and the limits" } else { "" }
  }

  Refusal { call, code: :no_plan, message }
}

pub fn cannot_pin(request: Pin, error: PinError) -> Refusal {
  code: Code = if error is :no_plan { :no_plan } else { :bad_pin }
  reason = match error {
    :pinned_to_another => "it's pinned to someone else"
    :home_of_another => "it's someone else's home"
    :no_plan => "no plan was found that keeps the other pins, the limits and the allowance"
  }

  Refusal { call: request.call, code, message: "can't pin {request.district}: {reason}" }
}

pub fn cannot_limit(request: Limit) -> Refusal {
  reason = "no plan was found that also keeps the other limits, the pins and the allowance"
  Refusal {
    call: request.call,
    code: :no_plan,
    message: "can't limit {request.representative} to {request.max_trip}: {reason}",
  }
}

pub fn cannot_restore(request: Restore, error: RestoreError) -> Refusal {
  reason = match error {
    :not_yet_made => "it hasn't been made yet"
    :forgotten => "it's no longer remembered"
    :breaks_pin(district) => "it breaks the pin on district {district}"
    :breaks_limit(representative) => "it gives {representative} a trip over their limit"
  }

  Refusal {
    call: request.call,
    code: :bad_restore,
    message: "can't restore proposal {request.proposal}: {reason}",
  }
}
