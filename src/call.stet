// One scenario in progress. Every proposal comes from `latest`, which always obeys the rules.
import ./plan { Plan }
import ./proposal { Proposal }
import ./scenario { Id, Scenario }

pub type Call {
  pub readonly id: Id,
  pub readonly scenario: Frozen<Scenario>,
  pub readonly pins: List<Size?>,  // who each district is pinned to
  pub readonly latest: Frozen<Plan>,
  pub readonly proposal_count: Int = 1,
}
  claim @latest.value.is_valid(@scenario.value, @pins)

// Returns none if there's no plan to start from.
pub fn Call.start(id: Id, take scenario: Scenario) -> Call? {
  claim if result is some(call) { call.scenario.value == scenario }

  pins = List<Size?>.filled(scenario.districts.size, none)
  first = try plan.check(scenario, pins, scenario.todays_owners())
  Call { id, scenario: Frozen.of(scenario), pins, latest: Frozen.of(first) }
}

pub fn Call.proposal(self) -> Proposal {
  claim result.accounts_moved <= @scenario.max_accounts_moved

  proposal.describe(@id, @proposal_count, @scenario.value, @latest.value)
}
