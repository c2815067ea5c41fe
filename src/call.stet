// One scenario in progress. Every proposal comes from `latest`, which always obeys the rules.
import ./plan { Plan }
import ./proposal { Proposal }
import ./scenario { Id, Scenario }
import ./search { Search }

pub type Call {
  pub readonly id: Id,
  pub readonly scenario: Frozen<Scenario>,
  pub readonly pins: List<Size?>,  // who each district is pinned to
  pub readonly latest: Frozen<Plan>,
  pub readonly proposal_count: Int = 1,
  search: Search,
}
  claim @latest.value.is_valid(@scenario.value, @pins)

// Returns none if there's no plan to start from.
pub fn Call.start(id: Id, take scenario: Scenario, seed: Int) -> Call? {
  claim if result is some(call) { call.scenario.value == scenario }

  pins = List<Size?>.filled(scenario.districts.size, none)
  first = try plan.check(scenario, pins, scenario.todays_owners())
  Call { id, scenario: Frozen.of(scenario), pins, latest: Frozen.of(first), search: Search(seed) }
}

pub fn Call.is_settled(self) -> Bool { @search.is_settled() }

// Searches for a round, and makes a new proposal if that finds a better plan.
pub fn Call.advance(edit self) {
  claim @id == old @id and @scenario == old @scenario and @pins == old @pins

  owners = @search.advance(@scenario.value, @pins, @latest.value) else return
  better = plan.check(@scenario.value, @pins, owners) else panic("trades keep the rules")
  @latest = Frozen.of(better)
  @proposal_count += 1
}

pub fn Call.proposal(self) -> Proposal {
  claim result.accounts_moved <= @scenario.max_accounts_moved

  proposal.describe(@id, @proposal_count, @scenario.value, @latest.value)
}
