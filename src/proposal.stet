// A plan as a manager sees it, with ids in place of positions.
import json { Json }
import ./plan { Plan, is_imbalance, moved_accounts, moved_districts }
import ./scenario { Hours, Id, Scenario }

pub data Proposal is Json {
  call: Id,
  number: Int,
  imbalance_hours: Hours,
  accounts_moved: Int,
  moves: List<Move>,
  territories: List<Territory>,
}

pub data Move { district: Id, from: Id, to: Id, accounts: Int }

pub data Territory {
  representative: Id,
  hours: Hours,
  longest_trip: Int,
  farthest: Id,
  districts: List<Id>,
}

pub spec fn Proposal.shows(self, scenario: Scenario, plan: Plan) -> Bool {
  @accounts_moved == plan.accounts_moved
    and is_imbalance(plan.workloads, @imbalance_hours.units)
    and are_territories(scenario, plan, @territories, plan.owners.size)
    and are_moves(scenario, plan.owners, @moves, plan.owners.size)
}

// Whether these are the changes of owner among the first `count` districts, each once and in order.
pub spec fn are_moves(scenario: Scenario, owners: [Size], moves: [Move], count: Int) -> Bool {
  decreases count

  if count <= 0 { return moves.is_empty() }
  district = scenario.districts.get(count - 1) else return false
  owner = owners.get(count - 1) else return false
  if owner == district.owner { return are_moves(scenario, owners, moves, count - 1) }
  moves.last() is some(move)
    and move.district == district.id
    and move.from == scenario.representatives.get(district.owner)?.id
    and move.to == scenario.representatives.get(owner)?.id
    and move.accounts == district.accounts
    and are_moves(scenario, owners, moves[..moves.size - 1], count - 1)
}

// Whether these are the plan's territories, as far as its first `count` districts.
pub spec fn are_territories(
  scenario: Scenario,
  plan: Plan,
  territories: [Territory],
  count: Int,
) -> Bool {
  territories.size == scenario.representatives.size and every person, territory in territories {
    territory.representative == scenario.representatives[person].id
      and plan.workloads.get(person) == territory.hours.units
      and plan.farthest.get(person) is some(farthest)
      and territory.longest_trip == farthest.trip
      and territory.farthest == scenario.districts.get(farthest.district)?.id
      and territory.districts == ids_owned_by(scenario, plan.owners, person, count)
  }
}

pub spec fn ids_owned_by(scenario: Scenario, owners: [Size], person: Int, count: Int) -> [Id] {
  decreases count

  if count <= 0 { return [] }
  before = ids_owned_by(scenario, owners, person, count - 1)
  if count <= scenario.districts.size and owners.get(count - 1) == person {
    before + [scenario.districts[count - 1].id]
  } else {
    before
  }
}

// Whether the district is listed once in this representative's territory, and in nobody else's.
pub spec fn Proposal.gives(self, district: Id, representative: Id) -> Bool {
  @territories.any(territory => territory.representative == representative)
    and every territory in @territories {
      territory.districts.count_of(district)
        == if territory.representative == representative { 1 } else { 0 }
    }
}

// Whether the longest trip that's shown for this representative is within a limit.
pub spec fn Proposal.keeps_limit(self, representative: Id, max_trip: Int) -> Bool {
  every territory in @territories {
    territory.representative != representative or territory.longest_trip <= max_trip
  }
}

// Each district has exactly one representative, by the ids that a manager reads.
pub proof fn gives_each_district_to_its_owner(proposal: Proposal, scenario: Scenario, plan: Plan) {
  claim if proposal.shows(scenario, plan) and plan.is_valid(scenario) {
    every at, district in scenario.districts {
      proposal.gives(district.id, scenario.representatives[plan.owners[at]].id)
    }
  }

  prove every at, district in scenario.districts {
    every person in 0..scenario.representatives.size {
      ids_owned_by(scenario, plan.owners, person, scenario.districts.size).count_of(district.id)
        == if plan.owners.get(at) == person { 1 } else { 0 }
    }
  } by {
    listed_once(scenario, plan.owners, person, at, scenario.districts.size)
  }
}

proof fn listed_once(scenario: Scenario, owners: [Size], person: Int, at: Size, count: Size) {
  require at < scenario.districts.size, count <= scenario.districts.size
  claim ids_owned_by(scenario, owners, person, count).count_of(scenario.districts[at].id)
    == if at < count and owners.get(at) == person { 1 } else { 0 }

  if count > 0 { listed_once(scenario, owners, person, at, count - 1) }
}

pub fn describe(call: Id, number: Int, scenario: Scenario, plan: Plan) -> Proposal {
  require plan.owners.size == scenario.districts.size
  claim result.call == call and result.number == number and result.shows(scenario, plan)

  // A manager who carries out the moves disrupts no more customers than the proposal says.
  claim if plan.is_valid(scenario) {
    result.moves.sum(move => move.accounts) == result.accounts_moved
      and result.moves.size == plan.districts_moved
  }

  claim if plan.is_todays(scenario) { result.moves.is_empty() }

  people = scenario.representatives
  var moves = List<Move>()
  var territories = List.filled_by(people.size, at => Territory {
    representative: people[at].id,
    hours: Hours.units(plan.workloads[at]),
    longest_trip: plan.farthest[at].trip,
    farthest: scenario.districts[plan.farthest[at].district].id,
    districts: [],
  })

  for at, district in scenario.districts {
    invariant are_territories(scenario, plan, territories, at)
    invariant are_moves(scenario, plan.owners, moves, at)
    invariant moves.sum(move => move.accounts) == moved_accounts(scenario, plan.owners, at)
    invariant moves.size == moved_districts(scenario, plan.owners, at)

    owner = plan.owners[at]
    territories[owner].districts.push(district.id)
    if owner == district.owner { continue }
    moves.push(Move {
      district: district.id,
      from: people[district.owner].id,
      to: people[owner].id,
      accounts: district.accounts,
    })
  }

  Proposal {
    call,
    number,
    imbalance_hours: plan.imbalance(),
    accounts_moved: plan.accounts_moved,
    moves,
    territories,
  }
}
