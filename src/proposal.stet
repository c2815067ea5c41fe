// A plan as a manager sees it, with ids in place of positions.
import json { Json }
import ./plan { Plan }
import ./scenario { Hours, Id, Scenario }

pub data Proposal is Json {
  call: Id,
  number: Int,
  imbalance_hours: Hours,
  accounts_moved: Int,
  moves: List<Move>,
  territories: List<Territory>,
}

pub data Move { district: Id, from: Id, to: Id, accounts: Int }
pub data Territory { representative: Id, hours: Hours, districts: List<Id> }

pub fn describe(call: Id, number: Int, scenario: Scenario, plan: Plan) -> Proposal {
  claim result.accounts_moved == plan.accounts_moved

  people = scenario.representatives
  var moves = List<Move>()
  var territories = List.filled_by(people.size, at => Territory {
    representative: people[at].id,
    hours: Hours.units(plan.workloads[at]),
    districts: [],
  })

  for at, district in scenario.districts {
    owner = plan.owners[at]
    territories[owner].districts.push(district.id)
    if owner == district.owner { continue }
    moves.push(Move {
      district: district.id,
      from: people[district.owner].id,
      to: people[owner].id,
      accounts: district.accounts,
    })
  }

  Proposal {
    call,
    number,
    imbalance_hours: plan.imbalance(),
    accounts_moved: plan.accounts_moved,
    moves,
    territories,
  }
}
