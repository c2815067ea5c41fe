// What a manager asks about: the districts, who has them today, and how much may change.
// Districts and representatives have ids on the wire, and go by their positions everywhere else.
import graph { Graph }
import json { Json }

const max_districts = 50_000
const max_representatives = 1_000
const max_listed_neighbors = 1_000_000

pub type Id = Text
  where 1 <= it.size <= 64 and it.bytes.all(byte => byte >= ' '),
    "must be 1 to 64 bytes, with no control characters"

pub type Hours = Decimal(2)
pub type VisitHours = Hours where 0 <= it <= 1_000_000
pub type Accounts = Int where 0 <= it <= 1_000_000
pub type Percent = Decimal(2) where 0 <= it <= 100

pub data DistrictInput is Json {
  id: Id,
  neighbors: List<Id>,
  hours: VisitHours,
  accounts: Accounts = 1,
  owner: Id,
}

pub data RepresentativeInput is Json { id: Id, home: Id }

pub data District {
  id: Id,
  neighbors: List<Size>,
  hours: VisitHours,
  accounts: Accounts,
  owner: Size,  // who has it today
}

pub data Representative { id: Id, home: Size }

pub type Scenario {
  pub readonly districts: List<District>,
  pub readonly representatives: List<Representative>,
  pub readonly max_accounts_moved: Size,
  pub readonly tolerance: Hours,  // an imbalance up to this counts as even
  pub readonly district_positions: Map<Text, Size>,
  pub readonly representative_positions: Map<Text, Size>,
}

pub data InvalidScenario { reason: Text }

pub fn Scenario.new(
  districts: [DistrictInput],
  representatives: [RepresentativeInput],
  max_accounts_moved: Size,
  tolerance_percent: Percent = 0,
) -> Scenario {
  check_sizes(districts, representatives)
  district_positions = positions("district", districts.map(district => district.id))
  representative_positions = positions("representative", representatives.map(person => person.id))
  _ = positions("home", representatives.map(person => person.home))

  var numbered = districts.map(district => District {
    id: district.id,
    neighbors: [],
    hours: district.hours,
    accounts: district.accounts,
    owner: representative_positions.get(district.owner)
      else refuse("district {district.id} has an unknown owner, {district.owner}"),
  })

  // A border that either side lists runs both ways.
  for here, district in districts {
    for id in district.neighbors {
      there = district_positions.get(id)
        else refuse("district {district.id} has an unknown neighbor, {id}")
      if there == here { refuse("district {id} lists itself as a neighbor") }
      numbered[here].neighbors.push(there)
      numbered[there].neighbors.push(here)
    }
  }

  for edit district in numbered {
    district.neighbors.sort()
    district.neighbors.dedup()
  }

  people = representatives.map(person => Representative {
    id: person.id,
    home: district_positions.get(person.home)
      else refuse("representative {person.id} has an unknown home, {person.home}"),
  })

  check_for_islands(numbered, people)
  tolerance = share_of_mean_workload(numbered, people.size, tolerance_percent)
  Scenario {
    districts: numbered,
    representatives: people,
    max_accounts_moved,
    tolerance,
    district_positions,
    representative_positions,
  }
}

fn share_of_mean_workload(districts: [District], people: Size, share: Percent) -> Hours {
  total: Hours = districts.sum(district => district.hours)
  total.mul_div(share.units, 100 * 100 * people, :down) else panic("a share is at most the total")
}

pub fn Scenario.todays_owners(self) -> List<Size> { @districts.map(district => district.owner) }

fn check_sizes(districts: [DistrictInput], representatives: [RepresentativeInput]) {
  if not 1 <= districts.size <= max_districts {
    refuse("there must be 1 to {max_districts} districts")
  }

  if not 1 <= representatives.size <= max_representatives {
    refuse("there must be 1 to {max_representatives} representatives")
  }

  if districts.sum(district => district.neighbors.size) > max_listed_neighbors {
    refuse("at most {max_listed_neighbors} neighbors may be listed in all")
  }
}

fn check_for_islands(districts: [District], representatives: [Representative]) {
  borders = Graph.of(districts, (edges, district) => {
    for neighbor in district.neighbors { edges.add(neighbor) }
  })

  // allow(slow-guard): it runs once for each scenario
  if borders.reached(representatives.map(person => Int(person.home))).find(false) is some(island) {
    refuse("district {districts[island].id} can't be reached from any home")
  }
}

// Returns each id's position in the list, and refuses one that's repeated.
fn positions(kind: Str, ids: [Id]) -> Map<Text, Size> {
  var found = Map<Text, Size>()
  for position, id in ids {
    if found.has(id) { refuse("{kind} {id} is listed twice") }
    found[id] = position
  }

  found
}

fn refuse(reason: Str) -> never { fail InvalidScenario { reason } }
