// What a manager asks about: the districts, who has them today, and how much may change.
// Districts and representatives have ids on the wire, and go by their positions everywhere else.
import json { Json }
import ./travel { GivenTravel, Travel }
import ./trips { TripLimit }
import ./valid_input { are_distinct, has_known_neighbors, is_valid_today, leads_home }

const max_districts = 50_000
const max_representatives = 1_000
const max_listed_neighbors = 1_000_000

pub type Id = Text
  where 1 <= it.size <= 64 and it.bytes.all(byte => byte >= ' '),
    "must be 1 to 64 bytes, with no control characters"

pub type Hours = Decimal(2)
pub type VisitHours = Hours where 0 <= it <= 1_000_000
pub type Accounts = Int where 0 <= it <= 1_000_000
pub type Percent = Decimal(2) where 0 <= it <= 100

pub data DistrictInput is Json {
  id: Id,
  neighbors: List<Id>,
  travel: List<GivenTravel>? = none,
  hours: VisitHours,
  accounts: Accounts = 1,
  owner: Id,
}

pub data RepresentativeInput is Json { id: Id, home: Id, max_trip: TripLimit? = none }

pub data District {
  id: Id,
  neighbors: List<Size>,
  travel: List<Travel>,  // to each of the neighbors
  hours: VisitHours,
  accounts: Accounts,
  owner: Size,  // who has it today
} where travel.size == neighbors.size

// A call begins with these limits, and keeps its own from there.
pub data Representative { id: Id, home: Size, starting_limit: TripLimit? }

pub type Scenario {
  pub readonly districts: List<District>,
  pub readonly representatives: List<Representative>,
  pub readonly max_accounts_moved: Size,
  pub readonly tolerance: Hours,  // an imbalance up to this counts as even
  pub readonly district_positions: Map<Text, Size>,
  pub readonly representative_positions: Map<Text, Size>,
}
  // An id leads to the one district or representative that has it.
  claim every at, district in @districts { @district_positions.get(district.id) == at }
  claim every id, at in @district_positions { at < @districts.size and @districts[at].id == id }
  claim every at, person in @representatives { @representative_positions.get(person.id) == at }
  claim every id, at in @representative_positions {
    at < @representatives.size and @representatives[at].id == id
  }
  claim every district in @districts { district.owner < @representatives.size }
  claim every person in @representatives { person.home < @districts.size }

// Whether these are the districts and representatives that the manager sent, in the same order.
pub spec fn Scenario.is_as_sent(
  self,
  districts: [DistrictInput],
  representatives: [RepresentativeInput],
) -> Bool {
  @districts.size == districts.size
    and @representatives.size == representatives.size
    and every at, sent in districts {
      district = @districts[at]
      district.id == sent.id
        and district.hours == sent.hours
        and district.accounts == sent.accounts
        and @representatives[district.owner].id == sent.owner
        and are_borders(districts, at, district.neighbors)
        and every side, there in district.neighbors {
          travel.takes(districts, at, there, district.travel[side])
        }
    }
    and every at, sent in representatives {
      person = @representatives[at]
      person.id == sent.id and @districts[person.home].id == sent.home
    }
}

pub spec fn are_borders(districts: [DistrictInput], here: Int, neighbors: [Size]) -> Bool {
  every there: Size {
    neighbors.has(there) == (lists(districts, here, there) or lists(districts, there, here))
  }
}

// Whether the district at one position names the one at another as its neighbor.
pub spec fn lists(districts: [DistrictInput], here: Int, there: Int) -> Bool {
  0 <= here < districts.size
    and 0 <= there < districts.size
    and districts[here].neighbors.has(districts[there].id)
}

// Whether each person starts with their own limit, or else with the one for everyone.
pub spec fn Scenario.has_limits_as_sent(
  self,
  representatives: [RepresentativeInput],
  max_trip: TripLimit?,
) -> Bool {
  @representatives.size == representatives.size and every at, sent in representatives {
    @representatives[at].starting_limit
      == if sent.max_trip is none { max_trip } else { sent.max_trip }
  }
}

// Whether the tolerance is this share of the mean workload, rounded down to a hundredth of an hour.
pub spec fn Scenario.tolerates(self, share: Percent) -> Bool {
  total = @districts.sum(district => district.hours.units)
  @representatives.size > 0
    and @tolerance.units == total * share.units / (10_000 * @representatives.size)
}

// Who has a district today, by ids.
pub spec fn Scenario.owner_id(self, district: Id) -> Id? {
  at = try @district_positions.get(district)
  @representatives[@districts[at].owner].id
}

pub data InvalidScenario { reason: Text }

pub fn Scenario.new(
  districts: [DistrictInput],
  representatives: [RepresentativeInput],
  max_accounts_moved: Size,
  tolerance_percent: Percent = 0,
  max_trip: TripLimit? = none,
) -> Scenario {
  claim if succeeds {
    result.is_as_sent(districts, representatives)
      and result.max_accounts_moved == max_accounts_moved
      and result.tolerates(tolerance_percent)
      and result.has_limits_as_sent(representatives, max_trip)
  }

  claim if is_valid_today(districts, representatives) { succeeds }

  check_sizes(districts, representatives)
  district_positions = positions("district", districts.map(district => district.id))
  representative_positions = positions("representative", representatives.map(person => person.id))
  _ = positions("home", representatives.map(person => person.home))

  owners = districts.map(district => {
    representative_positions.get(district.owner)
      else refuse("district {district.id} has an unknown owner, {district.owner}")
  })

  borders = find_borders(districts, district_positions)
  times = travel.find_times(districts, district_positions, borders)
  numbered = List.filled_by(districts.size, at => District {
    id: districts[at].id,
    neighbors: borders[at],
    travel: times[at],
    hours: districts[at].hours,
    accounts: districts[at].accounts,
    owner: owners[at],
  })

  people = representatives.map(person => Representative {
    id: person.id,
    home: district_positions.get(person.home)
      else refuse("representative {person.id} has an unknown home, {person.home}"),
    starting_limit: person.max_trip else max_trip,
  })

  is_reached = reach_from_homes(numbered, people)
  prove every at in 0..districts.size {
    every steps: Size {
      if leads_home(districts, representatives, at, steps) { is_reached[at] }
    }
  } by {
    valid_input.is_no_island(districts, representatives, is_reached, at, steps)
  }

  if is_reached.find(false) is some(island) {
    refuse("district {districts[island].id} can't be reached from any home")
  }

  tolerance = share_of_mean_workload(numbered, people.size, tolerance_percent)
  Scenario {
    districts: numbered,
    representatives: people,
    max_accounts_moved,
    tolerance,
    district_positions,
    representative_positions,
  }
}

// Returns each district's neighbors. A border that either side lists runs both ways.
fn find_borders(districts: [DistrictInput], positions: Map<Text, Size>) -> List<List<Size>> {
  proved require every at, district in districts { positions.get(district.id) == at }
  proved require every id, at in positions { at < districts.size and districts[at].id == id }
  claim if has_known_neighbors(districts) { succeeds }
  claim if succeeds {
    result.size == districts.size
      and every here, neighbors in result { are_borders(districts, here, neighbors) }
  }

  var borders = List.filled(districts.size, List<Size>())
  for here, district in districts {
    for count, id in district.neighbors {
      invariant every a, neighbors in borders {
        every b: Size {
          neighbors.has(b)
            == (a < here and lists(districts, a, b)
              or b < here and lists(districts, b, a)
              or a == here
                and b < districts.size
                and district.neighbors[..count].has(districts[b].id)
              or b == here and district.neighbors[..count].has(districts[a].id))
        }
      }

      there = positions.get(id) else refuse("district {district.id} has an unknown neighbor, {id}")
      if there == here { refuse("district {id} lists itself as a neighbor") }
      borders[here].push(there)
      borders[there].push(here)
    }
  }

  borders.map(neighbors => without_repeats(neighbors))
}

fn without_repeats(take neighbors: List<Size>) -> List<Size> {
  claim every district: Size { result.has(district) == neighbors.has(district) }

  neighbors.sort()
  neighbors.dedup()
  neighbors
}

fn share_of_mean_workload(districts: [District], people: Size, share: Percent) -> Hours {
  total: Hours = districts.sum(district => district.hours)
  total.mul_div(share.units, 100 * 100 * people, :down) else panic("a share is at most the total")
}

pub fn Scenario.todays_owners(self) -> List<Size> { @districts.map(district => district.owner) }

pub fn Scenario.starting_limits(self) -> List<TripLimit?> {
  @representatives.map(person => person.starting_limit)
}

fn check_sizes(districts: [DistrictInput], representatives: [RepresentativeInput]) {
  if not 1 <= districts.size <= max_districts {
    refuse("there must be 1 to {max_districts} districts")
  }

  if not 1 <= representatives.size <= max_representatives {
    refuse("there must be 1 to {max_representatives} representatives")
  }

  if districts.sum(district => district.neighbors.size) > max_listed_neighbors {
    refuse("at most {max_listed_neighbors} neighbors may be listed in all")
  }
}

// Marks the districts that can be reached from some home, through anyone's territory.
fn reach_from_homes(districts: [District], people: [Representative]) -> List<Bool> {
  claim result.size == districts.size and every person in people { result.get(person.home) == true }
  claim every at, district in districts {
    if result[at] {
      every neighbor in district.neighbors { result.get(neighbor) == true }
    }
  }

  var is_reached = List.filled(districts.size, false), pending = people.map(person => person.home)
  while pending.pop() is some(next) {
    invariant every person in people {
      is_reached.get(person.home) == true or pending.has(person.home)
    }

    invariant every at, district in districts {
      if is_reached[at] {
        every neighbor in district.neighbors {
          is_reached.get(neighbor) == true or pending.has(neighbor)
        }
      }
    }

    if is_reached[next] { continue }
    is_reached[next] = true
    pending.extend(districts[next].neighbors)
  }

  is_reached
}

// Returns each id's position in the list, and refuses one that's repeated.
fn positions(kind: Str, ids: [Id]) -> Map<Text, Size> {
  claim succeeds == are_distinct(ids)
  claim if succeeds {
    every at, id in ids { result.get(id) == at }
      and every id, at in result { at < ids.size and ids[at] == id }
  }

  var found = Map<Text, Size>()
  for position, id in ids {
    invariant every at in 0..position { found.get(ids[at]) == at }
    invariant every known, at in found { at < position and ids[at] == known }

    if found.has(id) { refuse("{kind} {id} is listed twice") }
    found[id] = position
  }

  found
}

pub fn refuse(reason: Str) -> never { fail InvalidScenario { reason } }
