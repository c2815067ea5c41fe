// The rules that a proposal has to obey, and the check that decides whether it does. Other code may
// suggest any owners that it likes, but only `check` turns them into a Plan.
import ./scenario { Hours, Scenario }
import ./trips { Farthest, TripLimit, are_farthest, keeps_limits }

pub type Plan {
  pub readonly owners: List<Size>,        // each district's representative
  pub readonly workloads: List<Int>,      // each representative's hours, in hundredths
  pub readonly farthest: List<Farthest>,  // in each territory
  pub readonly accounts_moved: Int,
  pub readonly districts_moved: Int,
}

// Pins and limits are left to `honors` and `keeps_limits`, since they change while a plan is kept.
pub spec fn Plan.is_valid(self, scenario: Scenario) -> Bool {
  obeys_rules(scenario, @owners)
    and @accounts_moved == moved_accounts(scenario, @owners, @owners.size)
    and @districts_moved == moved_districts(scenario, @owners, @owners.size)
    and are_workloads(scenario, @owners, @workloads)
    and are_farthest(scenario, @owners, @farthest)
}

pub spec fn obeys_rules(scenario: Scenario, owners: [Size]) -> Bool {
  has_one_owner_each(scenario, owners)
    and keeps_homes(scenario, owners)
    and is_connected(scenario, owners)
    and moved_accounts(scenario, owners, owners.size) <= scenario.max_accounts_moved
}

pub spec fn obeys_rules_today(scenario: Scenario, limits: [TripLimit?]) -> Bool {
  today = scenario.districts.map(district => district.owner)
  obeys_rules(scenario, today) and keeps_limits(scenario, limits, today)
}

pub spec fn Plan.is_todays(self, scenario: Scenario) -> Bool {
  @owners == scenario.districts.map(district => district.owner)
}

pub spec fn has_one_owner_each(scenario: Scenario, owners: [Size]) -> Bool {
  owners.size == scenario.districts.size
    and every owner in owners { owner < scenario.representatives.size }
}

pub spec fn keeps_homes(scenario: Scenario, owners: [Size]) -> Bool {
  every position, person in scenario.representatives { owners.get(person.home) == position }
}

pub spec fn is_connected(scenario: Scenario, owners: [Size]) -> Bool {
  every district, owner in owners {
    any steps: Int { can_reach(scenario, owners, owner, district, steps) }
  }
}

// Whether a representative can get from home to a district, crossing at most `steps` borders and
// never leaving their own territory.
pub spec fn can_reach(
  scenario: Scenario,
  owners: [Size],
  person: Int,
  district: Size,
  steps: Int,
) -> Bool {
  decreases steps

  if owners.get(district) != person { return false }
  if scenario.representatives.get(person)?.home == district { return true }
  steps > 0 and any previous in 0..scenario.districts.size {
    scenario.districts[previous].neighbors.has(district)
      and can_reach(scenario, owners, person, previous, steps - 1)
  }
}

pub spec fn honors(pins: [Size?], owners: [Size]) -> Bool {
  pins.size == owners.size
    and every district, pin in pins { pin is none or pin == owners[district] }
}

// The accounts in the first `count` districts that aren't with today's owner.
pub spec fn moved_accounts(scenario: Scenario, owners: [Size], count: Int) -> Int {
  range_list(0, count).sum(at => {
    if scenario.districts.get(at) is some(district) and owners.get(at) != district.owner {
      district.accounts
    } else {
      0
    }
  })
}

pub spec fn moved_districts(scenario: Scenario, owners: [Size], count: Int) -> Int {
  range_list(0, count).count(at => {
    scenario.districts.get(at) is some(district) and owners.get(at) != district.owner
  })
}

pub spec fn are_workloads(scenario: Scenario, owners: [Size], workloads: [Int]) -> Bool {
  workloads.size == scenario.representatives.size and every person, hours in workloads {
    hours == workload(scenario, owners, person, owners.size)
  }
}

// A representative's hours in the first `count` districts, in hundredths.
pub spec fn workload(scenario: Scenario, owners: [Size], person: Int, count: Int) -> Int {
  range_list(0, count).sum(at => {
    if scenario.districts.get(at) is some(district) and owners.get(at) == person {
      district.hours.units
    } else {
      0
    }
  })
}

// Returns none if these owners break a rule.
pub fn check(
  scenario: Scenario,
  pins: [Size?],
  limits: [TripLimit?],
  take owners: List<Size>,
) -> Plan? {
  claim if result is some(plan) { plan.owners == owners and plan.is_valid(scenario) }
  claim (result is not none)
    == (obeys_rules(scenario, owners)
      and honors(pins, owners)
      and keeps_limits(scenario, limits, owners))

  if owners.size != scenario.districts.size or not keeps_pins(pins, owners) { return none }
  if owners.any(owner => owner >= scenario.representatives.size) { return none }
  for position, person in scenario.representatives {
    if owners[person.home] != position { return none }
  }

  if steps_from_home(scenario, owners).any(steps => steps is none) { return none }
  accounts_moved = count_accounts_moved(scenario, owners)
  if accounts_moved > scenario.max_accounts_moved { return none }

  workloads = add_up_workloads(scenario, owners)
  districts_moved = count_districts_moved(scenario, owners)
  farthest = trips.find_farthest(scenario, owners)
  proof trips.farthest_decide(scenario, limits, owners, farthest)
  checked = Plan { owners, workloads, farthest, accounts_moved, districts_moved }
  if checked.is_within(limits) { checked } else { none }
}

pub fn Plan.is_within(self, limits: [TripLimit?]) -> Bool {
  claim result == trips.are_allowed(limits, @farthest)

  if limits.size != @farthest.size { return false }
  for person, farthest in @farthest {
    if not trips.allows(limits[person], farthest.trip) { return false }
  }

  true
}

pub fn keeps_pins(pins: [Size?], owners: [Size]) -> Bool {
  claim result == honors(pins, owners)

  if pins.size != owners.size { return false }
  for district, pin in pins {
    if pin is some(person) and owners[district] != person { return false }
  }

  true
}

// Returns how far each district is from its owner's home, within that territory. It's none for a
// district that's cut off.
pub fn steps_from_home(scenario: Scenario, owners: [Size]) -> List<Size?> {
  claim are_reached(scenario, owners, result)
  claim if is_connected(scenario, owners) {
    every found in result { found is not none }
  }

  var steps = List<Size?>.filled(owners.size, none), queue = Deque<Size>()
  for position, person in scenario.representatives {
    if owners[person.home] != position { continue }
    steps[person.home] = 0
    queue.push_back(person.home)
  }

  while queue.pop_front() is some(district) {
    invariant has_homes(scenario, owners, steps)
    invariant every at, found in steps {
      found is none or queue.items().has(at) or has_neighbors(scenario, owners, steps, at)
    }

    distance = steps[district] else panic("a district is reached before it's queued")
    for count, neighbor in scenario.districts[district].neighbors {
      invariant every at, found in steps {
        found is none
          or at == district
          or queue.items().has(at)
          or has_neighbors(scenario, owners, steps, at)
      }

      invariant every next in scenario.districts[district].neighbors[..count] {
        owners.get(next) != owners[district] or steps[next] is not none
      }

      if owners[neighbor] != owners[district] or steps[neighbor] is not none { continue }
      steps[neighbor] = distance + 1
      queue.push_back(neighbor)
    }
  }

  prove every district, owner in owners {
    every limit: Int {
      if can_reach(scenario, owners, owner, district, limit) { steps[district] is not none }
    }
  } by {
    misses_nothing(scenario, owners, steps, district, limit)
  }

  steps
}

spec fn has_homes(scenario: Scenario, owners: [Size], steps: [Size?]) -> Bool {
  steps.size == owners.size and every position, person in scenario.representatives {
    owners.get(person.home) != position or steps[person.home] is not none
  }
}

// Whether each neighbor of a district in the same territory has been reached.
spec fn has_neighbors(scenario: Scenario, owners: [Size], steps: [Size?], district: Int) -> Bool {
  steps.size == owners.size
    and if scenario.districts.get(district) is some(found) {
      every next in found.neighbors {
        next >= owners.size or owners[next] != owners.get(district) or steps[next] is not none
      }
    }
}

proof fn misses_nothing(
  scenario: Scenario,
  owners: [Size],
  steps: [Size?],
  district: Size,
  limit: Int,
) {
  require has_homes(scenario, owners, steps), district < owners.size
  require every at, found in steps { found is none or has_neighbors(scenario, owners, steps, at) }
  claim if can_reach(scenario, owners, owners[district], district, limit) {
    steps[district] is not none
  }

  decreases limit

  if limit > 0 {
    prove every previous in 0..owners.size {
      if can_reach(scenario, owners, owners[previous], previous, limit - 1) {
        steps[previous] is not none
      }
    } by {
      misses_nothing(scenario, owners, steps, previous, limit - 1)
    }
  }
}

pub spec fn are_reached(scenario: Scenario, owners: [Size], steps: [Size?]) -> Bool {
  steps.size == owners.size and every district, found in steps {
    if found is some(distance) {
      can_reach(scenario, owners, owners[district], district, distance)
    }
  }
}

pub fn count_accounts_moved(scenario: Scenario, owners: [Size]) -> Int {
  claim result == moved_accounts(scenario, owners, scenario.districts.size)

  var total = 0
  for at, district in scenario.districts {
    if owners[at] != district.owner { total += district.accounts }
  }

  total
}

pub fn count_districts_moved(scenario: Scenario, owners: [Size]) -> Int {
  claim result == moved_districts(scenario, owners, scenario.districts.size)

  var total = 0
  for at, district in scenario.districts {
    if owners[at] != district.owner { total += 1 }
  }

  total
}

pub fn add_up_workloads(scenario: Scenario, owners: [Size]) -> List<Int> {
  require owners.size == scenario.districts.size
  claim are_workloads(scenario, owners, result)

  var workloads = List.filled(scenario.representatives.size, 0)
  for at, district in scenario.districts {
    invariant every person, hours in workloads { hours == workload(scenario, owners, person, at) }

    workloads[owners[at]] += district.hours.units
  }

  workloads
}

// Lower is better, field by field. So balance comes first until it's within the tolerance, and from
// there no account is moved just to polish it.
pub data Score {
  excess_imbalance: Hours,
  accounts_moved: Int,
  districts_moved: Int,
  imbalance: Hours,
}

pub Score is Ordered

pub fn Score.new(
  scenario: Scenario,
  imbalance: Hours,
  accounts_moved: Int,
  districts_moved: Int,
) -> Score {
  excess_imbalance = max(imbalance - scenario.tolerance, 0)
  Score { excess_imbalance, accounts_moved, districts_moved, imbalance }
}

pub fn Plan.score(self, scenario: Scenario) -> Score {
  Score(scenario, @imbalance(), @accounts_moved, @districts_moved)
}

pub fn Plan.is_better_than(self, other: Plan, scenario: Scenario) -> Bool {
  // Balance comes first until it's within the tolerance, then accounts, and then districts.
  claim result == {
    (mine, theirs) = (@imbalance(), other.imbalance())
    if mine != theirs and max(mine, theirs) > scenario.tolerance {
      mine < theirs
    } else if @accounts_moved != other.accounts_moved {
      @accounts_moved < other.accounts_moved
    } else if @districts_moved != other.districts_moved {
      @districts_moved < other.districts_moved
    } else {
      mine < theirs
    }
  }

  @score(scenario) < other.score(scenario)
}

pub fn Plan.imbalance(self) -> Hours {
  claim is_imbalance(@workloads, result.units)

  proof spread_from_sums(@workloads, @workloads.size, @workloads.sum())
  standard_deviation(@workloads.size, @workloads.sum(), sum_of_squares(@workloads))
}

// Whether this is the standard deviation of the workloads, to the nearest hundredth of an hour.
// To stay in whole numbers, each distance from the mean is multiplied by the count.
pub spec fn is_imbalance(workloads: [Int], hundredths: Int) -> Bool {
  count = workloads.size
  is_nearest_root(hundredths, spread(workloads, count, workloads.sum()), count * count * count)
}

pub spec fn spread(workloads: [Int], count: Int, total: Int) -> Int {
  workloads.sum(hours => (count * hours - total) * (count * hours - total))
}

// Whether the square root of a fraction rounds to `root`. A half rounds up.
pub spec fn is_nearest_root(root: Int, numerator: Int, denominator: Int) -> Bool {
  root >= 0
    and (root == 0 or (2 * root - 1) * (2 * root - 1) * denominator <= 4 * numerator)
    and 4 * numerator < (2 * root + 1) * (2 * root + 1) * denominator
}

proof fn spread_from_sums(workloads: [Int], count: Int, total: Int) {
  claim spread(workloads, count, total)
    == count * count * workloads.sum(hours => hours * hours)
      - 2 * count * total * workloads.sum()
      + workloads.size * total * total
}

pub fn sum_of_squares(workloads: [Int]) -> i128 {
  claim result == workloads.sum(hours => hours * hours)

  var total: i128 = 0
  for hours in workloads { total += i128(hours) * hours }
  total
}

// Of `count` workloads, to the nearest hundredth of an hour.
pub fn standard_deviation(count: Size, sum: Int, squares: i128) -> Hours {
  claim is_nearest_root(result.units, squares * count - sum * sum, count * count)

  scaled_variance = squares * count - i128(sum) * sum
  estimate = F64(scaled_variance).sqrt() / F64(count)
  var root: Int = Size(estimate.round().to_int() else panic("a scenario has a representative"))

  // A float can round the wrong way when the answer is very near a half.
  while root > 0 and square((2 * root - 1) * count) > 4 * scaled_variance { root -= 1 }
  while square((2 * root + 1) * count) <= 4 * scaled_variance { root += 1 }
  Hours.units(root)
}

fn square(number: Int) -> i128 { i128(number) * number }
