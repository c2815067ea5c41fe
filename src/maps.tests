// Scenarios for the tests, and a slow statement of the rules that shares nothing with plan.stet.
import random
import ./scenario { DistrictInput, Hours, RepresentativeInput, Scenario }
import ./travel { GivenTravel }
import ./trips { TripLimit }

// A grid in which each letter is a district's owner (a is 0, b is 1 and so on), and a capital is a
// home. A district's id is its position, row by row. Each has one hour and one account.
pub fn grid(rows: [Str], allowance: Size) -> Scenario {
  weighted_grid(rows, allowance, _ => (100, 1))
}

// `weigh` gives a district's hundredths of an hour and its accounts.
pub fn weighted_grid(rows: [Str], allowance: Size, weigh: fn(Int) -> (Int, Int)) -> Scenario {
  width = rows[0].size
  var districts = List<DistrictInput>(), people = List<RepresentativeInput>()
  for at, letter in rows.join("").bytes {
    owner = "{Char(letter.lower_ascii())}"
    (hours, accounts) = weigh(at)
    var district = DistrictInput {
      id: "{at}",
      neighbors: [],
      hours: Hours.units(hours),
      accounts,
      owner,
    }

    if at % width > 0 { district.neighbors.push("{at - 1}") }
    if at >= width { district.neighbors.push("{at - width}") }
    districts.push(district)
    if letter is 'A'..='Z' { people.push(RepresentativeInput { id: owner, home: "{at}" }) }
  }

  people.sort_by(person => person.id[..])
  Scenario(districts, people, allowance) catch e { panic("{e.reason}") }
}

// Reads owners that are drawn as for `grid`.
pub fn drawn(rows: [Str]) -> List<Size> {
  rows.join("").bytes.map(letter => Size(letter.lower_ascii() - 'a'))
}

pub fn no_pins(scenario: Scenario) -> List<Size?> { List.filled(scenario.districts.size, none) }

// An irregular map of up to eight districts and three representatives, which obeys the rules today.
// It may have islands, dead ends, and districts with no hours or no accounts.
pub fn small_map(seed: Int, allowance: Size? = none) -> Scenario {
  var rng = random.new(seed), districts = List<DistrictInput>()
  people = 1 + rng.below(3)
  for at in 0..people + rng.below(6) {
    hours = Hours.units(rng.below(10) * 125)
    var district = DistrictInput {
      id: "{at}",
      neighbors: [],
      hours,
      accounts: rng.below(4),
      owner: "r{at}",
    }

    if at >= people {
      parent = districts[rng.below(at)]
      district.owner = parent.owner
      district.neighbors.push(parent.id)
    }

    for other in 0..at {
      if rng.chance(0.3) { district.neighbors.push("{other}") }
    }

    districts.push(district)
  }

  allowed = allowance else rng.below(10)
  for edit district in districts {
    district.travel = district.neighbors.map(_ => GivenTravel(1 + rng.below(4)))
  }

  representatives = List.filled_by(people, at => RepresentativeInput { id: "r{at}", home: "{at}" })
  Scenario(districts, representatives, allowed) catch e { panic("{e.reason}") }
}

// The same map, with other owners today and another allowance.
pub fn with_owners(scenario: Scenario, owners: [Size], allowance: Size) -> Scenario {
  districts = List.filled_by(owners.size, at => {
    district = scenario.districts[at]
    DistrictInput {
      id: district.id,
      neighbors: district.neighbors.map(next => scenario.districts[next].id),
      travel: district.travel.map(time => GivenTravel(time)),
      hours: district.hours,
      accounts: district.accounts,
      owner: scenario.representatives[owners[at]].id,
    }
  })

  people = scenario.representatives.map(person => {
    RepresentativeInput { id: person.id, home: scenario.districts[person.home].id }
  })

  Scenario(districts, people, allowance) catch e { panic("{e.reason}") }
}

// Every way to give each district an owner, whether or not it obeys the rules.
pub fn every_assignment(scenario: Scenario) -> List<List<Size>> {
  people = scenario.representatives.size
  List.filled_by(people.pow(scenario.districts.size), number => {
    List.filled_by(scenario.districts.size, at => Size(number / people.pow(at) % people))
  })
}

pub fn obeys_rules(scenario: Scenario, pins: [Size?], owners: [Size]) -> Bool {
  if owners.size != scenario.districts.size { return false }
  var joined = Set<Int>(), moved = 0
  for at, person in scenario.representatives {
    if owners[person.home] != at { return false }
    joined.add(person.home)
  }

  for at, district in scenario.districts {
    if pins[at] is some(person) and owners[at] != person { return false }
    if owners[at] != district.owner { moved += district.accounts }
  }

  loop {
    size_before = joined.size
    for at, district in scenario.districts {
      if district.neighbors.any(next => joined.has(next) and owners[next] == owners[at]) {
        joined.add(at)
      }
    }

    if joined.size == size_before { break }
  }

  joined.size == owners.size and moved <= scenario.max_accounts_moved
}

// Each district's trip, which is over any limit if it's cut off.
pub fn slow_trips(scenario: Scenario, owners: [Size]) -> List<Int> {
  var found = List.filled_by(owners.size, at => {
    if scenario.representatives[owners[at]].home == at { 0 } else { 1 << 40 }
  })

  loop {
    before = copy found
    for at, district in scenario.districts {
      for side, next in district.neighbors {
        if owners[next] == owners[at] {
          found[at] = min(found[at], found[next] + district.travel[side])
        }
      }
    }

    if found == before { return found }
  }
}

pub fn keeps_limits(scenario: Scenario, limits: [TripLimit?], owners: [Size]) -> Bool {
  for at, trip in slow_trips(scenario, owners) {
    if limits[owners[at]] is some(limit) and trip > limit { return false }
  }

  true
}

// Limits that today's territories keep, with little or nothing to spare. A few people have none.
pub fn limits_near_today(scenario: Scenario, edit rng: random.Rng) -> List<TripLimit?> {
  var longest = List.filled(scenario.representatives.size, 0)
  for at, trip in slow_trips(scenario, scenario.todays_owners()) {
    owner = scenario.districts[at].owner
    longest[owner] = max(longest[owner], trip)
  }

  longest.map(trip => if rng.chance(0.2) { none } else { TripLimit.of(trip + rng.below(5)) })
}
