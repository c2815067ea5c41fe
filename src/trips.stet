// How far each district is from its representative's home, staying inside that territory.
import ./scenario { Scenario }

pub const highest_limit = 1_000_000_000  // which is more than any trip

pub type TripLimit = Int where 0 <= it <= highest_limit

// A territory's farthest district, and the trip to it.
pub data Farthest { district: Size, trip: Int }

// Whether a district's owner can get there from home in at most this much travel, and never leave
// their own territory.
pub spec fn is_within(scenario: Scenario, owners: [Size], district: Int, time: Int) -> Bool {
  decreases time

  owner = owners.get(district) else return false
  if time < 0 { return false }
  if scenario.representatives.get(owner)?.home == district { return true }
  any previous, from in scenario.districts {
    owners.get(previous) == owner and any side, next in from.neighbors {
      next == district and is_within(scenario, owners, previous, time - from.travel[side])
    }
  }
}

pub spec fn is_trip(scenario: Scenario, owners: [Size], district: Int, trip: Int) -> Bool {
  is_within(scenario, owners, district, trip) and every time: Int {
    if is_within(scenario, owners, district, time) { trip <= time }
  }
}

// No district of this person's has a longer trip, and those that are listed earlier have shorter.
pub spec fn is_farthest(
  scenario: Scenario,
  owners: [Size],
  person: Int,
  farthest: Farthest,
) -> Bool {
  owners.get(farthest.district) == person
    and is_trip(scenario, owners, farthest.district, farthest.trip)
    and every other, owner in owners {
      owner != person or any time: Int {
        is_within(scenario, owners, other, time)
          and if other < farthest.district { time < farthest.trip } else { time <= farthest.trip }
      }
    }
}

pub spec fn are_farthest(scenario: Scenario, owners: [Size], farthest: [Farthest]) -> Bool {
  farthest.size == scenario.representatives.size
    and every person, each in farthest { is_farthest(scenario, owners, person, each) }
}

// Whether everyone who has a limit can get to each of their districts within it.
pub spec fn keeps_limits(scenario: Scenario, limits: [TripLimit?], owners: [Size]) -> Bool {
  limits.size == scenario.representatives.size and every district, owner in owners {
    if limits.get(owner) is some(some(limit)) { is_within(scenario, owners, district, limit) }
  }
}

pub fn allows(limit: TripLimit?, trip: Int) -> Bool { trip <= (limit else return true) }

pub fn is_anyone_limited(limits: [TripLimit?]) -> Bool { limits.any(limit => limit is not none) }

// A district that a search has reached, and how long that took.
pub data Visit { district: Size, trip: Int }

pub fn is_sooner(first: Visit, second: Visit) -> Bool { first.trip < second.trip }

// Returns each district's trip. It's none for a district that's cut off.
pub fn measure(scenario: Scenario, owners: [Size]) -> List<Int?> {
  // Taking one territory at a time keeps the queue short, and its districts in the cache.
  var trips = List<Int?>.filled(owners.size, none)
  for position, person in scenario.representatives {
    if owners[person.home] == position { measure_from(scenario, owners, person.home, edit trips) }
  }

  trips
}

// This is Dijkstra's algorithm.
fn measure_from(scenario: Scenario, owners: [Size], home: Size, edit trips: List<Int?>) {
  var queue = Heap<Visit>()
  trips[home] = 0
  queue.push(Visit { district: home, trip: 0 }, is_sooner)
  while queue.pop(is_sooner) is some(visit) {
    if trips[visit.district] != visit.trip { continue }
    from = scenario.districts[visit.district]
    for side, next in from.neighbors {
      if owners[next] != owners[visit.district] { continue }
      trip = visit.trip + from.travel[side]
      if trips[next] is some(known) and known <= trip { continue }
      trips[next] = trip
      queue.push(Visit { district: next, trip }, is_sooner)
    }
  }
}

// The territories have to be connected.
pub fn find_farthest(scenario: Scenario, owners: [Size]) -> List<Farthest> {
  var farthest = scenario.representatives.map(person => Farthest { district: person.home, trip: 0 })
  for district, found in measure(scenario, owners) {
    trip = found else panic("each district has a way home")
    owner = owners[district]
    if trip > farthest[owner].trip { farthest[owner] = Farthest { district, trip } }
  }

  farthest
}

pub data Overrun { district: Size, trip: Int, limit: TripLimit }

// Returns the district that's furthest over its owner's limit, if any is.
pub fn worst_overrun(scenario: Scenario, limits: [TripLimit?], owners: [Size]) -> Overrun? {
  var overruns = List<Overrun>()
  for district, found in measure(scenario, owners) {
    if found is some(trip) and limits[owners[district]] is some(limit) and trip > limit {
      overruns.push(Overrun { district, trip, limit })
    }
  }

  overruns.min_by(overrun => (overrun.limit - overrun.trip, overrun.district))
}
