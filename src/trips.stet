// How far each district is from its representative's home, staying inside that territory.
import ./scenario { Scenario }

pub const highest_limit = 1_000_000_000  // which is more than any trip

pub type TripLimit = Int where 0 <= it <= highest_limit

// A territory's farthest district, and the trip to it.
pub data Farthest { district: Size, trip: Int }

// Whether a district's owner can get there from home in at most this much travel, and never leave
// their own territory.
pub spec fn is_within(scenario: Scenario, owners: [Size], district: Int, time: Int) -> Bool {
  decreases time

  owner = owners.get(district) else return false
  if time < 0 { return false }
  if scenario.representatives.get(owner)?.home == district { return true }
  any previous, from in scenario.districts {
    owners.get(previous) == owner and any side, next in from.neighbors {
      next == district and is_within(scenario, owners, previous, time - from.travel[side])
    }
  }
}

proof fn more_time_is_enough(
  scenario: Scenario,
  owners: [Size],
  district: Int,
  time: Int,
  more: Int,
) {
  claim if is_within(scenario, owners, district, time) and time <= more {
    is_within(scenario, owners, district, more)
  }

  decreases time

  if time >= 0 {
    prove every previous, from in scenario.districts {
      every side in 0..from.neighbors.size {
        if is_within(scenario, owners, previous, time - from.travel[side]) and time <= more {
          is_within(scenario, owners, previous, more - from.travel[side])
        }
      }
    } by {
      more_time_is_enough(
        scenario,
        owners,
        previous,
        time - from.travel[side],
        more - from.travel[side],
      )
    }
  }
}

pub spec fn is_trip(scenario: Scenario, owners: [Size], district: Int, trip: Int) -> Bool {
  is_within(scenario, owners, district, trip) and every time: Int {
    if is_within(scenario, owners, district, time) { trip <= time }
  }
}

// No district of this person's has a longer trip, and those that are listed earlier have shorter.
pub spec fn is_farthest(
  scenario: Scenario,
  owners: [Size],
  person: Int,
  farthest: Farthest,
) -> Bool {
  owners.get(farthest.district) == person
    and is_trip(scenario, owners, farthest.district, farthest.trip)
    and every other, owner in owners {
      owner != person or any time: Int {
        is_within(scenario, owners, other, time)
          and if other < farthest.district { time < farthest.trip } else { time <= farthest.trip }
      }
    }
}

pub spec fn are_farthest(scenario: Scenario, owners: [Size], farthest: [Farthest]) -> Bool {
  farthest.size == scenario.representatives.size
    and every person, each in farthest { is_farthest(scenario, owners, person, each) }
}

// Whether everyone who has a limit can get to each of their districts within it.
pub spec fn keeps_limits(scenario: Scenario, limits: [TripLimit?], owners: [Size]) -> Bool {
  limits.size == scenario.representatives.size and every district, owner in owners {
    if limits.get(owner) is some(some(limit)) { is_within(scenario, owners, district, limit) }
  }
}

pub spec fn are_allowed(limits: [TripLimit?], farthest: [Farthest]) -> Bool {
  limits.size == farthest.size and every person, limit in limits {
    if limit is some(most) { farthest[person].trip <= most }
  }
}

// A plan keeps the limits just when its longest trips do, so it needn't be measured again.
pub proof fn farthest_decide(
  scenario: Scenario,
  limits: [TripLimit?],
  owners: [Size],
  farthest: [Farthest],
) {
  require are_farthest(scenario, owners, farthest)
  claim keeps_limits(scenario, limits, owners) == are_allowed(limits, farthest)

  prove every district in 0..owners.size {
    every time: Int {
      every more: Int {
        if is_within(scenario, owners, district, time) and time <= more {
          is_within(scenario, owners, district, more)
        }
      }
    }
  } by {
    more_time_is_enough(scenario, owners, district, time, more)
  }
}

pub fn allows(limit: TripLimit?, trip: Int) -> Bool { trip <= (limit else return true) }

pub fn is_anyone_limited(limits: [TripLimit?]) -> Bool { limits.any(limit => limit is not none) }

// A district that a search has reached, and how long that took.
pub data Visit { district: Size, trip: Int }

pub fn is_sooner(first: Visit, second: Visit) -> Bool { first.trip < second.trip }

// Returns each district's trip. It's none for a district that's cut off.
pub fn measure(scenario: Scenario, owners: [Size]) -> List<Int?> {
  claim are_possible(scenario, owners, result) and are_shortest(scenario, owners, result)

  // Taking one territory at a time keeps the queue short, and its districts in the cache.
  var trips = List<Int?>.filled(owners.size, none)
  for position, person in scenario.representatives {
    if owners[person.home] == position { measure_from(scenario, owners, person.home, edit trips) }
  }

  prove every district in 0..owners.size {
    every time: Int {
      if is_within(scenario, owners, district, time) { is_at_most(trips, district, time) }
    }
  } by {
    misses_no_way(scenario, owners, trips, district, time)
  }

  trips
}

// This is Dijkstra's algorithm.
fn measure_from(scenario: Scenario, owners: [Size], home: Size, edit trips: List<Int?>) {
  proved require are_possible(scenario, owners, trips) and is_within(scenario, owners, home, 0)
  proved require every at in 0..owners.size { is_spread(scenario, owners, trips, at) }
  claim are_possible(scenario, owners, trips) and trips[home] == 0
  claim every at in 0..owners.size { is_spread(scenario, owners, trips, at) }
  claim every at, trip in old trips { trip != 0 or trips[at] == 0 }

  var queue = Heap<Visit>()
  trips[home] = 0
  queue.push(Visit { district: home, trip: 0 }, is_sooner)
  while queue.pop(is_sooner) is some(visit) {
    invariant every at in 0..owners.size {
      is_queued(queue.items(), trips, at) or is_spread(scenario, owners, trips, at)
    }

    if trips[visit.district] != visit.trip { continue }
    from = scenario.districts[visit.district]
    for side, next in from.neighbors {
      invariant are_possible(scenario, owners, trips) and trips[home] == 0
      invariant every at in 0..owners.size {
        at == visit.district
          or is_queued(queue.items(), trips, at)
          or is_spread(scenario, owners, trips, at)
      }

      invariant trips[visit.district] == visit.trip and every done in 0..side {
        owners.get(from.neighbors[done]) != owners[visit.district]
          or is_at_most(trips, from.neighbors[done], visit.trip + from.travel[done])
      }

      if owners[next] != owners[visit.district] { continue }
      trip = visit.trip + from.travel[side]
      if trips[next] is some(known) and known <= trip { continue }
      trips[next] = trip
      queue.push(Visit { district: next, trip }, is_sooner)
    }
  }
}

spec fn are_possible(scenario: Scenario, owners: [Size], trips: [Int?]) -> Bool {
  trips.size == owners.size and every district, found in trips {
    if found is some(trip) { trip >= 0 and is_within(scenario, owners, district, trip) }
  }
}

spec fn are_shortest(scenario: Scenario, owners: [Size], trips: [Int?]) -> Bool {
  every district in 0..owners.size {
    every time: Int {
      if is_within(scenario, owners, district, time) { is_at_most(trips, district, time) }
    }
  }
}

spec fn is_at_most(trips: [Int?], district: Int, time: Int) -> Bool {
  0 <= district < trips.size and trips[district] is some(trip) and trip <= time
}

spec fn is_queued(queue: [Visit], trips: [Int?], district: Int) -> Bool {
  0 <= district < trips.size
    and any visit in queue { visit.district == district and trips[district] == visit.trip }
}

// Whether the search has started from the homes of the first `count` people.
spec fn has_homes(scenario: Scenario, owners: [Size], trips: [Int?], count: Int) -> Bool {
  every position, person in scenario.representatives {
    position >= count or owners.get(person.home) != position or is_at_most(trips, person.home, 0)
  }
}

// Whether going by way of this district would shorten the trip to none of its neighbors.
spec fn is_spread(scenario: Scenario, owners: [Size], trips: [Int?], district: Int) -> Bool {
  if 0 <= district < min(trips.size, scenario.districts.size) and trips[district] is some(trip) {
    from = scenario.districts[district]
    every side, next in from.neighbors {
      owners.get(next) != owners.get(district) or is_at_most(trips, next, trip + from.travel[side])
    }
  }
}

proof fn misses_no_way(
  scenario: Scenario,
  owners: [Size],
  trips: [Int?],
  district: Int,
  time: Int,
) {
  require has_homes(scenario, owners, trips, scenario.representatives.size)
  require every at in 0..owners.size { is_spread(scenario, owners, trips, at) }
  claim if is_within(scenario, owners, district, time) { is_at_most(trips, district, time) }
  decreases time

  if time >= 0 {
    prove every previous, from in scenario.districts {
      every side in 0..from.neighbors.size {
        if is_within(scenario, owners, previous, time - from.travel[side]) {
          is_at_most(trips, previous, time - from.travel[side])
        }
      }
    } by {
      misses_no_way(scenario, owners, trips, previous, time - from.travel[side])
    }
  }
}

// The territories have to be connected.
pub fn find_farthest(scenario: Scenario, owners: [Size]) -> List<Farthest> {
  proved require every at, person in scenario.representatives { owners.get(person.home) == at }
  claim are_farthest(scenario, owners, result)

  trips = measure(scenario, owners)
  var farthest = scenario.representatives.map(person => Farthest { district: person.home, trip: 0 })
  for district, found in trips {
    invariant farthest.size == scenario.representatives.size and every person, each in farthest {
      owners.get(each.district) == person
        and trips[each.district] == each.trip
        and (each.district < district
          or each.trip == 0 and each.district == scenario.representatives[person].home)
    }

    // In a tie, the district that's listed first keeps its place.
    invariant every at in 0..district {
      farthest.get(owners[at]) is some(each)
        and is_at_most(trips, at, if at < each.district { each.trip - 1 } else { each.trip })
    }

    trip = found else panic("each district has a way home")
    owner = owners[district]
    if trip > farthest[owner].trip { farthest[owner] = Farthest { district, trip } }
  }

  farthest
}

pub data Overrun { district: Size, trip: Int, limit: TripLimit }

// Returns the district that's furthest over its owner's limit, if any is.
pub fn worst_overrun(scenario: Scenario, limits: [TripLimit?], owners: [Size]) -> Overrun? {
  claim if result is some(found) {
    is_trip(scenario, owners, found.district, found.trip)
      and limits[owners[found.district]] == found.limit
      and found.trip > found.limit
  }

  var overruns = List<Overrun>()
  for district, found in measure(scenario, owners) {
    if found is some(trip) and limits[owners[district]] is some(limit) and trip > limit {
      overruns.push(Overrun { district, trip, limit })
    }
  }

  overruns.min_by(overrun => (overrun.limit - overrun.trip, overrun.district))
}
