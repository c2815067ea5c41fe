// Which scenarios have to be accepted. These terms are for claims, and use only what the manager
// sent, so they share nothing with the code that numbers and checks it.
import ./plan { can_reach, obeys_rules_today }
import ./scenario { DistrictInput, Id, RepresentativeInput, Scenario, lists }
import ./travel { has_times, is_given, takes }
import ./trips { TripLimit, is_within }

// The scenario is within README.md's limits, no id is repeated or unknown, and no travel is
// missing.
pub spec fn is_well_formed(districts: [DistrictInput], people: [RepresentativeInput]) -> Bool {
  1 <= districts.size <= 50_000
    and 1 <= people.size <= 1_000
    and districts.sum(district => district.neighbors.size) <= 1_000_000
    and are_distinct(districts.map(district => district.id))
    and are_distinct(people.map(person => person.id))
    and are_distinct(people.map(person => person.home))
    and every person in people {
      any district in districts { district.id == person.home }
    }
    and every district in districts {
      any person in people { person.id == district.owner }
    }
    and has_known_neighbors(districts)
    and has_matching_travel(districts)
    and has_all_times_or_none(districts)
}

pub spec fn are_distinct(ids: [Id]) -> Bool {
  every second, id in ids {
    every first in 0..second { ids[first] != id }
  }
}

pub spec fn has_known_neighbors(districts: [DistrictInput]) -> Bool {
  every district in districts {
    every id in district.neighbors {
      id != district.id and any other in districts { other.id == id }
    }
  }
}

pub spec fn has_matching_travel(districts: [DistrictInput]) -> Bool {
  every district in districts {
    if district.travel is some(times) { times.size == district.neighbors.size }
  }
}

pub spec fn has_all_times_or_none(districts: [DistrictInput]) -> Bool {
  not has_times(districts) or every here in 0..districts.size {
    every there in 0..districts.size {
      if lists(districts, here, there) {
        any time: Int { is_given(districts, here, there, time) }
      }
    }
  }
}

// Today, each territory is connected and includes its representative's home.
pub spec fn is_valid_today(districts: [DistrictInput], people: [RepresentativeInput]) -> Bool {
  is_well_formed(districts, people)
    and every person in people {
      every district in districts { district.id != person.home or district.owner == person.id }
    }
    and every at in 0..districts.size {
      any steps: Size { leads_home(districts, people, at, steps) }
    }
}

// Whether a district is at most `steps` borders from its owner's home, within their territory.
pub spec fn leads_home(
  districts: [DistrictInput],
  people: [RepresentativeInput],
  at: Int,
  steps: Int,
) -> Bool {
  decreases steps

  district = districts.get(at) else return false
  if people.any(person => person.id == district.owner and person.home == district.id) {
    return true
  }

  steps > 0 and any next, other in districts {
    other.owner == district.owner
      and (lists(districts, at, next) or lists(districts, next, at))
      and leads_home(districts, people, next, steps - 1)
  }
}

// Today, nobody has a trip over their own limit, or over `max_trip` if they have none.
pub spec fn is_within_limits_today(
  districts: [DistrictInput],
  people: [RepresentativeInput],
  max_trip: TripLimit?,
) -> Bool {
  every at, district in districts {
    every person in people {
      if person.id == district.owner and (person.max_trip else max_trip) is some(limit) {
        is_near_home(districts, people, at, limit)
      }
    }
  }
}

// Whether a district is at most this much travel from its owner's home, within their territory.
pub spec fn is_near_home(
  districts: [DistrictInput],
  people: [RepresentativeInput],
  at: Int,
  time: Int,
) -> Bool {
  decreases time

  district = districts.get(at) else return false
  if time < 0 { return false }
  if people.any(person => person.id == district.owner and person.home == district.id) {
    return true
  }

  any next, other in districts {
    other.owner == district.owner
      and (lists(districts, at, next) or lists(districts, next, at))
      and any crossing in 1..=time {
        takes(districts, next, at, crossing)
          and is_near_home(districts, people, next, time - crossing)
      }
  }
}

// Numbering a valid scenario gives one whose territories obey plan.stet's rules.
pub proof fn stays_valid(
  scenario: Scenario,
  districts: [DistrictInput],
  people: [RepresentativeInput],
  max_trip: TripLimit?,
) {
  require scenario.is_as_sent(districts, people), scenario.has_limits_as_sent(people, max_trip)
  claim if is_valid_today(districts, people)
      and is_within_limits_today(districts, people, max_trip) {
    obeys_rules_today(scenario, scenario.starting_limits())
  }

  owners = scenario.districts.map(district => district.owner)
  prove every at in 0..districts.size {
    every steps: Size {
      if leads_home(districts, people, at, steps) {
        can_reach(scenario, owners, owners[at], at, steps)
      }
    }
  } by {
    way_home_is_kept(scenario, districts, people, at, steps)
  }

  prove every at in 0..districts.size {
    every time: Int {
      if is_near_home(districts, people, at, time) { is_within(scenario, owners, at, time) }
    }
  } by {
    trip_is_kept(scenario, districts, people, at, time)
  }
}

proof fn trip_is_kept(
  scenario: Scenario,
  districts: [DistrictInput],
  people: [RepresentativeInput],
  at: Size,
  time: Int,
) {
  require scenario.is_as_sent(districts, people), at < districts.size

  owners = scenario.districts.map(district => district.owner)
  claim if is_near_home(districts, people, at, time) { is_within(scenario, owners, at, time) }

  decreases time

  prove every next in 0..districts.size {
    every crossing in 1..=time {
      if is_near_home(districts, people, next, time - crossing) {
        is_within(scenario, owners, next, time - crossing)
      }
    }
  } by {
    trip_is_kept(scenario, districts, people, next, time - crossing)
  }
}

proof fn way_home_is_kept(
  scenario: Scenario,
  districts: [DistrictInput],
  people: [RepresentativeInput],
  at: Size,
  steps: Size,
) {
  require scenario.is_as_sent(districts, people), at < districts.size

  owners = scenario.districts.map(district => district.owner)
  claim if leads_home(districts, people, at, steps) {
    can_reach(scenario, owners, owners[at], at, steps)
  }

  decreases steps

  if steps > 0 {
    prove every next in 0..districts.size {
      if leads_home(districts, people, next, steps - 1) {
        can_reach(scenario, owners, owners[next], next, steps - 1)
      }
    } by {
      way_home_is_kept(scenario, districts, people, next, steps - 1)
    }
  }
}

// Whether a set of districts has every home, and every neighbor of each district in it.
pub spec fn is_closed(
  districts: [DistrictInput],
  people: [RepresentativeInput],
  is_in: [Bool],
) -> Bool {
  is_in.size == districts.size
    and every at, district in districts {
      is_in[at] or not people.any(person => person.home == district.id)
    }
    and every here in 0..districts.size {
      every there in 0..districts.size {
        if lists(districts, here, there) { is_in[here] == is_in[there] }
      }
    }
}

pub proof fn is_no_island(
  districts: [DistrictInput],
  people: [RepresentativeInput],
  is_in: [Bool],
  at: Size,
  steps: Size,
) {
  require is_closed(districts, people, is_in), at < districts.size
  claim if leads_home(districts, people, at, steps) { is_in[at] }
  decreases steps

  if steps > 0 {
    prove every next in 0..districts.size {
      if leads_home(districts, people, next, steps - 1) { is_in[next] }
    } by {
      is_no_island(districts, people, is_in, next, steps - 1)
    }
  }
}
