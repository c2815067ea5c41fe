// Hands the districts that are too far from home to representatives who can reach them.
//
// Some districts are opened to everyone, and each of those goes to whoever gets there with the most
// travel to spare. Opening all of them reaches every district that any plan could, but moves far
// too many accounts. So they're opened only as they're needed.
import ./scenario { Scenario }
import ./trips { TripLimit, highest_limit }

const max_effort = 30_000_000  // districts and neighbors read, which takes about a second

// How a district is reached. A home is its own `previous`.
data Arrival { district: Size, person: Size, spare: Int, previous: Size }

// Returns none if there's no way to keep the limits without moving a home or a fixed district.
pub fn bring_within_limits(
  scenario: Scenario,
  limits: [TripLimit?],
  owners: [Size],
  is_fixed: [Bool],
) -> List<Size>? {
  var may_open = is_fixed.map(fixed => not fixed)
  for person in scenario.representatives { may_open[person.home] = false }
  widest = share_out(scenario, limits, owners, may_open).filter_map(arrival => arrival)
  if widest.size < owners.size { return none }

  var is_open = List.filled(owners.size, false)
  for _ in 0..max_effort / scenario.districts.sum(district => 1 + district.neighbors.size) {
    arrivals = share_out(scenario, limits, owners, is_open)
    missed = widest.map(each => each.district).filter(district => arrivals[district] is none)
    if missed.is_empty() { return arrivals.filter_map(arrival => arrival?.person) }

    // Open the districts that were missed, or if they're open already, the ways to them. That may
    // not be enough, since a tie can go to someone who can't carry on through a fixed district.
    var next = missed.filter(at => may_open[at] and not is_open[at])
    if next.is_empty() {
      next = ways_to(missed, widest).filter(at => may_open[at] and not is_open[at])
    }

    if next.is_empty() { break }
    for district in next { is_open[district] = true }
  }

  widest.map(arrival => arrival.person)
}

// Spreads out from every home at once. Only its owner may enter a district that isn't open.
fn share_out(
  scenario: Scenario,
  limits: [TripLimit?],
  owners: [Size],
  is_open: [Bool],
) -> List<Arrival?> {
  var arrivals = List<Arrival?>.filled(owners.size, none), queue = Heap<Arrival>()
  for person, representative in scenario.representatives {
    home = representative.home
    start = Arrival {
      district: home,
      person,
      spare: limits[person] else highest_limit,
      previous: home,
    }

    arrivals[home] = start
    queue.push(start, has_more_to_spare)
  }

  while queue.pop(has_more_to_spare) is some(here) {
    if arrivals[here.district] != here { continue }
    from = scenario.districts[here.district]
    for side, next in from.neighbors {
      spare = here.spare - from.travel[side]
      if spare < 0 or not (is_open[next] or owners[next] == here.person) { continue }
      if arrivals[next] is some(known) and known.spare >= spare { continue }
      there = Arrival { district: next, person: here.person, spare, previous: here.district }
      arrivals[next] = there
      queue.push(there, has_more_to_spare)
    }
  }

  arrivals
}

fn has_more_to_spare(first: Arrival, second: Arrival) -> Bool { first.spare > second.spare }

// Returns these districts, and all that are passed on the way to them.
fn ways_to(districts: [Size], arrivals: [Arrival]) -> List<Size> {
  var passed = Set<Size>()
  for last in districts {
    var district = last
    while passed.add(district) { district = arrivals[district].previous }
  }

  passed.keys()
}
