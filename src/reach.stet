// Keeps every district's trip up to date through a run of trades, so that each trade can be held to
// the limits. A trade costs only as much as the trips that it changes.
import ./scenario { Scenario }
import ./trips { TripLimit, Visit, is_sooner }

const out_of_reach = 1 << 40

pub type Tracker {
  scenario: read Scenario,
  limits: [TripLimit?],
  standings: List<Standing>,
  undo: List<(Size, Standing)> = [],  // what the last trade replaced, until it's kept
  queue: Heap<Visit> = Heap(),
  pub readonly borders_crossed: Int = 0,
}

data Standing { owner: Size, trip: Int }

// The territories have to be connected, and within the limits.
pub fn Tracker.new(scenario: Scenario, limits: [TripLimit?], owners: [Size]) -> Tracker {
  from scenario, limits

  found = trips.measure(scenario, owners)
  standings = List.filled_by(owners.size, at => Standing {
    owner: owners[at],
    trip: found[at] else panic("each district has a way home"),
  })

  Tracker { scenario, limits, standings }
}

// Gives a district away, along with those that its owner then can't reach within their limit, and
// returns them all. It's none if the new owner can't reach one either. Unless `keep` is called, the
// next call undoes this one.
pub fn Tracker.give(edit self, district: Size, to: Size) -> List<Size>? {
  while @undo.pop() is some((at, standing)) { @standings[at] = standing }
  if @best_trip(district, to) is none { return none }

  lengthened = @forget_trips_through(district)
  @set(district, Standing { owner: to, trip: out_of_reach })
  given = @find_trips(lengthened[1..]) + [district]
  for each in given { @set(each, Standing { owner: to, trip: out_of_reach }) }
  if @find_trips(given).is_empty() { given } else { none }
}

pub fn Tracker.keep(edit self) { @undo.clear() }

// Returns `lost`, and then each district whose shortest ways home all go through it.
fn Tracker.forget_trips_through(edit self, lost: Size) -> List<Size> {
  scenario = @scenario
  owner = @standings[lost].owner
  var forgotten = List<Size>(), previous: Size? = none
  @queue.push(Visit { district: lost, trip: @standings[lost].trip }, is_before)
  while @queue.pop(is_before) is some(visit) {
    if replace(edit previous, visit.district) == visit.district { continue }
    if visit.district != lost and @best_trip(visit.district, owner) == visit.trip { continue }
    @set(visit.district, Standing { owner, trip: out_of_reach })
    forgotten.push(visit.district)
    from = scenario.districts[visit.district]
    @borders_crossed += from.neighbors.size
    for side, next in from.neighbors {
      trip = visit.trip + from.travel[side]
      if @standings[next] == (Standing { owner, trip }) {
        @queue.push(Visit { district: next, trip }, is_before)
      }
    }
  }

  forgotten
}

// A district's repeats come out of the queue together, so one with many neighbors is read once.
fn is_before(first: Visit, second: Visit) -> Bool {
  (first.trip, first.district) < (second.trip, second.district)
}

// Finds trips for districts that have none, and shortens any others that can now go through them.
// Returns those that are still out of reach.
fn Tracker.find_trips(edit self, districts: [Size]) -> List<Size> {
  scenario = @scenario
  for district in districts {
    if @best_trip(district, @standings[district].owner) is some(trip) { @shorten(district, trip) }
  }

  while @queue.pop(is_sooner) is some(visit) {
    standing = @standings[visit.district]
    if standing.trip != visit.trip { continue }
    from = scenario.districts[visit.district]
    @borders_crossed += from.neighbors.size
    for side, next in from.neighbors {
      trip = visit.trip + from.travel[side]
      if @standings[next].owner != standing.owner or @standings[next].trip <= trip { continue }
      if trips.allows(@limits[standing.owner], trip) { @shorten(next, trip) }
    }
  }

  districts.filter(district => @standings[district].trip == out_of_reach)
}

// The shortest trip to a district by way of this person's districts next to it, if it's in reach.
fn Tracker.best_trip(edit self, at: Size, person: Size) -> Int? {
  district = @scenario.districts[at]
  @borders_crossed += district.neighbors.size
  var best = out_of_reach
  for side, next in district.neighbors {
    standing = @standings[next]
    if standing.owner == person { best = min(best, standing.trip + district.travel[side]) }
  }

  if best < out_of_reach and trips.allows(@limits[person], best) { best } else { none }
}

fn Tracker.shorten(edit self, district: Size, trip: Int) {
  @set(district, Standing { owner: @standings[district].owner, trip })
  @queue.push(Visit { district, trip }, is_sooner)
}

fn Tracker.set(edit self, district: Size, standing: Standing) {
  @undo.push((district, replace(edit @standings[district], standing)))
}
