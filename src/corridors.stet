// Joins districts that are cut off to their owner's home, by taking the districts in between. One
// that's over its owner's limit counts as cut off, so its corridor is a shortcut.
import graph
import ./plan
import ./scenario { Scenario }
import ./trips { TripLimit }

// These are measured in steps through a representative's own territory.
const cost_per_account = 16
const cost_of_cutting_off_a_pin = 1 << 30

const max_effort = 30_000_000  // districts and neighbors read, which takes under a second

type Corridors {
  scenario: read Scenario,
  limits: [TripLimit?],
  owners: List<Size>,
  is_fixed: List<Bool>,    // a home, a pin or a corridor, which no later corridor may take
  is_secured: List<Bool>,  // joined to its home through fixed districts
  search: graph.Search,
  traveled: List<Int>,      // along the way that `search` has taken to each district
  from_home: graph.Search,  // the least travel that any corridor could take
  effort: Int = 0,
}

type Corridor { person: Size, districts: List<Size> }

// The districts that are cut off from home, and the position of the piece that each is in.
type Stranded { pieces: List<Piece>, piece_of: List<Size?> }

// A connected part of a territory, given by any one of its districts, and its accounts at stake.
type Piece { district: Size, accounts: Int = 0 }

// Each home has to be with its representative already. Districts without a pin may end up cut off,
// and so may a pinned one, if other pins and corridors have walled it in or this takes too long.
pub fn join_pins(
  scenario: Scenario,
  pins: [Size?],
  limits: [TripLimit?],
  take owners: List<Size>,
) -> List<Size> {
  var corridors = Corridors(scenario, pins, limits, owners)
  corridors.join_pins(pins)
  corridors.owners
}

// Like `join_pins`, but also joins each other piece that's cut off, if its corridor moves fewer
// accounts than giving the piece away would.
pub fn join_pins_and_pieces(
  scenario: Scenario,
  pins: [Size?],
  limits: [TripLimit?],
  take owners: List<Size>,
) -> List<Size> {
  var corridors = Corridors(scenario, pins, limits, owners)
  corridors.join_pins(pins)
  corridors.join_pieces(pins)
  corridors.owners
}

fn Corridors.new(
  scenario: Scenario,
  pins: [Size?],
  limits: [TripLimit?],
  take owners: List<Size>,
) -> Corridors {
  from scenario, limits

  var is_secured = List.filled(owners.size, false)
  for person in scenario.representatives { is_secured[person.home] = true }

  var is_fixed = is_secured
  for district, pin in pins {
    owners[district] = pin else continue
    is_fixed[district] = true
  }

  Corridors {
    scenario,
    limits,
    search: graph.Search.new(owners.size),
    traveled: List.filled(owners.size, 0),
    from_home: graph.Search.new(owners.size),
    owners,
    is_fixed,
    is_secured,
  }
}

fn Corridors.join_pins(edit self, pins: [Size?]) {
  // A corridor may cut off another pin, but each time around secures at least one for good.
  loop {
    distances = @distances()
    is_lifeline = lifelines(@scenario, pins, @limits, @owners, distances)
    var are_all_joined = true
    for district, pin in pins {
      if pin is none or distances[district] is not none { continue }
      are_all_joined = false
      corridor = @find_corridor(district, is_lifeline) else return
      @secure(corridor)
    }

    if are_all_joined { return }
  }
}

fn Corridors.join_pieces(edit self, pins: [Size?]) {
  // A corridor may cut off another piece.
  loop {
    distances = @distances()
    is_lifeline = lifelines(@scenario, pins, @limits, @owners, distances)
    stranded = @find_stranded(distances)
    var has_joined_any = false
    for piece in stranded.pieces.sorted_by(each => -each.accounts) {
      corridor = @find_corridor(piece.district, is_lifeline) else continue
      taken = corridor.districts.filter(district => @owners[district] != corridor.person)
      if taken.any(district => is_lifeline[district]) { continue }
      if @accounts_saved(corridor, taken, stranded) <= 0 { continue }
      @secure(corridor)
      has_joined_any = true
    }

    if not has_joined_any { return }
  }
}

fn Corridors.find_stranded(self, distances: [Size?]) -> Stranded {
  var pieces = List<Piece>(), piece_of = List<Size?>.filled(distances.size, none)
  for first, owner in @owners {
    if distances[first] is not none or piece_of[first] is not none { continue }
    var piece = Piece { district: first }, pending: List<Size> = [first]
    while pending.pop() is some(district) {
      if @owners[district] != owner or piece_of[district] is not none { continue }
      piece_of[district] = pieces.size
      piece.accounts += @accounts_at_stake(district)
      pending.extend(@scenario.districts[district].neighbors)
    }

    pieces.push(piece)
  }

  Stranded { pieces, piece_of }
}

// By taking these districts, a person keeps each of their pieces that they touch. Taking one that's
// cut off costs nothing, since it would have moved anyway.
fn Corridors.accounts_saved(self, corridor: Corridor, taken: [Size], stranded: Stranded) -> Int {
  var kept = Set<Size>(), moved = 0
  for district in taken {
    if stranded.piece_of[district] is none { moved += @accounts_at_stake(district) }
    for next in @scenario.districts[district].neighbors {
      if @owners[next] == corridor.person and stranded.piece_of[next] is some(piece) {
        kept.add(piece)
      }
    }
  }

  // A shortcut needn't touch the piece that it brings within the limit.
  if @limits[corridor.person] is not none and not taken.is_empty() {
    for district in corridor.districts {
      if @owners[district] == corridor.person and stranded.piece_of[district] is some(piece) {
        kept.add(piece)
      }
    }
  }

  kept.keys().sum(piece => stranded.pieces[piece].accounts) - moved
}

fn Corridors.distances(edit self) -> List<Size?> {
  @effort += @scenario.districts.sum(district => 1 + district.neighbors.size)
  distances_from_home(@scenario, @limits, @owners)
}

// Returns the cheapest corridor from a district toward home, if there's one and effort to spare.
fn Corridors.find_corridor(edit self, start: Size, is_lifeline: [Bool]) -> Corridor? {
  if @effort > max_effort { return none }
  person = @owners[start]
  cheapest = try @search_from(start, is_lifeline, none)
  limit = @limits[person] else return cheapest
  if @traveled[@scenario.representatives[person].home] <= limit { return cheapest }

  @explore_from_home(person, limit)
  @search_from(start, is_lifeline, limit)
}

// To give it a limit, call `explore_from_home` first.
fn Corridors.search_from(
  edit self,
  start: Size,
  is_lifeline: [Bool],
  limit: TripLimit?,
) -> Corridor? {
  scenario = @scenario
  person = @owners[start]
  home = scenario.representatives[person].home
  @traveled[start] = 0

  // allow(slow-guard): there is only one start to check
  @search.start([graph.Step { to: start, cost: 0 }])
  while @search.next() is some((district, _)) {
    // Under a limit, a secured district's way home may be too long to add to.
    if district == home or (@is_secured[district] and @limits[person] is none) {
      path = @search.paths.path(district) else panic("the search has reached this district")
      return Corridor { person, districts: path.nodes.map(node => Size(node)) }
    }

    @effort += 1 + scenario.districts[district].neighbors.size
    for side, next in scenario.districts[district].neighbors {
      cost = @cost_to_enter(next, person, is_lifeline[next]) else continue
      traveled = @traveled[district] + scenario.districts[district].travel[side]
      if limit is some(most) {
        remaining = @from_home.paths.cost(next) else continue
        if traveled + remaining > most { continue }
      }

      if @search.relax(graph.Step { to: next, cost }) { @traveled[next] = traveled }
    }
  }

  none
}

// Finds each district that this person could reach within their limit, by taking any that aren't
// fixed. With that, a corridor never takes a step from which it can't get home in time.
fn Corridors.explore_from_home(edit self, person: Size, limit: TripLimit) {
  scenario = @scenario

  // allow(slow-guard): there is only one start to check
  @from_home.start([graph.Step { to: scenario.representatives[person].home, cost: 0 }])
  while @from_home.next() is some((at, trip)) {
    district = scenario.districts[at]
    @effort += 1 + district.neighbors.size
    for side, next in district.neighbors {
      if @is_fixed[next] and @owners[next] != person { continue }
      if trip + district.travel[side] > limit { continue }
      _ = @from_home.relax(graph.Step { to: next, cost: district.travel[side] })
    }
  }
}

// Returns how far each district is from its owner's home, or none if it's cut off or too far. For
// someone with no limit it counts borders, so that travel makes no difference to their plans.
fn distances_from_home(scenario: Scenario, limits: [TripLimit?], owners: [Size]) -> List<Size?> {
  var distances = plan.steps_from_home(scenario, owners)
  if not trips.is_anyone_limited(limits) { return distances }
  for district, found in trips.measure(scenario, owners) {
    limit = limits[owners[district]] else continue
    distances[district] = if found is some(trip) and trip <= limit { Size(trip) } else { none }
  }

  distances
}

fn Corridors.cost_to_enter(self, district: Size, person: Size, is_lifeline: Bool) -> u32? {
  if @owners[district] == person { return 1 }
  if @is_fixed[district] { return none }
  if is_lifeline { return cost_of_cutting_off_a_pin }
  u32(cost_per_account * (1 + @accounts_at_stake(district)))
}

// How many more accounts would have moved if this district changed hands.
fn Corridors.accounts_at_stake(self, district: Size) -> Int {
  today = @scenario.districts[district]
  if @owners[district] == today.owner { today.accounts } else { 0 }
}

fn Corridors.secure(edit self, corridor: Corridor) {
  for district in corridor.districts {
    @owners[district] = corridor.person
    @is_fixed[district] = true
    @is_secured[district] = true
  }
}

// Marks one shortest way home from each pinned district that has one.
pub fn find_lifelines(
  scenario: Scenario,
  pins: [Size?],
  limits: [TripLimit?],
  owners: [Size],
) -> List<Bool> {
  lifelines(scenario, pins, limits, owners, distances_from_home(scenario, limits, owners))
}

fn lifelines(
  scenario: Scenario,
  pins: [Size?],
  limits: [TripLimit?],
  owners: [Size],
  distances: [Size?],
) -> List<Bool> {
  var is_lifeline = List.filled(owners.size, false)
  for pinned, pin in pins {
    if pin is none { continue }
    person = owners[pinned]  // not who it's pinned to, if it was walled in
    var district: Size = pinned
    while not is_lifeline[district] and distances[district] is some(distance) and distance > 0 {
      is_lifeline[district] = true
      district = toward_home(scenario, limits[person], owners, distances, district)
    }
  }

  is_lifeline
}

fn toward_home(
  scenario: Scenario,
  limit: TripLimit?,
  owners: [Size],
  distances: [Size?],
  at: Size,
) -> Size {
  district = scenario.districts[at]
  for side, next in district.neighbors {
    rest = distances[next] else continue
    length: Int = if limit is none { 1 } else { district.travel[side] }
    if owners[next] == owners[at] and distances[at] == rest + length { return next }
  }

  panic("a district is reached from one that's nearer home")
}
