// Joins districts that are cut off to their owner's home, by taking the districts in between.
import graph
import ./plan
import ./scenario { Scenario }

// These are measured in steps through a representative's own territory.
const cost_per_account = 16
const cost_of_cutting_off_a_pin = 1 << 30

const max_effort = 30_000_000  // districts and neighbors read, which takes under a second

type Corridors {
  scenario: read Scenario,
  owners: List<Size>,
  is_fixed: List<Bool>,    // a home, a pin or a corridor, which no later corridor may take
  is_secured: List<Bool>,  // joined to its home through fixed districts
  search: graph.Search,
  effort: Int = 0,
}

type Corridor { person: Size, districts: List<Size> }

// The districts that are cut off from home, and the position of the piece that each is in.
type Stranded { pieces: List<Piece>, piece_of: List<Size?> }

// A connected part of a territory, given by any one of its districts, and its accounts at stake.
type Piece { district: Size, accounts: Int = 0 }

// Each home has to be with its representative already. Districts without a pin may end up cut off,
// and so may a pinned one, if other pins and corridors have walled it in or this takes too long.
pub fn join_pins(scenario: Scenario, pins: [Size?], take owners: List<Size>) -> List<Size> {
  var corridors = Corridors(scenario, pins, owners)
  corridors.join_pins(pins)
  corridors.owners
}

// Like `join_pins`, but also joins each other piece that's cut off, if its corridor moves fewer
// accounts than giving the piece away would.
pub fn join_pins_and_pieces(
  scenario: Scenario,
  pins: [Size?],
  take owners: List<Size>,
) -> List<Size> {
  var corridors = Corridors(scenario, pins, owners)
  corridors.join_pins(pins)
  corridors.join_pieces(pins)
  corridors.owners
}

fn Corridors.new(scenario: Scenario, pins: [Size?], take owners: List<Size>) -> Corridors {
  var is_secured = List.filled(owners.size, false)
  for person in scenario.representatives { is_secured[person.home] = true }

  var is_fixed = is_secured
  for district, pin in pins {
    owners[district] = pin else continue
    is_fixed[district] = true
  }

  Corridors { scenario, search: graph.Search.new(owners.size), owners, is_fixed, is_secured }
}

fn Corridors.join_pins(edit self, pins: [Size?]) {
  // A corridor may cut off another pin, but each time around secures at least one for good.
  loop {
    steps = @steps_from_home()
    is_lifeline = lifelines(@scenario, pins, @owners, steps)
    var are_all_joined = true
    for district, pin in pins {
      if pin is none or steps[district] is not none { continue }
      are_all_joined = false
      corridor = @find_corridor(district, is_lifeline) else return
      @secure(corridor)
    }

    if are_all_joined { return }
  }
}

fn Corridors.join_pieces(edit self, pins: [Size?]) {
  // A corridor may cut off another piece.
  loop {
    steps = @steps_from_home()
    is_lifeline = lifelines(@scenario, pins, @owners, steps)
    stranded = @find_stranded(steps)
    var has_joined_any = false
    for piece in stranded.pieces.sorted_by(each => -each.accounts) {
      corridor = @find_corridor(piece.district, is_lifeline) else continue
      taken = corridor.districts.filter(district => @owners[district] != corridor.person)
      if taken.any(district => is_lifeline[district]) { continue }
      if @accounts_saved(corridor.person, taken, stranded) <= 0 { continue }
      @secure(corridor)
      has_joined_any = true
    }

    if not has_joined_any { return }
  }
}

fn Corridors.find_stranded(self, steps: [Size?]) -> Stranded {
  var pieces = List<Piece>(), piece_of = List<Size?>.filled(steps.size, none)
  for first, owner in @owners {
    if steps[first] is not none or piece_of[first] is not none { continue }
    var piece = Piece { district: first }, pending: List<Size> = [first]
    while pending.pop() is some(district) {
      if @owners[district] != owner or piece_of[district] is not none { continue }
      piece_of[district] = pieces.size
      piece.accounts += @accounts_at_stake(district)
      pending.extend(@scenario.districts[district].neighbors)
    }

    pieces.push(piece)
  }

  Stranded { pieces, piece_of }
}

// By taking these districts, a person keeps each of their pieces that they touch. Taking one that's
// cut off costs nothing, since it would have moved anyway.
fn Corridors.accounts_saved(self, person: Size, taken: [Size], stranded: Stranded) -> Int {
  var kept = Set<Size>(), moved = 0
  for district in taken {
    if stranded.piece_of[district] is none { moved += @accounts_at_stake(district) }
    for next in @scenario.districts[district].neighbors {
      if @owners[next] == person and stranded.piece_of[next] is some(piece) { kept.add(piece) }
    }
  }

  kept.keys().sum(piece => stranded.pieces[piece].accounts) - moved
}

fn Corridors.steps_from_home(edit self) -> List<Size?> {
  @effort += @scenario.districts.sum(district => 1 + district.neighbors.size)
  plan.steps_from_home(@scenario, @owners)
}

// Returns the cheapest corridor from a district toward home, if there's one and effort to spare.
fn Corridors.find_corridor(edit self, start: Size, is_lifeline: [Bool]) -> Corridor? {
  if @effort > max_effort { return none }
  scenario = @scenario
  person = @owners[start]

  // allow(slow-guard): there is only one start to check
  @search.start([graph.Step { to: start, cost: 0 }])
  while @search.next() is some((district, _)) {
    if @is_secured[district] {
      path = @search.paths.path(district) else panic("the search has reached this district")
      return Corridor { person, districts: path.nodes.map(node => Size(node)) }
    }

    @effort += 1 + scenario.districts[district].neighbors.size
    for next in scenario.districts[district].neighbors {
      cost = @cost_to_enter(next, person, is_lifeline[next]) else continue
      _ = @search.relax(graph.Step { to: next, cost })
    }
  }

  none
}

fn Corridors.cost_to_enter(self, district: Size, person: Size, is_lifeline: Bool) -> u32? {
  if @owners[district] == person { return 1 }
  if @is_fixed[district] { return none }
  if is_lifeline { return cost_of_cutting_off_a_pin }
  u32(cost_per_account * (1 + @accounts_at_stake(district)))
}

// How many more accounts would have moved if this district changed hands.
fn Corridors.accounts_at_stake(self, district: Size) -> Int {
  today = @scenario.districts[district]
  if @owners[district] == today.owner { today.accounts } else { 0 }
}

fn Corridors.secure(edit self, corridor: Corridor) {
  for district in corridor.districts {
    @owners[district] = corridor.person
    @is_fixed[district] = true
    @is_secured[district] = true
  }
}

// Marks one shortest way home from each pinned district that has one.
pub fn lifelines(scenario: Scenario, pins: [Size?], owners: [Size], steps: [Size?]) -> List<Bool> {
  var is_lifeline = List.filled(owners.size, false)
  for pinned, pin in pins {
    if pin is none { continue }
    person = owners[pinned]  // not who it's pinned to, if it was walled in
    var district: Size = pinned
    while not is_lifeline[district] and steps[district] is some(distance) and distance > 0 {
      is_lifeline[district] = true
      neighbors = scenario.districts[district].neighbors
      district = neighbors.first_where(
        next => owners[next] == person and steps[next] == distance - 1
      ) else panic("a district is reached from one that's nearer home")
    }
  }

  is_lifeline
}
