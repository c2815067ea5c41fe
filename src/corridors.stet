// Joins each pinned district to its representative's home, by taking the districts in between.
import graph
import ./plan
import ./scenario { Scenario }

// These are measured in steps through a representative's own territory.
const cost_per_account = 16
const cost_of_cutting_off_a_pin = 1 << 30

const max_effort = 30_000_000  // districts and neighbors read, which takes under a second

type Corridors {
  scenario: read Scenario,
  owners: List<Size>,
  is_fixed: List<Bool>,    // a home, a pin or a corridor, which no later corridor may take
  is_secured: List<Bool>,  // joined to its home through fixed districts
  search: graph.Search,
  effort: Int = 0,
}

// Each home has to be with its representative already. Districts without a pin may end up cut off,
// and so may a pinned one, if other pins and corridors have walled it in or this takes too long.
pub fn join_pins(scenario: Scenario, pins: [Size?], take owners: List<Size>) -> List<Size> {
  var corridors = Corridors(scenario, pins, owners)
  corridors.join_pins(pins)
  corridors.owners
}

fn Corridors.new(scenario: Scenario, pins: [Size?], take owners: List<Size>) -> Corridors {
  var is_secured = List.filled(owners.size, false)
  for person in scenario.representatives { is_secured[person.home] = true }

  var is_fixed = is_secured
  for district, pin in pins {
    owners[district] = pin else continue
    is_fixed[district] = true
  }

  Corridors { scenario, search: graph.Search.new(owners.size), owners, is_fixed, is_secured }
}

fn Corridors.join_pins(edit self, pins: [Size?]) {
  // A corridor may cut off another pin, but each time around secures at least one for good.
  loop {
    steps = @steps_from_home()
    is_lifeline = lifelines(@scenario, pins, @owners, steps)
    var are_all_joined = true
    for district, pin in pins {
      if pin is none or steps[district] is not none { continue }
      are_all_joined = false
      if @effort > max_effort or not @join(district, is_lifeline) { return }
    }

    if are_all_joined { return }
  }
}

fn Corridors.steps_from_home(edit self) -> List<Size?> {
  @effort += @scenario.districts.sum(district => 1 + district.neighbors.size)
  plan.steps_from_home(@scenario, @owners)
}

// Takes the cheapest corridor from a pinned district toward home. Returns false if there's none.
fn Corridors.join(edit self, pinned: Size, is_lifeline: [Bool]) -> Bool {
  scenario = @scenario
  person = @owners[pinned]

  // allow(slow-guard): there is only one start to check
  @search.start([graph.Step { to: pinned, cost: 0 }])
  while @search.next() is some((district, _)) {
    if @is_secured[district] {
      @secure(district, person)
      return true
    }

    @effort += 1 + scenario.districts[district].neighbors.size
    for next in scenario.districts[district].neighbors {
      cost = @cost_to_enter(next, person, is_lifeline[next]) else continue
      _ = @search.relax(graph.Step { to: next, cost })
    }
  }

  false
}

fn Corridors.cost_to_enter(self, district: Size, person: Size, is_lifeline: Bool) -> u32? {
  if @owners[district] == person { return 1 }
  if @is_fixed[district] { return none }
  if is_lifeline { return cost_of_cutting_off_a_pin }

  today = @scenario.districts[district]
  newly_moved = if @owners[district] == today.owner { today.accounts } else { 0 }
  u32(cost_per_account * (1 + newly_moved))
}

// Gives a representative the path that `join` has found.
fn Corridors.secure(edit self, end: Size, person: Size) {
  path = @search.paths.path(end) else panic("the search has reached this district")
  for district in path.nodes {
    @owners[district] = person
    @is_fixed[district] = true
    @is_secured[district] = true
  }
}

// Marks one shortest way home from each pinned district that has one.
pub fn lifelines(scenario: Scenario, pins: [Size?], owners: [Size], steps: [Size?]) -> List<Bool> {
  var is_lifeline = List.filled(owners.size, false)
  for pinned, pin in pins {
    if pin is none { continue }
    person = owners[pinned]  // not who it's pinned to, if it was walled in
    var district: Size = pinned
    while not is_lifeline[district] and steps[district] is some(distance) and distance > 0 {
      is_lifeline[district] = true
      neighbors = scenario.districts[district].neighbors
      district = neighbors.first_where(
        next => owners[next] == person and steps[next] == distance - 1
      ) else panic("a district is reached from one that's nearer home")
    }
  }

  is_lifeline
}
