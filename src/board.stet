// A working copy of the territories, on which border districts are traded. A trade keeps every
// territory connected, every pin in place and every trip within its limit. Staying within the
// allowance is up to the caller.
import random { Rng }
import ./cutoff
import ./plan { Score }
import ./reach
import ./scenario { Scenario }
import ./trips { TripLimit }

// Moving a district costs this fraction of an account, so that empty ones don't wander.
pub const district_charge = 0.1

pub type Board {
  pub readonly scenario: read Scenario,
  pub readonly pins: [Size?],
  pub readonly limits: [TripLimit?],
  pub readonly owners: List<Size>,
  pub readonly accounts_moved: Int,
  districts_moved: Int,
  workloads: List<Int>,
  total_hours: Int,
  sum_of_squares: i128,
  border: List<Size> = [],  // every district on a border, and some that no longer are
  is_listed: List<Bool>,    // whether each district is in `border`
  finder: cutoff.Finder,
  tracker: reach.Tracker?,  // takes the finder's place if anyone has a limit
  neighbors_read: Int = 0,
}

// Districts that go from one representative to another, and what that does to the totals.
pub data Trade { from: Size, to: Size, districts: List<Size>, effect: Effect }

// The counts are changes, so a district that returns to today's owner lowers them.
pub data Effect { hours: Int = 0, accounts_moved: Int = 0, districts_moved: Int = 0 }

// The territories have to be connected already, and within the limits.
pub fn Board.new(
  scenario: Scenario,
  pins: [Size?],
  limits: [TripLimit?],
  take owners: List<Size>,
) -> Board {
  workloads = plan.add_up_workloads(scenario, owners)
  has_limits = trips.is_anyone_limited(limits)
  var board = Board {
    scenario,
    pins,
    limits,
    accounts_moved: plan.count_accounts_moved(scenario, owners),
    districts_moved: plan.count_districts_moved(scenario, owners),
    total_hours: workloads.sum(),
    sum_of_squares: plan.sum_of_squares(workloads),
    is_listed: List.filled(owners.size, false),
    finder: cutoff.Finder(scenario),
    tracker: if has_limits { reach.Tracker(scenario, limits, owners) } else { none },
    workloads,
    owners,
  }

  for district in 0..scenario.districts.size {
    if board.is_on_border(district) { board.list_on_border(district) }
  }

  board
}

pub fn Board.score(self) -> Score {
  imbalance = plan.standard_deviation(@workloads.size, @total_hours, @sum_of_squares)
  Score(@scenario, imbalance, @accounts_moved, @districts_moved)
}

pub fn Board.is_even(self) -> Bool { @score().excess_imbalance == 0 }

// A measure of the work done so far, which is the same on every machine.
pub fn Board.effort(self) -> Int {
  @neighbors_read + (@tracker?.borders_crossed else @finder.borders_crossed)
}

pub fn Board.count_effort(edit self, neighbors_read: Int) { @neighbors_read += neighbors_read }

pub fn Board.border_size(self) -> Size { @border.size }

pub fn Board.accounts_to_spare(self) -> Int { @scenario.max_accounts_moved - @accounts_moved }

// In hundredths of an hour.
pub fn Board.gap_to_busiest(self, person: Size) -> Int {
  (@workloads.max() else panic("this person has a workload")) - @workloads[person]
}

// Whether it's a home or has a pin.
pub fn Board.is_fixed(self, district: Size) -> Bool {
  @pins[district] is not none or @scenario.representatives[@owners[district]].home == district
}

// Those whose territory borders a district of someone else's that has no hours.
pub fn Board.people_beside_empty_land(self) -> List<Size> {
  var people = Set<Size>()
  for at in @border {
    district = @scenario.districts[at]
    if district.hours > 0 { continue }
    for next in district.neighbors {
      if @owners[next] != @owners[at] { people.add(@owners[next]) }
    }
  }

  people.keys()
}

// Picks a border district, and a representative next to it. It's none if the pick was a dud.
pub fn Board.pick(edit self, edit rng: Rng) -> (Size, Size)? {
  if @border.is_empty() { return none }
  position = rng.below(@border.size)
  district = @border[position]
  neighbors = @scenario.districts[district].neighbors
  @neighbors_read += neighbors.size
  to = @owners[neighbors[rng.below(neighbors.size)]]
  if to != @owners[district] { return (district, to) }

  if not @is_on_border(district) {
    @border.swap_remove(position)
    @is_listed[district] = false
  }

  none
}

// Works out the trade that gives a district to someone next to it. Districts that would be cut off
// from home, or too far from it, go with it. It's none if a home or a pinned district would have to
// move, or if the new owner's limit would be broken.
pub fn Board.offer(edit self, district: Size, to: Size) -> Trade? {
  from = @owners[district]
  if from == to or @is_fixed(district) { return none }
  neighbors = @scenario.districts[district].neighbors
  @neighbors_read += neighbors.size
  if not neighbors.any(next => @owners[next] == to) { return none }

  districts = if edit @tracker is some(tracker) {
    try tracker.give(district, to)
  } else {
    @finder.cut_off_by(@scenario, @owners, district) + [district]
  }

  if districts.any(each => @pins[each] is not none) { return none }
  Trade { from, to, effect: @effect_of(districts, to), districts }
}

pub fn Board.effect_of(self, districts: [Size], to: Size) -> Effect {
  var effect = Effect {}
  for at in districts {
    district = @scenario.districts[at]
    change = if to == district.owner { -1 } else if @owners[at] == district.owner { 1 } else { 0 }
    effect.hours += district.hours.units
    effect.accounts_moved += change * district.accounts
    effect.districts_moved += change
  }

  effect
}

// How much the sum of the squared workloads grows if these hours change hands.
pub fn Board.change_in_squares(self, from: Size, to: Size, hours: Int) -> i128 {
  i128(2 * hours) * (hours + @workloads[to] - @workloads[from])
}

// What a trade adds to the squared workloads, plus a price for each account that it moves.
pub fn Board.cost(self, from: Size, to: Size, effect: Effect, price: F64) -> F64 {
  charge = F64(effect.accounts_moved) + district_charge * F64(effect.districts_moved)
  F64(@change_in_squares(from, to, effect.hours)) + price * charge
}

// Makes the trade that `offer` has just returned.
pub fn Board.apply(edit self, trade: Trade) {
  @sum_of_squares += @change_in_squares(trade.from, trade.to, trade.effect.hours)
  @workloads[trade.from] -= trade.effect.hours
  @workloads[trade.to] += trade.effect.hours
  @accounts_moved += trade.effect.accounts_moved
  @districts_moved += trade.effect.districts_moved
  if edit @tracker is some(tracker) { tracker.keep() }
  scenario = @scenario
  for district in trade.districts {
    @owners[district] = trade.to
    @list_on_border(district)
    for neighbor in scenario.districts[district].neighbors { @list_on_border(neighbor) }
  }
}

fn Board.is_on_border(self, district: Size) -> Bool {
  @scenario.districts[district].neighbors.any(next => @owners[next] != @owners[district])
}

fn Board.list_on_border(edit self, district: Size) {
  if @is_listed[district] { return }
  @is_listed[district] = true
  @border.push(district)
}
