// Finds a way for a crossing to take: from home, through anyone's empty land, to the nearest
// district whose hours are worth having.
import random { Rng }
import ./board { Board }
import ./trips { TripLimit }

// A district weighs 1, so this is the proportion that `district_charge` sets for a trade.
const weight_per_account = 10

// A district's weight may be multiplied by up to this much, at random. That outweighs a few
// accounts, so a detour gets its chance when the lightest way is no good.
const max_noise = 32

// A way from home as far as one district. Its trip is only counted under a limit.
data Step {
  district: Size,
  previous: Size,
  accounts: Int = 0,
  weight: Int = 0,
  trip: Int = 0,
  rank: (Int, Int) = (0, 0),
}

// Returns the way's districts, beginning with the person's home.
pub fn find(
  edit board: Board,
  person: Size,
  price: F64,
  avoided: [Bool],
  edit rng: Rng,
) -> List<Size>? {
  scenario = board.scenario
  has_limit = board.limits[person] is not none
  nearness = Nearness.choose(has_limit, edit rng)
  budget = Budget(board, person, price)

  home = scenario.representatives[person].home
  var steps = Map<Size, Step>(), queue = Heap<Step>()
  steps[home] = Step { district: home, previous: home }
  queue.push(Step { district: home, previous: home }, is_before)
  while queue.pop(is_before) is some(step) {
    if steps.get(step.district) != step { continue }
    here = scenario.districts[step.district]
    if board.owners[step.district] != person and here.hours > 0 {
      if is_worth_crossing_to(board, person, step) { return way_to(step.district, steps) }
      continue
    }

    board.count_effort(4 * here.neighbors.size)  // These take longer to read than in a trade.
    for side, district in here.neighbors {
      var next = Step { ..step, district, previous: step.district }
      if has_limit { next.trip += here.travel[side] }
      if board.owners[district] != person {
        if avoided[district] or board.is_fixed(district) { continue }
        accounts = board.effect_of([district], person).accounts_moved
        next.accounts += accounts
        next.weight += nearness.weigh(accounts, edit rng)
      }

      if not budget.covers(next) { continue }
      next.rank = nearness.rank(next)
      if steps.get(district) is some(known) and not is_before(next, known) { continue }
      steps[district] = next
      queue.push(next, is_before)
    }
  }

  none
}

// An ordinary trade can take a district that's next to the person's own.
fn is_worth_crossing_to(board: Board, person: Size, step: Step) -> Bool {
  hours = board.scenario.districts[step.district].hours.units
  is_beyond_empty_land = board.owners[step.previous] != person
  is_beyond_empty_land and board.change_in_squares(board.owners[step.district], person, hours) <= 0
}

fn is_before(first: Step, second: Step) -> Bool { first.rank < second.rank }

fn way_to(last: Size, steps: Map<Size, Step>) -> List<Size> {
  var way: List<Size> = [last], district = last
  while steps.get(district) is some(step) and step.previous != district {
    district = step.previous
    way.push(district)
  }

  way.reversed()
}

// What "nearest" means. The lightest way may break a limit and the shortest may overrun the
// allowance, and either may cut something off. So it varies from one search to the next.
data Nearness { is_by_trip: Bool, noise: Size }

fn Nearness.choose(has_limit: Bool, edit rng: Rng) -> Nearness {
  is_by_trip = has_limit and rng.chance(0.5)
  Nearness { is_by_trip, noise: if rng.chance(0.5) { 1 } else { max_noise } }
}

// The weight of taking a district that moves this many accounts.
fn Nearness.weigh(self, accounts: Int, edit rng: Rng) -> Int {
  (weight_per_account * max(accounts, 0) + 1) * (1 + rng.below(@noise))
}

fn Nearness.rank(self, step: Step) -> (Int, Int) {
  if @is_by_trip { (step.trip, step.weight) } else { (step.weight, step.trip) }
}

// How far a way can go before it breaks the limit, overruns the allowance or can't pay for itself.
data Budget { limit: TripLimit?, accounts: Int, price: F64, max_gain: F64 }

fn Budget.new(board: Board, person: Size, price: F64) -> Budget {
  // The squared workloads fall furthest if the busiest person hands over half the gap.
  max_gain = F64(board.gap_to_busiest(person)).powi(2) / 2.0
  Budget { limit: board.limits[person], accounts: board.accounts_to_spare(), price, max_gain }
}

fn Budget.covers(self, step: Step) -> Bool {
  is_too_costly = @price * F64(step.accounts) > @max_gain
  trips.allows(@limit, step.trip) and step.accounts <= @accounts and not is_too_costly
}
