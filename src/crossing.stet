// Moves work across districts that have no hours. Taking one of those gains nothing, so trades that
// are judged one at a time seldom get to the far side. A crossing takes a whole way to a town, and
// as much of that town as pays, and is judged as one. Each of its steps is an ordinary trade.
import random { Rng }
import ./board { Board }
import ./trips

const max_ways = 8
const max_effort = 10_000_000  // under a second

// The board as it would be, and how it got there.
pub type Crossing {
  pub readonly board: Board,
  pub readonly traded: List<Size> = [],
  cost: F64 = 0.0,
  terms: Terms,
}

data Terms { person: Size, price: F64, give_up_at: Int }

// Looks for a crossing that pays for this person at this price, by a way that isn't `avoided`.
pub fn find(
  edit board: Board,
  person: Size,
  price: F64,
  take avoided: List<Bool>,
  edit rng: Rng,
) -> Crossing? {
  from board

  terms = Terms { person, price, give_up_at: board.effort() + max_effort }
  for _ in 0..max_ways {
    way = try find_way(edit board, terms, avoided, edit rng)
    board.count_effort(board.owners.size / 8)  // for the copy
    var crossing = Crossing { board, terms }
    obstacle = crossing.follow(way)
    board.count_effort(crossing.board.effort() - board.effort())
    if obstacle is none and crossing.cost <= 0.0 { return crossing }
    if board.effort() > terms.give_up_at { break }
    avoided[try obstacle] = true
  }

  none
}

// Takes the way, and spreads out from its end for as long as each district pays for itself. If a
// district on the way can't be taken, it returns that.
fn Crossing.follow(edit self, way: [Size]) -> Size? {
  scenario = @board.scenario
  gateway = way[way.size - 1]
  giver = @board.owners[gateway]
  for district in way {
    if @board.owners[district] == @terms.person { continue }
    if not @take_district(district, F64.infinity()) { return district }
  }

  var queue = Deque<Size>()
  queue.push_back(gateway)
  while queue.pop_front() is some(district) {
    for next in scenario.districts[district].neighbors {
      if @board.owners[next] != giver or scenario.districts[next].hours == 0 { continue }
      if @take_district(next, 0.0) { queue.push_back(next) }
    }
  }

  none
}

// Returns false if the rules forbid it, or it doesn't cost less than this.
fn Crossing.take_district(edit self, district: Size, too_costly: F64) -> Bool {
  if @board.effort() > @terms.give_up_at { return false }
  trade = @board.offer(district, @terms.person) else return false
  cost = @board.cost(trade.from, trade.to, trade.effect, @terms.price)
  if trade.effect.accounts_moved > @board.accounts_to_spare() or cost >= too_costly { return false }

  @board.apply(trade)
  @traded.extend(trade.districts)
  @cost += cost
  true
}

// A way from home as far as one district. Its weight goes by the accounts and districts that it
// takes, and its trip is only counted under a limit.
data Step {
  district: Size,
  previous: Size,
  accounts: Int = 0,
  weight: Int = 0,
  trip: Int = 0,
  rank: (Int, Int) = (0, 0),
}

fn is_before(first: Step, second: Step) -> Bool { first.rank < second.rank }

// Returns the districts from home, through anyone's empty land, to the nearest one whose hours are
// worth having. The lightest way may break a limit and the shortest may overrun the allowance, and
// either may cut something off. So what "nearest" means varies from one call to the next.
fn find_way(edit board: Board, terms: Terms, avoided: [Bool], edit rng: Rng) -> List<Size>? {
  scenario = board.scenario
  person = terms.person
  limit = board.limits[person]
  is_by_trip = limit is not none and rng.chance(0.5)
  noise = if rng.chance(0.5) { 1 } else { 32 }
  max_gain = F64(board.gap_to_busiest(person)).powi(2) / 2.0

  home = scenario.representatives[person].home
  var steps = Map<Size, Step>(), queue = Heap<Step>()
  steps[home] = Step { district: home, previous: home }
  queue.push(Step { district: home, previous: home }, is_before)
  while queue.pop(is_before) is some(step) {
    if steps.get(step.district) != step { continue }
    here = scenario.districts[step.district]
    owner = board.owners[step.district]
    if owner != person and here.hours > 0 {
      is_beyond_empty_land = board.owners[step.previous] != person
      is_worth_having = board.change_in_squares(owner, person, here.hours.units) <= 0
      if is_beyond_empty_land and is_worth_having { return way_to(step.district, steps) }
      continue
    }

    board.count_effort(4 * here.neighbors.size)  // These take longer to read than in a trade.
    for side, district in here.neighbors {
      var next = Step { ..step, district, previous: step.district }
      if limit is not none { next.trip += here.travel[side] }
      if board.owners[district] != person {
        if avoided[district] or board.is_fixed(district) { continue }
        accounts = board.effect_of([district], person).accounts_moved
        next.accounts += accounts
        next.weight += (10 * max(accounts, 0) + 1) * (1 + rng.below(noise))
      }

      if not trips.allows(limit, next.trip) or next.accounts > board.accounts_to_spare() {
        continue
      }

      if terms.price * F64(next.accounts) > max_gain { continue }
      next.rank = if is_by_trip { (next.trip, next.weight) } else { (next.weight, next.trip) }
      if steps.get(district) is some(known) and not is_before(next, known) { continue }
      steps[district] = next
      queue.push(next, is_before)
    }
  }

  none
}

fn way_to(last: Size, steps: Map<Size, Step>) -> List<Size> {
  var way: List<Size> = [last], district = last
  while steps.get(district) is some(step) and step.previous != district {
    district = step.previous
    way.push(district)
  }

  way.reversed()
}
