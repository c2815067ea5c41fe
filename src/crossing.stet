// Moves work across districts that have no hours. Taking one of those gains nothing, so trades that
// are judged one at a time seldom get to the far side. A crossing takes a whole way to a town, and
// as much of that town as pays, and is judged as one. Each of its steps is an ordinary trade.
import random { Rng }
import ./board { Board, Trade }
import ./corridors
import ./ways

const max_ways = 8                   // that one person tries, if each is blocked
const max_effort_each = 10_000_000   // under a second
const effort_on_crossings = 500_000  // after which nobody else is offered one
const long_tail = 8                  // districts that go along with one that's traded

// The board as it would be, and how it got there.
type Crossing { board: Board, traded: List<Size> = [], cost: F64 = 0.0, terms: Terms }

data Terms { person: Size, price: F64, give_up_at: Int }

type Outcome = arrived | blocked_at(district: Size)

// Offers a crossing to each person who might use one, for as long as the effort lasts. After each
// that's made, `report` gets the board and the districts that were traded.
pub fn cross_empty_land(edit board: Board, price: F64, edit rng: Rng, report: fn(Board, [Size])) {
  var people = board.people_beside_empty_land()
  if people.is_empty() or board.is_even() { return }
  rng.shuffle(edit people)

  // Taking a pin's way home usually fails, but not if it has another.
  avoided = if rng.chance(0.5) {
    corridors.find_lifelines(board.scenario, board.pins, board.limits, board.owners)
  } else {
    List.filled(board.owners.size, false)
  }

  stop_at = board.effort() + effort_on_crossings
  for person in people {
    if board.gap_to_busiest(person) == 0 { continue }
    if find(edit board, person, price, avoided, edit rng) is some(found) {
      board = found.board
      report(board, found.traded)
    }

    if board.effort() > stop_at or board.is_even() { break }
  }
}

// Looks for a crossing that pays for this person at this price, by a way that isn't `avoided`.
fn find(
  edit board: Board,
  person: Size,
  price: F64,
  take avoided: List<Bool>,
  edit rng: Rng,
) -> Crossing? {
  from board

  terms = Terms { person, price, give_up_at: board.effort() + max_effort_each }
  for _ in 0..max_ways {
    way = try ways.find(edit board, person, price, avoided, edit rng)
    board.count_effort(board.owners.size / 8)  // for the copy
    var crossing = Crossing { board, terms }
    outcome = crossing.follow(way)
    board.count_effort(crossing.board.effort() - board.effort())
    match outcome {
      :arrived => return if crossing.cost <= 0.0 { crossing } else { none }
      :blocked_at(district) => avoided[district] = true
    }

    if board.effort() > terms.give_up_at { break }
  }

  none
}

// Takes the way, and spreads out from its end for as long as each district pays for itself.
fn Crossing.follow(edit self, way: [Size]) -> Outcome {
  scenario = @board.scenario
  gateway = way[way.size - 1]
  giver = @board.owners[gateway]
  for district in way {
    if @board.owners[district] == @terms.person { continue }
    if not @take_district(district, F64.infinity()) { return :blocked_at(district) }
  }

  var queue = Deque<Size>()
  queue.push_back(gateway)
  while queue.pop_front() is some(district) {
    for next in scenario.districts[district].neighbors {
      if @board.owners[next] != giver or scenario.districts[next].hours == 0 { continue }
      if @take_district(next, 0.0) { queue.push_back(next) }
    }
  }

  :arrived
}

// Returns false if the rules forbid it, or it doesn't cost less than this.
fn Crossing.take_district(edit self, district: Size, too_costly: F64) -> Bool {
  if @board.effort() > @terms.give_up_at { return false }
  trade = @board.offer(district, @terms.person) else return false
  cost = @board.cost(trade.from, trade.to, trade.effect, @terms.price)
  if trade.effect.accounts_moved > @board.accounts_to_spare() or cost >= too_costly { return false }

  @board.apply(trade)
  @traded.extend(trade.districts)
  @cost += cost
  true
}

// Alone, each district of a way across empty land looks cheap to give back, but its tail goes with
// it, which is the rest of the way. Finding that out is slow, so this remembers the long ones.
pub type Tails { sizes: Map<Size, Size> = Map() }

pub fn Tails.new() -> Tails { Tails {} }

// Like `Board.offer`, but the longer a district's tail last was, the less often it's tried.
pub fn Tails.offer(
  edit self,
  edit board: Board,
  district: Size,
  to: Size,
  edit rng: Rng,
) -> Trade? {
  if @sizes.get(district) is some(size) and rng.below(size) >= long_tail { return none }
  trade = try board.offer(district, to)
  if board.scenario.districts[district].hours > 0 { return trade }

  if trade.districts.size > long_tail {
    @sizes[district] = trade.districts.size
  } else {
    @sizes.swap_remove(district)
  }

  trade
}
