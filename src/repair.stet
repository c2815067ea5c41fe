// Bends a set of territories until they fit the rules. It's a quick attempt that can fail, so what
// it returns has to go through plan.check.
import ./board { Board }
import ./corridors
import ./handover
import ./plan
import ./scenario { Scenario }
import ./trips { TripLimit }

const max_effort = 100_000_000  // under a second
const max_effort_on_lifelines = 10_000_000

pub fn mend(
  scenario: Scenario,
  pins: [Size?],
  limits: [TripLimit?],
  take owners: List<Size>,
) -> List<Size>? {
  for position, person in scenario.representatives { owners[person.home] = position }
  mended = try tidy_up(scenario, pins, limits, corridors.join_pins(scenario, pins, limits, owners))
  if plan.count_accounts_moved(scenario, mended) <= scenario.max_accounts_moved { return mended }

  // Giving away all that's cut off moves too many accounts, so let its owners keep some.
  tidy_up(scenario, pins, limits, corridors.join_pins_and_pieces(scenario, pins, limits, owners))
}

fn tidy_up(
  scenario: Scenario,
  pins: [Size?],
  limits: [TripLimit?],
  take owners: List<Size>,
) -> List<Size>? {
  adopt_stranded(scenario, edit owners)
  if trips.is_anyone_limited(limits) {
    is_lifeline = corridors.find_lifelines(scenario, pins, limits, owners)
    owners = try handover.bring_within_limits(scenario, limits, owners, is_lifeline)
  }

  undo_excess_moves(scenario, pins, limits, owners)
}

// Gives each district that's cut off from its owner's home to the nearest territory.
fn adopt_stranded(scenario: Scenario, edit owners: List<Size>) {
  var is_joined = plan.steps_from_home(scenario, owners).map(steps => steps is not none)
  var queue = Deque<Size>()
  for district in 0..owners.size {
    if is_joined[district] { queue.push_back(district) }
  }

  while queue.pop_front() is some(district) {
    for neighbor in scenario.districts[district].neighbors {
      if is_joined[neighbor] { continue }
      is_joined[neighbor] = true
      owners[neighbor] = owners[district]
      queue.push_back(neighbor)
    }
  }
}

// Trades districts back to today's owners, until the allowance is met, no more can go back, or it
// has taken too long.
fn undo_excess_moves(
  scenario: Scenario,
  pins: [Size?],
  limits: [TripLimit?],
  take owners: List<Size>,
) -> List<Size> {
  // A district on a pin's way home can go back if there's another way. But finding out explores the
  // whole corridor each time, which takes too long on a huge one.
  is_lifeline = corridors.find_lifelines(scenario, pins, limits, owners)

  var board = Board(scenario, pins, limits, owners), queue = Deque<Size>()
  for district in 0..scenario.districts.size { queue.push_back(district) }
  while board.accounts_moved > scenario.max_accounts_moved and queue.pop_front() is some(district) {
    if board.effort() > max_effort { break }
    if is_lifeline[district] and board.effort() > max_effort_on_lifelines { continue }
    trade = board.offer(district, scenario.districts[district].owner) else continue
    if trade.effect.districts_moved >= 0 or trade.effect.accounts_moved > 0 { continue }
    board.apply(trade)
    for returned in trade.districts {
      for neighbor in scenario.districts[returned].neighbors { queue.push_back(neighbor) }
    }
  }

  board.owners
}
