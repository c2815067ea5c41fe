import ./maps { drawn, grid, no_pins }

test "a district takes along those that it would cut off" {
  scenario = grid(["Aaaa", "bbbB"], 9)
  pins = no_pins(scenario)
  limits = scenario.starting_limits()
  var board = Board(scenario, pins, limits, scenario.todays_owners())
  board.apply(board.offer(1, 1) else panic("it's on the border"))
  expect board.owners == drawn(["abbb", "bbbb"])
}

test "a district on a loop goes alone" {
  scenario = grid(["Aaa", "aBa", "aaa"], 9)
  pins = no_pins(scenario)
  limits = scenario.starting_limits()
  var board = Board(scenario, pins, limits, scenario.todays_owners())
  expect board.offer(1, 1)?.districts == [1]
}

test "homes, pinned districts and the way to them aren't traded" {
  scenario = grid(["Aaaa", "bbbB"], 9)
  var pins = no_pins(scenario)
  pins[2] = 0
  limits = scenario.starting_limits()
  var board = Board(scenario, pins, limits, scenario.todays_owners())
  expect board.offer(each(0, 1, 2), 1) is none
  expect board.offer(3, 1) is not none
}

test "a district takes along those that it would leave too far, if the new owner can reach them" {
  scenario = grid(["Aaa", "aBa", "aaa"], 9)
  pins = no_pins(scenario)
  limits: List<TripLimit?> = [4, each(1, 2)]
  var board = Board(scenario, pins, limits, scenario.todays_owners())
  offered = board.offer(1, 1)
  if limits[1] == 1 { expect offered is none } else { expect offered?.districts == [2, 5, 1] }
}

test "any run of trades keeps the rules, the totals and the border" (
  seed: u16,
  is_grid: Bool,
  has_limits: Bool,
) {
  scenario = if is_grid {
    grid(["Aaabb", "aaabB", "accbb", "cCccc"], 20)
  } else {
    maps.small_map(seed, 99)
  }

  var rng = random.new(seed), pins = no_pins(scenario)
  pinned = rng.below(pins.size)
  pins[pinned] = scenario.districts[pinned].owner

  limits = if has_limits {
    maps.limits_near_today(scenario, edit rng)
  } else {
    scenario.starting_limits()
  }

  var board = Board(scenario, pins, limits, scenario.todays_owners())
  for _ in 0..100 {
    (district, to) = board.pick(edit rng) else continue
    offered = board.offer(district, to)
    var alone = copy board.owners
    alone[district] = to
    expect (offered is some(trade) and trade.districts.size == 1)
      == (maps.obeys_rules(scenario, pins, alone) and maps.keeps_limits(scenario, limits, alone))

    // An offer that's turned down has to leave no trace.
    if has_limits and rng.chance(0.3) { continue }
    board.apply(offered else continue)
    expect plan.check(scenario, pins, limits, board.owners)?.score(scenario) == board.score()
    for at in 0..pins.size { expect board.border.has(at) or not board.is_on_border(at) }
  }
}
