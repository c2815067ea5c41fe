import ./maps { drawn, grid, no_pins }

test "a district takes along those that it would cut off" {
  scenario = grid(["Aaaa", "bbbB"], 9)
  pins = no_pins(scenario)
  var board = Board(scenario, pins, scenario.todays_owners())
  board.apply(board.offer(1, 1) else panic("it's on the border"))
  expect board.owners == drawn(["abbb", "bbbb"])
}

test "a district on a loop goes alone" {
  scenario = grid(["Aaa", "aBa", "aaa"], 9)
  pins = no_pins(scenario)
  var board = Board(scenario, pins, scenario.todays_owners())
  expect board.offer(1, 1)?.districts == [1]
}

test "homes, pinned districts and the way to them aren't traded" {
  scenario = grid(["Aaaa", "bbbB"], 9)
  var pins = no_pins(scenario)
  pins[2] = 0
  var board = Board(scenario, pins, scenario.todays_owners())
  expect board.offer(each(0, 1, 2), 1) is none
  expect board.offer(3, 1) is not none
}

test "any run of trades keeps the rules, the totals and the border" (seed: u16, is_grid: Bool) {
  scenario = if is_grid {
    grid(["Aaabb", "aaabB", "accbb", "cCccc"], 20)
  } else {
    maps.small_map(seed, 99)
  }

  var rng = random.new(seed), pins = no_pins(scenario)
  pinned = rng.below(pins.size)
  pins[pinned] = scenario.districts[pinned].owner

  var board = Board(scenario, pins, scenario.todays_owners())
  for _ in 0..100 {
    (district, to) = board.pick(edit rng) else continue
    trade = board.offer(district, to) else continue
    var alone = copy board.owners
    alone[district] = to
    expect (trade.districts.size == 1) == maps.obeys_rules(scenario, pins, alone)

    board.apply(trade)
    expect plan.check(scenario, pins, board.owners)?.score(scenario) == board.score()
    for at in 0..pins.size { expect board.border.has(at) or not board.is_on_border(at) }
  }
}
