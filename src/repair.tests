import ./maps { drawn, grid, no_pins }

test "a district that's cut off joins the territory around it" {
  scenario = grid(["Aabb", "abba", "abbB"], 9)
  expect mend(scenario, no_pins(scenario), scenario.todays_owners())
    == drawn(["aabb", "abbb", "abbb"])
}

test "a home goes back to the person who lives there" {
  scenario = grid(["AabB"], 9)
  expect mend(scenario, no_pins(scenario), drawn(["aaaa"])) == drawn(["aaab"])
}

test "just enough moves are undone to meet the allowance" {
  scenario = grid(["AbbbbbB"], 2)
  expect mend(scenario, no_pins(scenario), drawn(["aaaaaab"])) == drawn(["aaabbbb"])
}

test "territories that obey the rules are left alone" (seed: u16) {
  scenario = maps.small_map(seed)
  expect mend(scenario, no_pins(scenario), scenario.todays_owners()) == scenario.todays_owners()
}

test "a distant pin gets a corridor through the fewest accounts" {
  scenario =
    maps.weighted_grid(["Abbb", "bbbb", "bbbB"], 9, at => (100, if at == 1 { 50 } else { 1 }))
  var pins = no_pins(scenario)
  pins[5] = 0
  expect mend(scenario, pins, scenario.todays_owners()) == drawn(["abbb", "aabb", "bbbb"])
}

test "a corridor goes around another pin's only way home" {
  scenario = grid(["aaaa", "abaa", "Abaa", "aBaa"], 99)
  var pins = no_pins(scenario)
  pins[5] = 1
  pins[10] = 0
  expect mend(scenario, pins, drawn(["bbbb", "bbbb", "abbb", "abbb"]))
    == drawn(["aaab", "abab", "abab", "abbb"])
}

test "a piece that a pin cuts off gets a corridor, if giving it away is over the allowance" {
  scenario = grid(["bbBbbbbbbb", "Aaaaaaaaaa", "cccccccccc", "Cccccccccc"], 4)
  var pins = no_pins(scenario)
  pins[12] = 1
  expect mend(scenario, pins, scenario.todays_owners())
    == drawn(["bbbbbbbbbb", "aabaaaaaaa", "caaacccccc", "cccccccccc"])
}
