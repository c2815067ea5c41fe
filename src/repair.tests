import random
import ./maps { drawn, grid, no_pins }

test "a district that's cut off joins the territory around it" {
  scenario = grid(["Aabb", "abba", "abbB"], 9)
  expect mend(scenario, no_pins(scenario), scenario.starting_limits(), scenario.todays_owners())
    == drawn(["aabb", "abbb", "abbb"])
}

test "a home goes back to the person who lives there" {
  scenario = grid(["AabB"], 9)
  expect mend(scenario, no_pins(scenario), scenario.starting_limits(), drawn(["aaaa"]))
    == drawn(["aaab"])
}

test "just enough moves are undone to meet the allowance" {
  scenario = grid(["AbbbbbB"], 2)
  expect mend(scenario, no_pins(scenario), scenario.starting_limits(), drawn(["aaaaaab"]))
    == drawn(["aaabbbb"])
}

test "territories that obey the rules are left alone" (seed: u16) {
  scenario = maps.small_map(seed)
  expect mend(scenario, no_pins(scenario), scenario.starting_limits(), scenario.todays_owners())
    == scenario.todays_owners()
}

test "a distant pin gets a corridor through the fewest accounts" {
  scenario =
    maps.weighted_grid(["Abbb", "bbbb", "bbbB"], 9, at => (100, if at == 1 { 50 } else { 1 }))
  var pins = no_pins(scenario)
  pins[5] = 0
  expect mend(scenario, pins, scenario.starting_limits(), scenario.todays_owners())
    == drawn(["abbb", "aabb", "bbbb"])
}

test "a corridor goes around another pin's only way home" {
  scenario = grid(["aaaa", "abaa", "Abaa", "aBaa"], 99)
  var pins = no_pins(scenario)
  pins[5] = 1
  pins[10] = 0
  expect mend(scenario, pins, scenario.starting_limits(), drawn(["bbbb", "bbbb", "abbb", "abbb"]))
    == drawn(["aaab", "abab", "abab", "abbb"])
}

test "a piece that a pin cuts off gets a corridor, if giving it away is over the allowance" {
  scenario = grid(["bbBbbbbbbb", "Aaaaaaaaaa", "cccccccccc", "Cccccccccc"], 4)
  var pins = no_pins(scenario)
  pins[12] = 1
  expect mend(scenario, pins, scenario.starting_limits(), scenario.todays_owners())
    == drawn(["bbbbbbbbbb", "aabaaaaaaa", "caaacccccc", "cccccccccc"])
}

test "just the districts that are too far are handed over, if someone is next to them" {
  scenario = grid(["AaaaaaaB"], 9)
  expect mend(
    scenario,
    no_pins(scenario),
    [5, each<TripLimit?>(none, 1, 9)],
    scenario.todays_owners(),
  ) == drawn(["aaaaaabb"])
}

test "the way to a district that's too far is handed over with it" {
  scenario = grid(["aaaa", "aBaa", "Aaaa"], 9)
  mended =
    mend(scenario, no_pins(scenario), [4, 3], scenario.todays_owners()) else panic("b can reach it")
  expect mended[3] == 1 and mended.count(owner => owner == 1) == 4
}

test "with allowance to spare and no pins, limits are kept if any plan keeps them" (seed: u16) {
  scenario = maps.small_map(seed, 99)
  pins = no_pins(scenario)
  var rng = random.new(seed)
  limits = scenario.representatives.map(_ => if rng.chance(0.2) {
    none
  } else {
    TripLimit.of(rng.below(8))
  })

  is_possible = maps.every_assignment(scenario).any(owners => {
    maps.obeys_rules(scenario, pins, owners) and maps.keeps_limits(scenario, limits, owners)
  })

  mended = mend(scenario, pins, limits, scenario.todays_owners())
  expect (mended is not none) == is_possible
  if mended is some(owners) {
    expect plan.check(scenario, pins, limits, owners) is not none
  }
}

test "a pin's corridor moves more accounts if the cheapest one is over the limit" {
  scenario =
    maps.weighted_grid(["Abbb", "bbbb", "bbbB"], 99, at => (100, if at == 1 { 50 } else { 1 }))
  var pins = no_pins(scenario)
  pins[2] = 0
  expect mend(scenario, pins, [3, none], scenario.todays_owners())
    == drawn(["aaab", "bbbb", "bbbb"])
}

test "districts that are too far get a shortcut, if handing them over is over the allowance" {
  scenario = grid(["Abaaaaa", "aBacccc", "aaacccC"], 1)
  expect mend(scenario, no_pins(scenario), [6, none, none], scenario.todays_owners())
    == drawn(["aaaaaaa", "abacccc", "aaacccc"])
}
