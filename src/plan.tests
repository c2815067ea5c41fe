import random
import ./maps { drawn, grid, no_pins }

test "a plan shows its workloads and its disruption" {
  scenario = maps.weighted_grid(["AaaB"], 9, at => (100 * (at + 1), at + 2))
  plan = check(scenario, no_pins(scenario), [none, none], drawn(["abbb"]))
    else panic("it obeys the rules")
  expect plan.workloads == [100, 900]
  expect plan.imbalance() == 4 and plan.accounts_moved == 7 and plan.districts_moved == 2
}

test "owners that break any one rule are refused" {
  scenario = grid(["Aaa", "aaB"], 2)
  pins = no_pins(scenario)
  limits = scenario.starting_limits()
  expect check(scenario, pins, limits, drawn(["aab", "abb"])) is not none
  expect check(scenario, pins, limits, drawn(["abb", "abb"])) is none  // over the allowance
  expect check(scenario, pins, limits, drawn(["aaa", "bab"])) is none  // cut off
  expect check(scenario, pins, limits, drawn(["aaa", "aaa"])) is none  // a home given away
  expect check(scenario, pins, limits, drawn(["aac", "aab"])) is none  // an unknown owner
  expect check(scenario, pins, limits, drawn(["aaa", "aa"])) is none   // a district left out
  expect check(scenario, [none, none, 0, none, none, none], limits, drawn(["aab", "abb"])) is none
}

test "the check accepts exactly the owners that obey the rules" {
  scenario = maps.small_map(each(0..60))
  var pins = no_pins(scenario)
  if each(false, true) { pins[pins.size - 1] = 0 }
  var rng = random.new(0)
  limits = each(scenario.starting_limits(), maps.limits_near_today(scenario, edit rng))
  for owners in maps.every_assignment(scenario) {
    expect (check(scenario, pins, limits, owners) is not none)
      == (maps.obeys_rules(scenario, pins, owners) and maps.keeps_limits(scenario, limits, owners))
  }
}

test "the largest workloads don't overflow" {
  most = 50_000 * 100_000_000
  expect standard_deviation(2, most, sum_of_squares([most, 0])) == Hours.units(most / 2)
}

// The exact deviation is a shade under 2,230,602,684.845 hours, which floats alone round up.
test "an imbalance is rounded exactly, even among huge workloads" {
  workloads = [971_265_543_467, 976_030_989_868, 500_483_979_042]
  expect standard_deviation(3, workloads.sum(), sum_of_squares(workloads))
    == Hours.units(223_060_268_484)
}

test "an imbalance of exactly half a hundredth rounds up" {
  expect standard_deviation(2, 1, sum_of_squares([1, 0])) == Hours.units(1)
}
