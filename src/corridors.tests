import ./maps { drawn, grid, no_pins }

test "no more pins are joined once the effort is spent" {
  scenario = grid(["bbAbb", "bbBbb"], 9)
  var pins = no_pins(scenario)
  for district in [0, 4] { pins[district] = 0 }

  // Looking over this map takes 36, which leaves enough to begin one corridor.
  limits = scenario.starting_limits()
  var corridors = Corridors(scenario, pins, limits, scenario.todays_owners())
  corridors.effort = max_effort - 40
  corridors.join_pins(pins)
  expect corridors.owners == drawn(["aaaba", "bbbbb"])
}
