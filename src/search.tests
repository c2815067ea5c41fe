import ./maps { drawn, grid, no_pins }

// Searches until it settles, and expects each thing that it finds to be valid and better.
fn settle(scenario: Scenario, pins: [Size?]) -> Plan {
  var best = plan.check(scenario, pins, scenario.todays_owners()) else panic("today's is valid")
  var search = Search(0)
  while not search.is_settled() {
    owners = search.advance(scenario, pins, best) else continue
    found = plan.check(scenario, pins, owners) else panic("the search broke a rule")
    expect found.score(scenario) < best.score(scenario)
    best = found
  }

  best
}

test "on a small map, the search finds the best plan that there is" {
  scenario = maps.small_map(each(0..500))
  pins = no_pins(scenario)
  scores = maps.every_assignment(scenario)
    .filter_map(owners => plan.check(scenario, pins, owners)?.score(scenario))
  expect scores.min() == settle(scenario, pins).score(scenario)
}

test "work is passed along a chain of territories" {
  scenario = grid(["AaaaaaaBbbbbbC"], 9)
  expect settle(scenario, no_pins(scenario)).owners == drawn(["aaaaabbbbbcccc"])
}

test "a generous allowance isn't spent for nothing" {
  scenario = grid(["Aaaaaab", "aaaaaab", "aaaaaab", "aaaaaaB"], 1_000)
  expect settle(scenario, no_pins(scenario)).score(scenario)
    == Score { excess_imbalance: 0, imbalance: 0, accounts_moved: 10, districts_moved: 10 }
}

test "with no allowance, only districts without accounts move" {
  scenario = maps.weighted_grid(["AaaaaB"], 0, at => (100, if at == 4 { 0 } else { 1 }))
  expect settle(scenario, no_pins(scenario)).owners == drawn(["aaaabb"])
}

// A search in the middle of a pass, which carries on from these owners whatever rules they break.
pub fn search_from(take owners: List<Size>) -> Search {
  Search { rng: random.new(0), pass: Pass { owners, price: 0.0, heat: 0.0, sweeps: 2 } }
}
