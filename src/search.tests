import ./maps { drawn, grid, no_pins }

// Searches until it settles, and expects each thing that it finds to be valid and better.
fn settle(scenario: Scenario, limits: [TripLimit?]) -> Plan {
  pins = no_pins(scenario)
  var best =
    plan.check(scenario, pins, limits, scenario.todays_owners()) else panic("today's is valid")
  var search = Search(0)
  while not search.is_settled() {
    owners = search.advance(scenario, pins, limits, best) else continue
    found = plan.check(scenario, pins, limits, owners) else panic("the search broke a rule")
    expect found.score(scenario) < best.score(scenario)
    best = found
  }

  best
}

test "on a small map, the search finds the best plan that there is" {
  seed = each(0..500)
  scenario = maps.small_map(seed)
  pins = no_pins(scenario)
  var rng = random.new(seed)
  limits = each(scenario.starting_limits(), maps.limits_near_today(scenario, edit rng))
  scores = maps.every_assignment(scenario)
    .filter_map(owners => plan.check(scenario, pins, limits, owners)?.score(scenario))
  expect scores.min() == settle(scenario, limits).score(scenario)
}

test "work is passed along a chain of territories" {
  scenario = grid(["AaaaaaaBbbbbbC"], 9)
  expect settle(scenario, scenario.starting_limits()).owners == drawn(["aaaaabbbbbcccc"])
}

test "a generous allowance isn't spent for nothing" {
  scenario = grid(["Aaaaaab", "aaaaaab", "aaaaaab", "aaaaaaB"], 1_000)
  expect settle(scenario, scenario.starting_limits()).score(scenario)
    == Score { excess_imbalance: 0, imbalance: 0, accounts_moved: 10, districts_moved: 10 }
}

test "with no allowance, only districts without accounts move" {
  scenario = maps.weighted_grid(["AaaaaB"], 0, at => (100, if at == 4 { 0 } else { 1 }))
  expect settle(scenario, scenario.starting_limits()).owners == drawn(["aaaabb"])
}

// A search in the middle of a pass, which carries on from these owners whatever rules they break.
pub fn search_from(take owners: List<Size>) -> Search {
  Search { rng: random.new(0), pass: Pass { owners, price: 0.0, heat: 0.0, sweeps: 2 } }
}
