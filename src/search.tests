import ./maps { drawn, grid, no_pins }

// Searches until it settles, and expects each thing that it finds to be valid and better.
fn settle(scenario: Scenario, limits: [TripLimit?]) -> Plan {
  settle_with_pins(scenario, no_pins(scenario), limits)
}

fn settle_with_pins(scenario: Scenario, pins: [Size?], limits: [TripLimit?]) -> Plan {
  var best =
    plan.check(scenario, pins, limits, scenario.todays_owners()) else panic("today's is valid")
  var search = Search(0)
  while not search.is_settled() {
    owners = search.advance(scenario, pins, limits, best) else continue
    found = plan.check(scenario, pins, limits, owners) else panic("the search broke a rule")
    expect maps.obeys_rules(scenario, pins, owners) and maps.keeps_limits(scenario, limits, owners)
    expect found.score(scenario) < best.score(scenario)
    best = found
  }

  best
}

test "on a small map, the search finds the best plan that there is" {
  seed = each(0..500)
  scenario = maps.small_map(seed)
  pins = no_pins(scenario)
  var rng = random.new(seed)
  limits = each(scenario.starting_limits(), maps.limits_near_today(scenario, edit rng))
  scores = maps.every_assignment(scenario)
    .filter_map(owners => plan.check(scenario, pins, limits, owners)?.score(scenario))
  expect scores.min() == settle(scenario, limits).score(scenario)
}

test "work is passed along a chain of territories" {
  scenario = grid(["AaaaaaaBbbbbbC"], 9)
  expect settle(scenario, scenario.starting_limits()).owners == drawn(["aaaaabbbbbcccc"])
}

// Ann lives in a town one column wide, and Bo in one of three. Cy may own land between them, and
// then has as much work as Bo, in a home at its top. A straight way along Ann's row would take one
// district from Bo's town, and the allowance and Ann's limit may be just enough for that.
test "however wide the empty land, work crosses it if the allowance, pins and limits permit" {
  set_time_limit(120s)
  var rng = random.new(each(0..60))
  (width, height) = (8 + rng.below(30), 2 + rng.below(3))
  (border, town, row) = (1 + rng.below(3), width - 3, 1 + rng.below(height - 1))
  has_cy = rng.chance(0.3)
  rows = List.filled_by(height, y => {
    middle = if not has_cy { "b" } else if y == 0 { "C" } else { "c" }
    (if y == row { "A" } else { "a" })
      + "a".repeat(border - 1)
      + middle
      + middle.lower_ascii().repeat(town - border - 1)
      + "bb"
      + if y == row { "B" } else { "b" }
  })

  accounts = rng.below(3)
  rows_cut_off = if has_cy { height - 1 - row } else { 0 }
  needed = (town - border) * (1 + rows_cut_off) * accounts + 1
  allowance = if rng.chance(0.5) { needed } else { 1_000 }
  scenario = maps.weighted_grid(rows.map(each => each[..]), allowance, at => {
    if at % width == 0 or at % width >= town { return (1_000, 1) }
    (if has_cy and at == border { 3_000 * height } else { 0 }, accounts)
  })

  var limits = scenario.starting_limits(), pins = no_pins(scenario)
  if rng.chance(0.5) { limits[0] = town + max(rows_cut_off - 1, 0) }
  if rng.chance(0.5) {
    pinned = border + rng.below(town - border)
    pins[pinned] = scenario.districts[pinned].owner
  }

  expect settle_with_pins(scenario, pins, limits).workloads[0] > 1_000 * height
}

test "on a map that's mostly empty, each plan keeps the rules, the pins and the limits" (
  seed: u16,
) {
  var rng = random.new(seed)
  weights =
    List.filled_by(32, _ => (if rng.chance(0.7) { 0 } else { rng.below(900) }, rng.below(3)))
  rows: List<Str> = ["Aaaabbbb", "aaacbbbB", "aacccbbb", "acCccccb"]
  scenario = maps.weighted_grid(rows, rng.below(16), at => weights[at])
  pins = scenario.todays_owners().map(owner => if rng.chance(0.1) { some(owner) } else { none })
  _ = settle_with_pins(scenario, pins, maps.limits_near_today(scenario, edit rng))
}

test "a generous allowance isn't spent for nothing" {
  scenario = grid(["Aaaaaab", "aaaaaab", "aaaaaab", "aaaaaaB"], 1_000)
  expect settle(scenario, scenario.starting_limits()).score(scenario)
    == Score { excess_imbalance: 0, imbalance: 0, accounts_moved: 10, districts_moved: 10 }
}

test "with no allowance, only districts without accounts move" {
  scenario = maps.weighted_grid(["AaaaaB"], 0, at => (100, if at == 4 { 0 } else { 1 }))
  expect settle(scenario, scenario.starting_limits()).owners == drawn(["aaaabb"])
}

// A search in the middle of a pass, which carries on from these owners whatever rules they break.
pub fn search_from(take owners: List<Size>) -> Search {
  Search { rng: random.new(0), pass: Pass { owners, price: 0.0, heat: 0.0, sweeps: 2 } }
}
