import random
import ./maps { drawn, grid }

type Step = search | pin(district: u8, person: u8)

fn start(scenario: Scenario) -> Call {
  Call.start("q", Frozen.of(scenario), 0) else panic("there's a plan")
}

test "every proposal obeys the rules and the pins so far" (seed: u16, steps: List<Step>) {
  scenario = maps.small_map(seed)
  var call = start(scenario), acknowledged = maps.no_pins(scenario)
  for step in steps {
    match step {
      :search => call.advance()
      :pin(any_district, any_person) => {
        district = any_district % scenario.districts.size
        person = any_person % scenario.representatives.size
        call.pin(district, person) catch _ { continue }
        acknowledged[district] = person
      }
    }

    expect maps.obeys_rules(scenario, acknowledged, call.latest.owners)
  }
}

// The map is large enough that a pass takes several rounds.
test "pins hold when they arrive in the middle of a pass" {
  rows = List.filled_by(40, row => match row {
    0 => "A" + "a".repeat(299)
    39 => "B" + "b".repeat(299)
    else => "a".repeat(300)
  })

  scenario = grid(rows.map(row => row[..]), 6_000)
  var call = start(scenario), acknowledged = maps.no_pins(scenario)
  for round in 0..8 {
    call.advance()
    expect plan.keeps_pins(acknowledged, call.latest.owners)
    for district in round..scenario.districts.size by 101 {
      person = call.latest.owners[district]
      call.pin(district, person)
      acknowledged[district] = person
    }
  }
}

test "pins to today's owners are never refused" (seed: u16, districts: List<u8>) {
  scenario = maps.small_map(seed)
  var call = start(scenario)
  for any_district in districts {
    call.advance()
    district = any_district % scenario.districts.size
    call.pin(district, scenario.districts[district].owner)
  }
}

// Whether some plan honors a set of pins is an NP-hard question, so other maps can have misses.
test "on these small maps, every pin that some plan could honor is accepted" {
  var possible = 0, accepted = 0
  for seed in 0..2_100 {
    scenario = maps.small_map(seed)
    var call = start(scenario), rng = random.new(seed)
    valid = maps.every_assignment(scenario)
      .filter(owners => maps.obeys_rules(scenario, call.pins, owners))
    for _ in 0..6 {
      call.advance()
      district = rng.below(scenario.districts.size)
      person = rng.below(scenario.representatives.size)
      if call.latest.owners[district] == person { continue }
      if not valid.any(
        owners => owners[district] == person and plan.keeps_pins(call.pins, owners)
      ) {
        continue
      }

      possible += 1
      call.pin(district, person) catch _ { continue }
      accepted += 1
    }
  }

  expect possible > 100 and accepted == possible
}

test "a representative who lives just outside their territory is joined to it" {
  call = start(grid(["aaaabAbbbB", "aaaabbbbbb", "aaaabbbbbb"], 1))
  expect call.latest.owners == drawn(["aaaaaabbbb", "aaaabbbbbb", "aaaabbbbbb"])
}

// In the two misses, two representatives' corridors compete, and the one that saves less goes
// first.
test "territories that one move would mend are accepted, on all but two of these small maps" {
  var misses = List<Int>()
  for seed in 0..1_000 {
    valid = maps.small_map(seed)
    for at, district in valid.districts {
      for person in 0..valid.representatives.size {
        var today = valid.todays_owners()
        today[at] = person
        changed = maps.with_owners(valid, today, district.accounts)
        if Call.start("q", Frozen.of(changed), 0) is none { misses.push(seed) }
      }
    }
  }

  expect misses == [654, 776]
}

test "a pin that undoes one move keeps the rest of the progress" {
  var call = start(grid(["AaaaaaaB"], 9))
  while not call.is_settled() { call.advance() }
  expect call.latest.owners == drawn(["aaaabbbb"])
  call.pin(4, 0)
  expect call.latest.owners == drawn(["aaaaabbb"])
}

// Each pin takes one more district along the row, so proposal n gives Ann n districts.
test "a call remembers its first proposal and the 31 before the latest" {
  var call = start(grid(["A" + "b".repeat(50) + "B"], 99))
  for district in 1..=40 { call.pin(district, 0) }

  expect call.proposal_count == 41
  remembered = call.remembered.map(past => past.owners.count(owner => owner == 0))
  expect remembered == [1] + List.filled_by(31, at => 10 + at)
}

test "just the first proposal, the latest and the 31 before it can be restored" {
  latest = each(1, 2, 32, 33, 34, 35, 41)

  // Each limit takes one more district from Bo, so proposal n gives Ann n districts.
  var call = start(grid(["A" + "b".repeat(50) + "B"], 99))
  for taken in 1..latest { call.limit(1, 50 - taken) }
  call.limit(1, 50)
  expect call.proposal_count == latest

  number = each(1..=42)
  if number > latest {
    expect call.restore(number) fails :not_yet_made
  } else if 1 < number < latest - 31 {
    expect call.restore(number) fails :forgotten
  } else {
    call.restore(number)
    expect call.latest.owners.count(owner => owner == 0) == number
    expect call.proposal_count == latest + if number == latest { 0 } else { 1 }
    expect call.is_settled()
  }
}

test "a proposal that breaks a later pin or limit isn't restored, and the search goes on" {
  var call = start(grid(["AaaaaaaB"], 9))
  call.limit(0, 5)
  expect call.restore(1) fails :breaks_limit("a")
  call.pin(6, 1)
  expect call.restore(1) fails :breaks_pin("6")
  expect call.proposal_count == 2 and not call.is_settled()
}

pub fn break_search(edit call: Call, owners: [Size]) {
  call.search = search.search_from(copy owners)
}

test "a pin holds when the pass in progress has already traded that district away" {
  var call = start(grid(["AaaaaaaB"], 9))
  call.search = search.search_from(drawn(["aaaaaabb"]))
  call.pin(6, 0)
  while not call.is_settled() { call.advance() }
  expect call.latest.owners == drawn(["aaaaaaab"])
}

test "a limit holds when the pass in progress has already gone over it" {
  var call = start(grid(["AaaaaaaB"], 9))
  call.search = search.search_from(drawn(["aaaabbbb"]))
  call.limit(1, 1)
  while not call.is_settled() { call.advance() }
  expect call.latest.owners == drawn(["aaaaaabb"])
}
