// A manager who checks one call's replies against the request, as README.md describes them. It goes
// by ids, and shares no code with the server.
import random
import ./proposal { Move, Proposal }
import ./protocol { Limited, Pinned, Reply, Restored, Solve }
import ./scenario { DistrictInput, Hours, Id, Percent, RepresentativeInput }
import ./travel { GivenTravel }
import ./trips { TripLimit }

// A connected map of up to 12 districts, listed in no particular order. In one map of three, some
// of today's owners are scrambled, which usually breaks the rules. Most maps give their travel,
// and about half have limits.
pub fn random_request(call: Id, seed: Int) -> Solve {
  var rng = random.new(seed), districts = List<DistrictInput>()
  count = 2 + rng.below(3)
  for at in 0..count + rng.below(9) {
    var district = DistrictInput {
      id: "d{at}",
      neighbors: [],
      hours: Hours.units(rng.below(8) * 133),
      accounts: rng.below(4),
      owner: "r{at}",
    }

    if at > 0 {
      parent = districts[rng.below(at)]
      district.neighbors.push(parent.id)
      if at >= count { district.owner = parent.owner }
    }

    for other in 0..at {
      if rng.chance(0.2) { districts[other].neighbors.push(district.id) }
    }

    districts.push(district)
  }

  if rng.below(3) == 0 {
    for edit district in districts {
      if rng.chance(0.3) { district.owner = "r{rng.below(count)}" }
    }
  }

  var representatives =
    List.filled_by(count, at => RepresentativeInput { id: "r{at}", home: "d{at}" })
  rng.shuffle(edit districts)
  rng.shuffle(edit representatives)
  tolerance_percent: Percent = if rng.chance(0.5) { 1 } else { 30 }
  if rng.chance(0.7) {
    for edit district in districts {
      district.travel = district.neighbors.map(_ => GivenTravel(1 + rng.below(5)))
    }
  }

  var max_trip: TripLimit? = none
  if rng.chance(0.3) { max_trip = rng.below(16) }
  for edit person in representatives {
    if rng.chance(0.1) { person.max_trip = rng.below(16) }
  }

  Solve {
    call,
    districts,
    representatives,
    max_accounts_moved: rng.below(14),
    max_trip,
    tolerance_percent,
    seed,
  }
}

pub type Manager {
  pub request: Solve,
  pins: List<Pinned> = [],
  limits: List<TripLimit?>,
  proposals: List<Proposal> = [],
  is_forced: Bool = false,  // whether a request has made the latest proposal obsolete
  is_settled: Bool = false,
}

pub fn Manager.new(take request: Solve) -> Manager {
  limits = request.representatives.map(person => person.max_trip else request.max_trip)
  Manager { request, limits }
}

// Takes the replies to one request, or from one round of the search.
pub fn Manager.read(edit self, replies: [Reply]) {
  for reply in replies {
    match reply {
      :proposal(proposal) => @read_proposal(proposal)
      :pinned(pin) => @read_pin(pin)
      :limited(limit) => @read_limit(limit)
      :restored(restored) => @read_restore(restored, replies[1..])
      :done(done) => expect done.reason is not :failed and @proposals.size == done.proposals
      :error(refusal) => expect refusal.code is :bad_pin | :bad_restore | :no_plan | :unknown_call
      :settled(_) => @is_settled = true
      :started(_) => {}
    }
  }

  expect not @is_forced
}

fn Manager.read_pin(edit self, pin: Pinned) {
  latest = @proposals.last() else panic("a pin comes after proposal 1")
  @is_forced = owner_in(latest, pin.district) != pin.representative
  expect pin.proposal == latest.number + if @is_forced { 1 } else { 0 }
  @pins.push(pin)
  if @is_forced { @is_settled = false }
}

fn Manager.read_limit(edit self, limit: Limited) {
  latest = @proposals.last() else panic("a limit comes after proposal 1")
  for at, person in @request.representatives {
    if person.id == limit.representative { @limits[at] = limit.max_trip }
  }

  @is_forced = not @is_within_limits(latest)
  expect limit.proposal == latest.number + if @is_forced { 1 } else { 0 }
  @is_settled = false
}

pub fn Manager.can_restore(self, number: Int) -> Bool {
  chosen = @proposals.get(number - 1) else return false
  (number == 1 or @proposals.last_items(32).has(chosen))
    and @pins.all(pin => owner_in(chosen, pin.district) == pin.representative)
    and @is_within_limits(chosen)
}

fn Manager.read_restore(edit self, restored: Restored, rest: [Reply]) {
  chosen = @proposals[restored.from - 1]
  @is_forced = chosen.territories != @proposals.last()?.territories
  expect restored.proposal == @proposals.size + if @is_forced { 1 } else { 0 }
  if @is_forced {
    expect rest is [:proposal(next), :settled(_)]
      and next == Proposal { ..chosen, number: restored.proposal }
  } else {
    expect rest is [:settled(_)]
  }
}

fn Manager.read_proposal(edit self, proposal: Proposal) {
  expect proposal.call == @request.call and proposal.number == @proposals.size + 1
  expect @is_forced or not @is_settled
  for pin in @pins {
    expect owner_in(proposal, pin.district) == pin.representative
  }

  check_territories(@request, proposal)
  check_numbers(@request, proposal)
  check_trips(@request, proposal)
  expect @is_within_limits(proposal)
  if @proposals.last() is some(last) and not @is_forced {
    expect rank(@request, proposal) < rank(@request, last)
  }

  @proposals.push(proposal)
  @is_forced = false
}

fn Manager.is_within_limits(self, proposal: Proposal) -> Bool {
  for at, territory in proposal.territories {
    if @limits[at] is some(limit) and territory.longest_trip > limit { return false }
  }

  true
}

fn owner_in(proposal: Proposal, district: Id) -> Id {
  [territory] = proposal.territories.filter(each => each.districts.has(district))
    else panic("{district} should have exactly one representative")
  territory.representative
}

fn check_territories(request: Solve, proposal: Proposal) {
  expect proposal.territories.sum(territory => territory.districts.size) == request.districts.size
  expect proposal.territories.map(each => each.representative)
    == request.representatives.map(each => each.id)
  for at, territory in proposal.territories {
    members = request.districts.filter(district => territory.districts.has(district.id))
    expect territory.hours.units == members.sum(district => district.hours.units)

    var joined = members.filter(district => district.id == request.representatives[at].home)
    expect joined.size == 1
    for _ in members {
      joined = members.filter(
        a => joined.any(b => a.id == b.id or a.neighbors.has(b.id) or b.neighbors.has(a.id))
      )
    }

    expect joined == members
  }
}

fn check_trips(request: Solve, proposal: Proposal) {
  for at, territory in proposal.territories {
    members = request.districts.filter(district => territory.districts.has(district.id))
    var trips = Map.of(members, district => (district.id, 1 << 40))
    trips[request.representatives[at].home] = 0
    for _ in members {
      for district in members {
        for side, neighbor in district.neighbors {
          time = if district.travel is some(times) { Int(times[side]) } else { 1 }
          here = trips.get(district.id) else panic("it's a member")
          there = trips.get(neighbor) else continue
          trips[district.id] = min(here, there + time)
          trips[neighbor] = min(there, here + time)
        }
      }
    }

    expect trips.values().max() == territory.longest_trip
    expect members.first_where(each => trips.get(each.id) == territory.longest_trip)?.id
      == territory.farthest
  }
}

fn check_numbers(request: Solve, proposal: Proposal) {
  moves = request.districts.map(district => Move {
    district: district.id,
    from: district.owner,
    to: owner_in(proposal, district.id),
    accounts: district.accounts,
  })

  expect proposal.moves == moves.filter(move => move.from != move.to)
  expect proposal.accounts_moved == proposal.moves.sum(move => move.accounts)
  expect proposal.accounts_moved <= request.max_accounts_moved

  mean = mean_workload(request)
  variance = proposal.territories.sum(each => (F64(each.hours.units) - mean).powi(2))
    / F64(proposal.territories.size)
  expect (F64(proposal.imbalance_hours.units) - variance.sqrt()).abs() < 0.500001
}

// In hundredths of an hour.
fn mean_workload(request: Solve) -> F64 {
  F64(request.districts.sum(district => district.hours.units)) / F64(request.representatives.size)
}

// Lower is better.
fn rank(request: Solve, proposal: Proposal) -> (Int, Int, Int, Int) {
  imbalance = proposal.imbalance_hours.units
  is_even =
    F64(imbalance) <= mean_workload(request) * F64(request.tolerance_percent.units) / 10_000.0
  (if is_even { 0 } else { imbalance }, proposal.accounts_moved, proposal.moves.size, imbalance)
}
