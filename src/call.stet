// One scenario in progress. Every proposal comes from `latest`, which always obeys the rules.
import ./batch { Backlog, WaitingPins }
import ./plan { Plan, honors, obeys_rules, obeys_rules_today }
import ./proposal { Proposal }
import ./repair
import ./scenario { Id, Scenario }
import ./search { Search }
import ./trips { TripLimit, keeps_limits }

const max_remembered_plans = 32

pub type Call {
  pub readonly id: Id,
  pub readonly scenario: Frozen<Scenario>,
  pub readonly pins: List<Size?>,         // who each district is pinned to
  pub readonly limits: List<TripLimit?>,  // each representative's
  pub readonly latest: Frozen<Plan>,
  pub readonly proposal_count: Int = 1,

  // Of the proposals before the latest, the code keeps the first and the most recent. Only the
  // claims see them all.
  pub readonly remembered: List<Frozen<Plan>> = [],
  pub readonly history: ProofOnly<List<Frozen<Plan>>> = proof_only([]),
  search: Search,
}
  claim @latest.value.is_valid(@scenario.value) and honors(@pins, @latest.owners)
  claim keeps_limits(@scenario.value, @limits, @latest.owners)
  claim every past in @remembered { past.value.is_valid(@scenario.value) }
  claim every method { @id == old @id and identical(@scenario, old @scenario) }
  // A pin is never dropped or changed.
  claim every method {
    @pins.size == (old @pins).size
      and every at, pin in old @pins { pin is none or @pins[at] == pin }
  }
  // Each change of plan is a new proposal, with the next number.
  claim @proposal_count == @history.size + 1
  claim every method {
    @history == old @history and @latest == old @latest or @history == old @history + [old @latest]
  }
  // It remembers its first proposal and the 31 before the latest.
  claim @remembered.size == min(@history.size, 32)
  claim every at, past in @remembered {
    past == @history[if at == 0 { 0 } else { @history.size - @remembered.size + at }]
  }
  // If today's territories obey the rules and the starting limits, they're proposal 1.
  claim if obeys_rules_today(@scenario.value, @scenario.value.starting_limits()) {
    (@history.first() else @latest).value.is_todays(@scenario.value)
  }

pub type PinError = pinned_to_another | home_of_another | no_plan
pub data NoPlan {}

pub type RestoreError =
  | not_yet_made
  | forgotten
  | breaks_pin(district: Id)
  | breaks_limit(representative: Id)

// Returns none if there's no plan to start from.
pub fn Call.start(id: Id, take scenario: Frozen<Scenario>, seed: Int) -> Call? {
  claim if obeys_rules_today(scenario.value, scenario.value.starting_limits()) {
    result is not none
  }

  claim if result is some(call) {
    call.id == id
      and identical(call.scenario, scenario)
      and call.proposal_count == 1
      and call.limits == scenario.value.starting_limits()
      and every pin in call.pins { pin is none }
  }

  pins = List<Size?>.filled(scenario.districts.size, none)
  limits = scenario.value.starting_limits()
  first = try mended_plan(scenario.value, pins, limits, scenario.value.todays_owners())
  Call { id, scenario, pins, limits, latest: Frozen.of(first), search: Search(seed) }
}

pub fn Call.is_settled(self) -> Bool { @search.is_settled() }

// Searches for a round, and makes a new proposal if that finds a better plan.
pub fn Call.advance(edit self) {
  claim @pins == old @pins and @limits == old @limits
  claim @proposal_count == old @proposal_count
    or @latest.value.is_better_than((old @latest).value, @scenario.value)

  owners = @search.advance(@scenario.value, @pins, @limits, @latest.value) else return
  better = plan.check(@scenario.value, @pins, @limits, owners) else panic("trades keep the rules")
  if not better.is_better_than(@latest.value, @scenario.value) { panic("the search keeps score") }
  @propose(Frozen.of(better))
}

// Pins a district for the rest of the call. If the latest proposal gives it to someone else, this
// makes a new one, so a pin is only accepted with a plan in hand that honors it.
// Only then does it look through the `backlog`, so that one proposal can serve a whole batch.
pub fn Call.pin(edit self, district: Size, person: Size, backlog: Backlog = Backlog()) {
  require district < @pins.size
  claim if succeeds { @pins == (old @pins).with_item_at(district, person) }
  claim @limits == old @limits
  claim if fails { identical(self, old self) }

  // It makes a new proposal only if the pin forces one.
  claim if succeeds {
    (@proposal_count == old @proposal_count) == ((old @latest).owners[district] == person)
  }

  // A manager can always hold on to something that a remembered proposal shows.
  claim if (old @latest).owners[district] == person { succeeds }
  claim every at, past in old @history {
    if honors(old @pins, past.owners) and keeps_limits(@scenario.value, @limits, past.owners) {
      if (old self).remembers(at + 1) and past.owners[district] == person { succeeds }
    }
  }

  // If today's territories obey the rules and the limits, any of them can be kept as they are.
  claim if obeys_rules_today(@scenario.value, @limits) and (old self).has_only_todays_pins() {
    if person == @scenario.districts[district].owner { succeeds }
  }

  proof holds_what_it_remembers(self)
  if @latest.owners[district] == person {
    @pins[district] = person
    @search.respect_pin(district, person)
    return
  }

  if @pins[district] is not none { fail PinError.pinned_to_another }
  if @scenario.representatives.any(other => other.home == district) {
    fail PinError.home_of_another
  }

  var pins = @pins
  pins[district] = person
  best = @plan_for(pins, @limits) else fail PinError.no_plan
  replacement = @plan_for_batch(pins, backlog.pins_for(@id, @scenario.value), best)
  @propose(replacement)
  prove honors(pins, @latest.owners)
  @pins = pins
  @search.start_over()
}

// Replaces a person's limit. If the latest proposal breaks the new one, this makes another, so a
// limit is only accepted with a plan in hand that keeps it.
pub fn Call.limit(edit self, person: Size, max_trip: TripLimit) {
  require person < @limits.size
  spec asked = (old @limits).with_item_at(person, max_trip)
  claim if succeeds { @limits == asked and not @is_settled() }
  claim @pins == old @pins
  claim if fails { identical(self, old self) }

  // It makes a new proposal only if the limit forces one.
  claim keeps_limits(@scenario.value, asked, (old @latest).owners)
    == (succeeds and @proposal_count == old @proposal_count)

  // A manager can always have a limit that a remembered proposal keeps.
  claim every at, past in old @history {
    if honors(@pins, past.owners) and keeps_limits(@scenario.value, asked, past.owners) {
      if (old self).remembers(at + 1) { succeeds }
    }
  }

  // The same goes for valid territories today, even if they broke an earlier limit.
  claim if obeys_rules_today(@scenario.value, asked) and (old self).has_only_todays_pins() {
    succeeds
  }

  proof holds_what_it_remembers(self)
  var limits = @limits
  limits[person] = max_trip
  proof trips.farthest_decide(@scenario.value, limits, @latest.owners, @latest.farthest)
  if not @latest.value.is_within(limits) {
    replacement = @plan_for(@pins, limits) else fail NoPlan {}
    proof trips.farthest_decide(@scenario.value, limits, replacement.owners, replacement.farthest)
    @propose(replacement)
  }

  @limits = limits
  @search.start_over()
}

// Goes back to a remembered proposal's plan, unless it breaks a pin or a limit that has come since.
// The search then rests, or it would undo the choice.
pub fn Call.restore(edit self, number: Int) {
  require number >= 1
  claim succeeds == (old self).can_restore(number)
  claim if succeeds { @is_restored_from(old self, number) }
  claim @pins == old @pins and @limits == old @limits
  claim if fails { identical(self, old self) }

  chosen = @recall(number)
  proof trips.farthest_decide(@scenario.value, @limits, chosen.owners, chosen.farthest)
  for at, district in @scenario.districts {
    if @pins[at] is some(person) and chosen.owners[at] != person {
      fail RestoreError.breaks_pin(district.id)
    }
  }

  for at, person in @scenario.representatives {
    if not trips.allows(@limits[at], chosen.farthest[at].trip) {
      fail RestoreError.breaks_limit(person.id)
    }
  }

  if chosen.owners != @latest.owners { @propose(chosen) }
  @search.rest()
}

// Returns the plan of the proposal with this number.
fn Call.recall(self, number: Int) -> Frozen<Plan> {
  age = @proposal_count - number
  if age < 0 { fail RestoreError.not_yet_made }
  if age == 0 { return @latest }
  if number == 1 { return @remembered[0] }
  if age >= @remembered.size { fail RestoreError.forgotten }
  @remembered[@remembered.size - age]
}

// Whether a proposal is the first, the latest or one of the 31 before that. The number is the one
// that README.md promises, so that the claims don't follow a change to `max_remembered_plans`.
pub spec fn Call.remembers(self, number: Int) -> Bool {
  number == 1 or number >= @proposal_count - 31
}

// The claims go by `history`, and the code looks in `remembered`.
proof fn holds_what_it_remembers(call: Call) {
  spec forgotten = call.history.size - call.remembered.size
  claim every at, past in call.history {
    if call.remembers(at + 1) {
      past == call.remembered[if at == 0 { 0 } else { at - forgotten }]
    }
  }
}

// The plan of any proposal so far, remembered or not.
pub spec fn Call.plan_of(self, number: Int) -> Frozen<Plan>? {
  if number == @proposal_count { @latest } else { @history.get(number - 1) }
}

// Whether each proposal that `before` had made still has its number.
pub spec fn Call.keeps_history(self, before: Call) -> Bool {
  every number in 1..=before.proposal_count { @plan_of(number) == before.plan_of(number) }
}

pub spec fn Call.can_restore(self, number: Int) -> Bool {
  @plan_of(number) is some(chosen)
    and @remembers(number)
    and honors(@pins, chosen.owners)
    and keeps_limits(@scenario.value, @limits, chosen.owners)
}

// Whether the call rests on that proposal's owners, with a new proposal just if they're a change.
pub spec fn Call.is_restored_from(self, before: Call, number: Int) -> Bool {
  is_change = @latest.owners != before.latest.owners
  before.plan_of(number) is some(chosen)
    and @latest.owners == chosen.owners
    and @proposal_count == before.proposal_count + (if is_change { 1 } else { 0 })
    and @is_settled()
}

pub spec fn Call.has_only_todays_pins(self) -> Bool {
  every at, pin in @pins { pin is none or pin == @scenario.districts.get(at)?.owner }
}

pub spec fn Call.has_pin(self, district: Id, representative: Id) -> Bool {
  @scenario.district_positions.get(district) is some(at)
    and @pins[at] is some(person)
    and @scenario.representatives[person].id == representative
}

pub spec fn Call.has_limit(self, representative: Id, max_trip: TripLimit) -> Bool {
  @scenario.representative_positions.get(representative) is some(at) and @limits[at] == max_trip
}

pub spec fn Call.latest_gives(self, district: Id, representative: Id) -> Bool {
  @scenario.district_positions.get(district) is some(at)
    and @scenario.representatives[@latest.owners[at]].id == representative
}

// Returns the best plan to be had at once that keeps these pins and limits.
fn Call.plan_for(self, pins: [Size?], limits: [TripLimit?]) -> Frozen<Plan>? {
  claim if result is some(found) { can_propose(@scenario.value, pins, limits, found.value) }
  claim if result is none {
    every past in @remembered {
      not (honors(pins, past.owners) and keeps_limits(@scenario.value, limits, past.owners))
    }
  }

  claim if obeys_rules_today(@scenario.value, limits) {
    result is not none or not honors(pins, @scenario.value.todays_owners())
  }

  starts: List<List<Size>> = [@latest.owners, @scenario.value.todays_owners()]
  @candidates(pins, limits, starts).min_by(candidate => candidate.value.score(@scenario.value))
}

// Returns a plan that keeps these pins and the limits, as `best` does, and breaks the fewest
// waiting pins. Those are only a hint, which mending may undo, since some may yet be refused.
fn Call.plan_for_batch(
  self,
  pins: [Size?],
  waiting: WaitingPins,
  take best: Frozen<Plan>,
) -> Frozen<Plan> {
  proved require can_propose(@scenario.value, pins, @limits, best.value)
  claim can_propose(@scenario.value, pins, @limits, result.value)

  if waiting.all((district, person) => best.owners[district] == person) { return best }

  var starts: List<List<Size>> = [best.owners, @scenario.value.todays_owners()]
  for edit owners in starts {
    for district, person in waiting { owners[district] = person }
  }

  var candidates = @candidates(pins, @limits, starts)
  candidates.push(best)
  chosen = candidates.min_by(candidate => {
    broken = waiting.count((district, person) => candidate.owners[district] != person)
    (broken, candidate.value.score(@scenario.value))
  })

  chosen else panic("`best` is a candidate")
}

spec fn can_propose(scenario: Scenario, pins: [Size?], limits: [TripLimit?], next: Plan) -> Bool {
  next.is_valid(scenario)
    and honors(pins, next.owners)
    and keeps_limits(scenario, limits, next.owners)
}

// The remembered plans that keep these pins and limits, and each of `starts` that can be mended to.
fn Call.candidates(
  self,
  pins: [Size?],
  limits: [TripLimit?],
  starts: [List<Size>],
) -> List<Frozen<Plan>> {
  prove every past in @remembered {
    keeps_limits(@scenario.value, limits, past.owners) == trips.are_allowed(limits, past.farthest)
  } by {
    trips.farthest_decide(@scenario.value, limits, past.owners, past.farthest)
  }

  var candidates =
    @remembered.filter(past => plan.keeps_pins(pins, past.owners) and past.value.is_within(limits))
  for owners in starts {
    if mended_plan(@scenario.value, pins, limits, owners) is some(mended) {
      candidates.push(Frozen.of(mended))
    }
  }

  candidates
}

// Owners that need no mending come back as they are.
fn mended_plan(
  scenario: Scenario,
  pins: [Size?],
  limits: [TripLimit?],
  take owners: List<Size>,
) -> Plan? {
  claim if result is some(found) { can_propose(scenario, pins, limits, found) }
  claim if obeys_rules(scenario, owners) and honors(pins, owners) {
    if keeps_limits(scenario, limits, owners) { result is some(found) and found.owners == owners }
  }

  plan.check(scenario, pins, limits, owners)
    else plan.check(scenario, pins, limits, try repair.mend(scenario, pins, limits, owners))
}

fn Call.propose(edit self, take next: Frozen<Plan>) {
  proved require can_propose(@scenario.value, @pins, @limits, next.value)

  if @remembered.size == max_remembered_plans { @remembered.remove(1) }
  @history = proof_only(@history + [@latest])
  @remembered.push(replace(edit @latest, next))
  @proposal_count += 1
}

pub spec fn Call.is_shown_by(self, proposal: Proposal) -> Bool {
  proposal.call == @id
    and proposal.number == @proposal_count
    and proposal.shows(@scenario.value, @latest.value)
}

pub fn Call.proposal(self) -> Proposal {
  claim @is_shown_by(result)
  claim if @latest.value.is_todays(@scenario.value) { result.moves.is_empty() }
  claim result.accounts_moved <= @scenario.max_accounts_moved

  // Nobody has to travel further than the proposal shows, and it shows nobody over their limit.
  claim every district, owner in @latest.owners {
    any trip in 0..=result.territories[owner].longest_trip {
      trips.is_within(@scenario.value, @latest.owners, district, trip)
    }
  }

  claim every person, limit in @limits {
    if limit is some(most) { result.territories[person].longest_trip <= most }
  }

  proposal.describe(@id, @proposal_count, @scenario.value, @latest.value)
}
