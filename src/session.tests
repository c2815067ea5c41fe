import random
import sim
import ./client
import ./manager { Manager, random_request }
import ./proposal { Territory }
import ./samples
import ./travel { GivenTravel }

pub fn break_search(edit session: Session, id: Id, owners: [Size]) {
  position = session.calls.find_where(open => open.call.id == id) else panic("that call is open")
  call.break_search(edit session.calls[position].call, owners)
}

fn gist(replies: [Reply]) -> List<Text> { client.gist(replies.map(reply => reply.line())) }

test "a pin that panics is refused, and leaves every call as it was" {
  sim.allow_panics(1)
  var session = Session.new()
  for id in ["q", "r"] { _ = session.answer(client.solve(samples.row_of_four(id))) }
  break_search(edit session, "q", [])

  expect gist(session.answer(client.pin("q", "b"))) == ["q failed"]
  expect session.calls.all(open => open.call.pins.all(pin => pin is none))
  expect gist(session.answer(client.pin("r", "b"))) == ["r pinned b ann #1"]
}

type Name = q | r

type Step =
  | search
  | pin(call: Name, district: u8, person: u8?)
  | limit(call: Name, person: u8, max_trip: u8)
  | restore(call: Name, proposal: u8)
  | restart(call: Name, seed: u16)

// Two managers share a connection. Each call also runs alone on another, where it gets the same
// requests and as many rounds, and has to give the same replies.
fn run_two_calls(seed: Int, steps: [Step]) {
  var together = Session.new(), alone = [Session.new(), Session.new()]
  var managers = [Manager(random_request("q", seed)), Manager(random_request("r", seed + 1))]
  for at in 0..2 {
    ask(edit together, edit alone[at], edit managers[at], client.solve(managers[at].request))
  }

  for step in steps {
    match step {
      :search => {
        turn = together.calls.first_where(open => not open.call.is_settled()) else continue
        at = if turn.call.id == "q" { 0 } else { 1 }
        replies = together.search()
        expect replies == alone[at].search()
        managers[at].read(replies)
      }
      :pin(name, district, person) => {
        at = Int(name)
        request = managers[at].request
        line = client.pin(
          request.call,
          "d{district % request.districts.size}",
          person.map(number => Id("r{number % request.representatives.size}")),
        )
        ask(edit together, edit alone[at], edit managers[at], line)
      }
      :limit(name, person, max_trip) => {
        at = Int(name)
        request = managers[at].request
        line = client.limit(request.call, "r{person % request.representatives.size}", max_trip % 16)
        ask(edit together, edit alone[at], edit managers[at], line)
      }
      :restore(name, proposal) => {
        at = Int(name)
        number = 1 + proposal % 6
        is_allowed = managers[at].can_restore(number)
        replies = together.answer(client.restore(name.name, number))
        expect (replies[0] is :restored(_)) == is_allowed

        // A refused restore changes nothing, so the call that's alone does the same without it.
        if is_allowed {
          expect replies == alone[at].answer(client.restore(name.name, number))
        }

        managers[at].read(replies)
      }
      :restart(name, new_seed) => {
        at = Int(name)
        ask(edit together, edit alone[at], edit managers[at], client.stop(name.name))
        managers[at] = Manager(random_request(name.name, new_seed))
        ask(edit together, edit alone[at], edit managers[at], client.solve(managers[at].request))
      }
    }
  }
}

fn ask(edit together: Session, edit alone: Session, edit manager: Manager, line: Str) {
  replies = together.answer(line)
  expect replies == alone.answer(line)
  manager.read(replies)
}

test "a manager can check every reply, and sees nothing of the other call" (
  seed: u16,
  steps: List<Step>,
) {
  run_two_calls(seed, steps)
}

test "each proposal beats the last, with pins and limits between the rounds" {
  seed = each(0..300)
  var rng = random.new(seed), steps = List<Step>()
  for _ in 0..6 {
    steps.extend([Step.search, :search, :search])
    person = if rng.chance(0.5) { u8.of(rng.below(4)) } else { none }
    steps.push(:pin(Name.all[rng.below(2)], u8(rng.below(12)), person))
    if seed >= 150 {
      steps.push(:limit(Name.all[rng.below(2)], u8(rng.below(4)), u8(rng.below(12))))
    }
  }

  run_two_calls(seed, steps)
}

test "restores mix with pins, limits and rounds of the search" {
  seed = each(0..200)
  var rng = random.new(seed)
  steps = List<Step>.filled_by(60, _ => {
    name = Name.all[rng.below(2)]
    match rng.below(8) {
      0 => :pin(name, u8(rng.below(12)), u8.of(rng.below(4)))
      1 => :limit(name, u8(rng.below(4)), u8(rng.below(16)))
      2 | 3 => :restore(name, u8(rng.below(4)))
      else => :search
    }
  })

  run_two_calls(seed, steps)
}

test "the calls that are still searching take turns" {
  var session = Session.new()
  for id in ["q", "r", "s"] { _ = session.answer(client.solve(samples.row_of_four(id))) }
  for id in ["q", "r", "s"] { expect gist(session.search()) == ["{id} #2 ab|cd"] }
}

// Everything that one call says, until it settles.
fn replies_to(request: Solve) -> List<Reply> {
  var session = Session.new()
  var replies = session.answer(client.solve(request))
  while session.is_searching() { replies.append(session.search()) }
  replies
}

fn last_proposal(request: Solve) -> Proposal {
  :proposal(last) = replies_to(request).reversed()[1] else panic("a proposal comes before settled")
  last
}

test "work moves between towns, across the land with no visits that lies between them" {
  set_time_limit(120s)
  seed = each(0..10)
  (accounts_between, allowance, moved) = each((0, 1_000, 20), (0, 20, 20), (1, 1_000, 30))
  towns = samples.two_towns(accounts_between)
  last = last_proposal(Solve { ..towns, max_accounts_moved: allowance, seed })
  expect last.imbalance_hours == 0 and last.accounts_moved == moved
}

fn proposals_without_trips(request: Solve) -> List<Proposal> {
  replies_to(request).filter_map(reply => {
    :proposal(shown) = reply else return none
    territories =
      shown.territories.map(each => Territory { ..each, longest_trip: 0, farthest: "-" })
    Proposal { ..shown, territories }
  })
}

test "with no limit, travel changes the trips that are shown, and not the plans" {
  untimed = Solve { ..samples.two_towns(1), seed: each(0..3) }
  var timed = copy untimed
  for at, edit district in timed.districts {
    district.travel = district.neighbors.map(_ => GivenTravel(1 + at % 7))
  }

  expect proposals_without_trips(timed) == proposals_without_trips(untimed)
  expect last_proposal(timed) != last_proposal(untimed)
}

test "of plans that are as even and move as many accounts, the one with fewer moves wins" {
  last = last_proposal(Solve { ..samples.three_bridges(), seed: each(0..10) })
  expect last.imbalance_hours == 0 and last.moves.map(move => move.district) == ["d"]
}

fn empty_land_with(terms: (Size, trips.TripLimit?)) -> Solve {
  (max_accounts_moved, anns_limit) = terms
  var request = Solve { ..samples.row_with_empty_land(), max_accounts_moved, seed: each(0..10) }
  request.representatives[0].max_trip = anns_limit
  request
}

test "work moves along an empty road if the allowance and the limit just permit it" {
  last = last_proposal(empty_land_with(each((1_000, none), (9, none), (1_000, 9))))
  expect last.imbalance_hours == 0
  expect last.moves.map(move => "{move.district} {move.to}")
    == List.filled_by(9, at => "d{at + 1} ann")
}

test "nothing moves along an empty road if the allowance or the limit falls short" {
  last = last_proposal(empty_land_with(each((8, none), (1_000, 8))))
  expect last.number == 1 and last.imbalance_hours == 10
}

test "the seed decides which proposals are made" {
  requests = List.filled_by(40, seed => random_request("q", seed))
  expect requests.all(request => replies_to(request) == replies_to(request))
  expect requests.any(request => replies_to(request) != replies_to(Solve { ..request, seed: -1 }))
}
