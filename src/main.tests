// These tests run the real main on a simulated network and clock.
import random
import tasks
import server/scenarios { checkpoint, send_sigterm, wait, write_bytes }
import ./client {
  decoded, exchange, gist, limit, pin, plans, receive, restore, send, solve, stop, with_field,
}
import ./manager { Manager }
import ./protocol { Solve }
import ./samples {
  ring_with_shortcut, row_of_four, row_of_three, row_with_empty_land, row_with_travel,
  two_person_grid,
}
import ./scenario { Id }

fn with_server(scene: fn()) {
  scenarios.run(main, settings: ["--listen", "127.0.0.1:8090"], scene)
}

test "a call begins with today's territories, improves them, and can be stopped" with scenarios {
  with_server(() => {
    expect send("a", solve(row_of_four())) == [
      `{"type":"started","call":"q"}`,
      `{"type":"proposal","call":"q","number":1,"imbalance_hours":8.50,"accounts_moved":0,"moves":[],`
        + `"territories":[{"representative":"ann","hours":28.50,"longest_trip":2,"farthest":"c",`
        + `"districts":["a","b","c"]},`
        + `{"representative":"bo","hours":11.50,"longest_trip":0,"farthest":"d","districts":["d"]}]}`,
      `{"type":"proposal","call":"q","number":2,"imbalance_hours":0.50,"accounts_moved":3,`
        + `"moves":[{"district":"c","from":"ann","to":"bo","accounts":3}],`
        + `"territories":[{"representative":"ann","hours":20.50,"longest_trip":1,"farthest":"b",`
        + `"districts":["a","b"]},`
        + `{"representative":"bo","hours":19.50,"longest_trip":1,"farthest":"c","districts":["c","d"]}]}`,
      `{"type":"settled","call":"q"}`,
    ]
    expect send("a", stop("q")) == [`{"type":"done","call":"q","reason":"stopped","proposals":2}`]
    expect gist(send("a", stop("q"))) == ["q unknown_call"]
  })
}

test "scenarios on one connection take turns, each with its own allowance" with scenarios {
  with_server(() => {
    tight = solve(Solve { ..row_of_four("tight"), max_accounts_moved: 2 })
    expect gist(send("a", tight + "\n" + solve(row_of_four("loose")))) == [
      "tight started", "tight #1 abc|d", "loose started", "loose #1 abc|d", "loose #2 ab|cd",
      "tight settled", "loose settled",
    ]
  })
}

test "nobody is moved if the workloads are even enough" with scenarios {
  with_server(() => {
    // Today's imbalance is 8.5 hours, which is 42.5% of the mean.
    within = Solve { ..row_of_four(), tolerance_percent: 42.5 }
    expect gist(send("a", solve(within))) == ["q started", "q #1 abc|d", "q settled"]
    beyond = Solve { ..row_of_four(), tolerance_percent: 42.49 }
    expect gist(send("b", solve(beyond))).has("q #2 ab|cd")
  })
}

test "a pin during a search takes a district back to today's owner" with scenarios {
  with_server(() => {
    lines = send("a", solve(row_of_four()) + "\n" + `{"type":"pin","call":"q","district":"c"}`)
    expect gist(lines)
      == ["q started", "q #1 abc|d", "q #2 ab|cd", "q pinned c ann #3", "q #3 abc|d", "q settled"]
    expect lines[3]
      == `{"type":"pinned","call":"q","district":"c","representative":"ann","proposal":3}`
  })
}

test "a pin can give a district to someone who was never offered it" with scenarios {
  with_server(() => {
    _ = send("a", solve(row_of_four()))
    expect gist(send("a", pin("q", "b", "bo"))) == ["q pinned b bo #3", "q #3 a|bcd", "q settled"]

    _ = send("a", solve(Solve { ..row_of_four("r"), max_accounts_moved: 4 }))
    expect gist(send("a", pin("r", "b", "bo"))) == ["r no_plan"]
  })
}

test "a pin on an empty road takes back the work that crossed it" with scenarios {
  with_server(() => {
    expect plans(send("a", solve(row_with_empty_land()))).last()?.ends_with("at 0.00") == true
    lines = send("a", pin("q", "d4", "bo"))
    expect gist(lines)[0].starts_with("q pinned d4 bo") and gist(lines).last() == "q settled"
    expect lines[lines.size - 2].contains(`"imbalance_hours":10.00,"accounts_moved":0,"moves":[],`)
  })
}

test "a pin that can't be honored is refused, and leaves the proposal standing" with scenarios {
  with_server(() => {
    _ = send("a", solve(row_of_four()))
    expect gist(send("a", pin("q", "z"))) == ["q bad_pin"]
    expect gist(send("a", pin("q", "b", "zed"))) == ["q bad_pin"]
    expect gist(send("a", pin("q", "a", "bo"))) == ["q bad_pin"]
    expect gist(send("a", pin("other", "b"))) == ["other unknown_call"]
    for _ in 0..2 {
      expect gist(send("a", pin("q", "c", "bo"))) == ["q pinned c bo #2"]
    }

    expect gist(send("a", pin("q", "c"))) == ["q bad_pin"]

    _ = send("a", solve(row_of_four("r")) + "\n" + pin("r", "c"))
    expect gist(send("a", pin("r", "b", "bo"))) == ["r no_plan"]
    expect gist(send("a", pin("r", "b"))) == ["r pinned b ann #3"]
  })
}

// Ann has 3 columns today, and the search gives her 8. The pins give her from 1 to 15.
test "pins sent at once, in any order, need only a few proposals if one plan keeps them all" (
  seed: u16,
) with scenarios {
  var rng = random.new(seed)
  columns = if rng.chance(0.3) { 3 } else { 1 + rng.below(15) }
  var pins =
    List<(Id, Id)>.filled_by(64, at => ("d{at}", if at % 16 < columns { "ann" } else { "bo" }))
  rng.shuffle(edit pins)
  var requests = pins.map(((district, person)) => pin("q", district, person))
  strays = ["", pin("q", "nowhere"), pin("other", "d1"), pin("q", "d32", "bo")]
  for stray in strays { requests.insert(rng.below(requests.size), stray) }

  with_server(() => {
    request = two_person_grid(16, 4, x => (10, 1, if x < 3 { "ann" } else { "bo" }))
    var manager = Manager(request)
    manager.read(send("a", solve(request)).map(line => decoded(line)))
    replies = send("a", requests.join("\n")).map(line => decoded(line))
    manager.read(replies.filter(reply => reply is not :error(_)))

    answers = replies.filter(reply => reply is :pinned(_) | :error(_))
    expect answers.size == requests.size
    for at, answer in answers {
      if answer is :pinned(ack) {
        expect requests[at] == pin("q", ack.district, ack.representative)
      } else {
        expect strays.has(requests[at])
      }
    }

    expect replies.count(reply => reply is :proposal(_)) <= 3
  })
}

test "managers who pin at the same time don't affect each other's calls" with scenarios {
  with_server(() => {
    people: List<Id> = ["ann", "bo"]
    replies = simulate(only: [], () => tasks.map(people, person => {
      requests = [solve(row_of_four()), solve(row_of_four("r")), pin("q", "c", person)]
      gist(send(person, requests.join("\n")))
    }))

    expect replies[0].last_where(line => line.starts_with("q #"))?.ends_with("abc|d") == true
    expect replies[1].last_where(line => line.starts_with("q #")) == "q #2 ab|cd"
    for lines in replies {
      expect lines.last_where(line => line.starts_with("r #")) == "r #2 ab|cd"
    }
  })
}

test "today's territories are mended first, if the allowance covers that" with scenarios {
  with_server(() => {
    var homeless = row_of_four()
    homeless.districts[3].owner = "ann"
    expect gist(send("a", solve(Solve { ..homeless, max_accounts_moved: 0 }))) == ["q no_plan"]
    expect gist(send("a", solve(Solve { ..homeless, max_accounts_moved: 3 })))
      == ["q started", "q #1 abc|d", "q settled"]
  })
}

test "each territory shows its longest trip and its farthest district" with scenarios {
  with_server(() => {
    shown = plans(send("a", solve(row_with_travel())))
    expect shown.first() == "abcd 60 to d, e 0 to e, at 30.00"
    expect shown.last() == "a 0 to a, bcde 90 to b, at 0.00"

    var untimed = row_with_travel()
    for edit district in untimed.districts { district.travel = none }
    expect plans(send("b", solve(untimed))).last() == "a 0 to a, bcde 3 to b, at 0.00"

    var both_ways = row_with_travel()
    both_ways.districts[1].neighbors = ["c", "a"]
    both_ways.districts[1].travel = [20, 5]
    expect plans(send("c", solve(both_ways)))[0].starts_with("abcd 55 to d,")
    tied = ring_with_shortcut(a_to_d: 20)
    expect plans(send("d", solve(tied)))[0].starts_with("abcd 20 to c,")
  })
}

// Gives one border this time, in range or not.
fn solve_with_travel(time: Int) -> Text {
  with_field(solve(row_with_travel()), "districts/2/travel", "[{time}]")
}

test "travel that's missing, left over or out of range is refused" with scenarios {
  with_server(() => {
    var request = row_with_travel()
    request.districts[2].travel = [30, 30]
    expect gist(send("a", solve(request))) == ["q bad_scenario"]
    request.districts[2].travel = none
    expect gist(send("a", solve(request))) == ["q bad_scenario"]
    expect gist(send("a", solve_with_travel(0))) == ["q bad_request"]
  })
}

test "travel that's out of range is told the range that's accepted" with scenarios {
  with_server(() => {
    for time in [-1, 0, 10_001, 86_400] {
      expect send("a", solve_with_travel(time)) == [
        `{"type":"error","call":"q","code":"bad_request","message":"\"districts[2].travel[0]\": must be 1 to 10000"}`,
      ]
    }

    for time in [1, 10_000] {
      expect gist(send("with {time}", solve_with_travel(time)))[0] == "q started"
    }
  })
}

test "a trip may equal its limit, and a person's own limit replaces the scenario's" with scenarios {
  with_server(() => {
    expect plans(send("a", solve(Solve { ..row_with_travel(), max_trip: 70 }))).last()
      == "ab 10 to b, cde 70 to c, at 10.00"
    expect plans(send("b", solve(Solve { ..row_with_travel(), max_trip: 69 }))).last()
      == "abc 30 to c, de 40 to d, at 20.00"

    var higher = Solve { ..row_with_travel(), max_trip: 69 }
    higher.representatives[1].max_trip = 90
    expect plans(send("c", solve(higher))).last() == "a 0 to a, bcde 90 to b, at 0.00"
    var lower = Solve { ..row_with_travel(), max_trip: 90 }
    lower.representatives[1].max_trip = 0
    expect plans(send("d", solve(lower))) == ["abcd 60 to d, e 0 to e, at 30.00"]
  })
}

test "giving away a shortcut counts against the limit of the person who loses it" with scenarios {
  with_server(() => {
    enough = Solve { ..ring_with_shortcut(), max_trip: 60 }
    expect plans(send("a", solve(enough))).last() == "acd 60 to c, be 10 to b, at 0.00"
    short = Solve { ..enough, max_trip: 59 }
    expect plans(send("b", solve(short))).last() == "ad 30 to d, bce 20 to c, at 5.00"
    one_move = Solve { ..short, max_accounts_moved: 1 }
    expect plans(send("c", solve(one_move))) == ["abcd 30 to d, e 0 to e, at 10.00"]
  })
}

test "territories that are over a limit today are mended first" with scenarios {
  with_server(() => {
    expect plans(send("a", solve(Solve { ..row_with_travel(), max_trip: 40 })))
      == ["abc 30 to c, de 40 to d, at 20.00"]
  })
}

test "a refusal names a district that's too far today, its trip and its limit" with scenarios {
  with_server(() => {
    for (max_trip, max_accounts_moved) in [(40, 0), (39, 5)] {
      lines = send("a", solve(Solve { ..row_with_travel(), max_trip, max_accounts_moved }))
      expect gist(lines) == ["q no_plan"]
      expect lines[0].contains("the trip to district d is 60, over the limit of {max_trip},")
    }

    tied = Solve { ..ring_with_shortcut(a_to_d: 20), max_trip: 5 }
    expect send("a", solve(tied))[0].contains("the trip to district c is 20, over the limit of 5,")

    // Bo's b has no way home, and nor have Ann's c and d, so none of them has a trip.
    var cut_off = Solve { ..row_with_travel(), max_trip: 5 }
    cut_off.districts[1].owner = "bo"
    expect send("a", solve(cut_off))[0].contains("within the allowance and the limits")
  })
}

test "a higher limit wakes the search, and allows a pin that was refused" with scenarios {
  with_server(() => {
    expect gist(send("a", solve(Solve { ..row_with_travel(), max_trip: 70 }))).last_items(2)
      == ["q #2 ab|cde", "q settled"]
    expect gist(send("a", pin("q", "b", "bo"))) == ["q no_plan"]

    lines = send("a", `{"type":"limit","call":"q","representative":"bo","max_trip":90}`)
    expect lines[0]
      == `{"type":"limited","call":"q","representative":"bo","max_trip":90,"proposal":2}`
    expect gist(lines[1..]) == ["q #3 a|bcde", "q settled"]
    expect gist(send("a", pin("q", "b", "bo"))) == ["q pinned b bo #3"]
  })
}

test "a lower limit forces a new proposal, but never costs a pin" with scenarios {
  with_server(() => {
    _ = send("a", solve(row_with_travel()))
    expect gist(send("a", pin("q", "d", "bo"))) == ["q pinned d bo #2"]
    expect gist(send("a", limit("q", "bo", 40)))
      == ["q limited bo 40 #3", "q #3 abc|de", "q settled"]
    expect gist(send("a", limit("q", "bo", 39))) == ["q no_plan"]
    expect gist(send("a", limit("q", "bo", 40))) == ["q limited bo 40 #3", "q settled"]
    expect gist(send("a", limit("q", "cy", 40))) == ["q bad_limit"]
    expect gist(send("a", limit("other", "bo", 40))) == ["other unknown_call"]
    for fields in [
      `"representative":"bo"`,
      `"max_trip":40`,
      `"representative":"bo","max_trip":-1`,
    ] {
      expect gist(send("a", `{"type":"limit","call":"q",` + fields + "}")) == ["q bad_request"]
    }
  })
}

test "today's territories can be pinned once their limit is raised" with scenarios {
  with_server(() => {
    _ = send("a", solve(Solve { ..row_with_travel(), max_trip: 40 }))
    expect gist(send("a", pin("q", "d"))) == ["q no_plan"]
    expect gist(send("a", limit("q", "ann", 60))) == ["q limited ann 60 #1", "q settled"]
    expect gist(send("a", pin("q", "d"))) == ["q pinned d ann #2", "q #2 abcd|e", "q settled"]
  })
}

test "a limit doesn't extend the call's time" with scenarios {
  with_server(() => {
    _ = send("a", solve(row_with_travel()))
    wait(25s)
    expect gist(send("a", limit("q", "bo", 0))) == ["q limited bo 0 #3", "q #3 abcd|e", "q settled"]
    wait(5s)
    expect gist(receive("a")) == ["q time_up"]
  })
}

test "a restored proposal is the same but for its number, and the search rests" with scenarios {
  with_server(() => {
    lines = send("a", solve(row_of_three()))
    expect plans(lines) == ["ab 1 to b, c 0 to c, at 10.00", "a 0 to a, bc 1 to b, at 0.00"]
    expect send("a", `{"type":"restore","call":"q","proposal":1}`) == [
      `{"type":"restored","call":"q","from":1,"proposal":3}`,
      lines[1].replace(`"number":1`, `"number":3`),
      `{"type":"settled","call":"q"}`,
    ]
    expect send("a", stop("q")) == [`{"type":"done","call":"q","reason":"stopped","proposals":3}`]
  })
}

test "restoring the territories that already stand makes no new proposal" with scenarios {
  with_server(() => {
    _ = send("a", solve(row_of_three()))
    expect gist(send("a", restore("q", 2))) == ["q restored #2 as #2", "q settled"]

    _ = send("b", solve(row_of_three()))
    expect gist(send("b", restore("q", 1))) == ["q restored #1 as #3", "q #3 ab|c", "q settled"]
    expect gist(send("b", restore("q", 1))) == ["q restored #1 as #3", "q settled"]
    lines = send("b", restore("q", 2))
    expect gist(lines) == ["q restored #2 as #4", "q #4 a|bc", "q settled"]
    expect lines[1].contains(`"imbalance_hours":0.00,"accounts_moved":3,`)
  })
}

test "after a restore, only a limit or a pin that forces a proposal wakes the search"
    with scenarios {
  with_server(() => {
    for connection in ["a", "b"] {
      _ = send(connection, solve(row_of_three()))
      _ = send(connection, restore("q", 1))
    }

    expect gist(send("a", pin("q", "b", "bo"))) == ["q pinned b bo #4", "q #4 a|bc", "q settled"]

    expect gist(send("b", pin("q", "a"))) == ["q pinned a ann #3"]
    expect gist(send("b", pin("q", "c", "ann"))) == ["q bad_pin"]
    expect gist(send("b", restore("q", 4))) == ["q bad_restore"]
    expect gist(send("b", limit("q", "bo", 9))) == ["q limited bo 9 #3", "q #4 a|bc", "q settled"]
  })
}

test "restored proposals are remembered and forgotten like any other" with scenarios {
  with_server(() => {
    _ = send("a", solve(Solve { ..row_of_three(), seconds: 300 }))
    for number in 1..=32 {
      expect gist(send("a", restore("q", number)))[0] == "q restored #{number} as #{number + 2}"
    }

    expect send("a", restore("q", 2)) == [bad_restore(2, "it's no longer remembered")]
    expect gist(send("a", restore("q", 3))) == ["q restored #3 as #35", "q #35 ab|c", "q settled"]
    expect gist(send("a", restore("q", 1))) == ["q restored #1 as #35", "q settled"]
  })
}

fn bad_restore(number: Int, reason: Str) -> Text {
  `{"type":"error","call":"q","code":"bad_restore","message":`
    + "\"can't restore proposal {number}: {reason}\"}"
}

test "a restore needs an open call, and the number of a proposal that it has made" with scenarios {
  with_server(() => {
    _ = send("a", solve(row_of_three()))
    expect send("a", restore("q", 3)) == [bad_restore(3, "it hasn't been made yet")]
    expect gist(send("a", restore("q", 1_000_000_000))) == ["q bad_restore"]
    for number in ["0", "-1", "1.5", "1000000001", `"1"`, "null"] {
      line = `{"type":"restore","call":"q","proposal":` + number + "}"
      expect gist(send("a", line)) == ["q bad_request"]
    }

    expect gist(send("a", `{"type":"restore","call":"q"}`)) == ["q bad_request"]
    expect gist(send("a", restore("other", 1))) == ["other unknown_call"]
    expect send("a", stop("q")) == [`{"type":"done","call":"q","reason":"stopped","proposals":2}`]
  })
}

test "a restore never costs a pin or a limit" with scenarios {
  with_server(() => {
    _ = send("a", solve(row_of_three()))
    _ = send("a", limit("q", "ann", 0))
    expect send("a", restore("q", 1)) == [bad_restore(1, "it gives ann a trip over their limit")]
    _ = send("a", limit("q", "ann", 1))
    expect gist(send("a", restore("q", 1))) == ["q restored #1 as #3", "q #3 ab|c", "q settled"]

    expect gist(send("a", pin("q", "b"))) == ["q pinned b ann #3"]
    expect gist(send("a", restore("q", 1))) == ["q restored #1 as #3", "q settled"]
    expect send("a", restore("q", 2)) == [bad_restore(2, "it breaks the pin on district b")]
  })
}

test "a restore during a search rests only that call, and doesn't extend its time" with scenarios {
  with_server(() => {
    requests = [solve(row_of_three()), solve(row_of_four("r")), restore("q", 1)]
    expect gist(send("a", requests.join("\n"))) == [
      "q started",
      "q #1 ab|c",
      "q #2 a|bc",
      "r started",
      "r #1 abc|d",
      "q restored #1 as #3",
      "q #3 ab|c",
      "q settled",
      "r #2 ab|cd",
      "r settled",
    ]
    wait(25s)
    expect gist(send("a", restore("q", 1))) == ["q restored #1 as #3", "q settled"]
    wait(5s)
    expect gist(receive("a")).sorted() == ["q time_up", "r time_up"]
  })
}

test "nothing follows a stop in the middle of a search" with scenarios {
  with_server(() => {
    expect gist(send("a", solve(row_of_four()) + "\n" + stop("q")))
      == ["q started", "q #1 abc|d", "q #2 ab|cd", "q stopped"]
    expect receive("a").is_empty()
  })
}

test "a call ends when its time is up, even with half a request waiting" with scenarios {
  with_server(() => {
    _ = exchange("a", solve(row_of_four()) + "\n" + stop("q")[..9])
    wait(28s)
    expect receive("a").is_empty()
    expect gist(receive("a")) == ["q time_up"]
    expect gist(send("a", stop("q")[9..])) == ["q unknown_call"]
  })
}

test "a line may arrive in pieces, with or without a call open" (cuts: (u8, u8)) with scenarios {
  with_server(() => {
    for call in ["q", "r"] {
      line = solve(row_of_four(call)) + "\r\n"
      second = line.size - 1 - cuts.0
      first = max(second - cuts.1, 0)
      expect exchange("a", line[..first]).is_empty()
      expect exchange("a", line[first..second]).is_empty()
      expect gist(exchange("a", line[second..])).has("{call} #2 ab|cd")
    }
  })
}

test "each call ends at its own time" with scenarios {
  with_server(() => {
    _ = send("a", solve(Solve { ..row_of_four("long"), seconds: 50 }))
    _ = send("a", solve(row_of_four("short")))
    wait(30s)
    expect gist(receive("a")) == ["short time_up"]
    wait(20s)
    expect gist(receive("a")) == ["long time_up"]
  })
}

test "a pin wakes a settled search, but doesn't extend the call's time" with scenarios {
  with_server(() => {
    expect gist(send("a", solve(row_of_four()))).last() == "q settled"
    wait(25s)
    expect gist(send("a", pin("q", "c"))) == ["q pinned c ann #3", "q #3 abc|d", "q settled"]
    wait(5s)
    expect gist(receive("a")) == ["q time_up"]
  })
}

test "a manager may just listen for as long as a call is open" with scenarios {
  with_server(() => {
    _ = send("a", solve(Solve { ..row_of_four(), seconds: 300 }))
    wait(290s)
    expect gist(send("a", stop("q"))) == ["q stopped"]
  })
}

test "a call's name belongs to its connection" with scenarios {
  with_server(() => {
    first = send("a", solve(row_of_four()))
    expect gist(send("a", solve(row_of_four()))) == ["q call_in_use"]
    expect gist(send("b", stop("q"))) == ["q unknown_call"]
    expect send("b", solve(row_of_four())) == first
    expect gist(send("a", stop("q"))) == ["q stopped"]
    expect send("a", solve(row_of_four())) == first
  })
}

test "a connection may have 16 calls open" with scenarios {
  with_server(() => {
    for n in 0..16 {
      expect gist(send("a", solve(row_of_four("q{n}"))))[0] == "q{n} started"
    }

    expect gist(send("a", solve(row_of_four("extra")))) == ["extra busy"]
    _ = send("a", stop("q3"))
    expect gist(send("a", solve(row_of_four("extra"))))[0] == "extra started"
  })
}

test "a mistake in a call is explained, and the connection carries on" with scenarios {
  with_server(() => {
    expect send("a", with_field(solve(row_of_four()), "districts/1/hours", "-1")) == [
      `{"type":"error","call":"q","code":"bad_request","message":"\"districts[1].hours\": must be 0 to 1000000"}`,
    ]
    expect send("a", with_field(solve(row_of_four()), "districts/0/acounts", "4")) == [
      `{"type":"error","call":"q","code":"bad_request","message":"\"districts[0].acounts\": line 1: acounts isn't allowed here. Did you mean accounts?"}`,
    ]
    var misspelled = row_of_four()
    misspelled.districts[2].neighbors = ["z"]
    expect send("a", solve(misspelled)) == [
      `{"type":"error","call":"q","code":"bad_scenario","message":"district c has an unknown neighbor, z"}`,
    ]
  })
}

// Some Windows tools begin each file with this mark.
test "a mistake after a byte-order mark doesn't end the connection's other calls" with scenarios {
  with_server(() => {
    expect gist(send("a", "\u{feff}" + solve(row_of_four())))[0] == "q started"
    mistaken = with_field(solve(row_of_four("r")), "districts/1/hours", "-1")
    expect gist(send("a", "\u{feff}" + mistaken)) == ["r bad_request"]
    expect gist(send("a", stop("q"))) == ["q stopped"]
  })
}

test "a stray line is refused, and closes the connection only once no call is open" with scenarios {
  with_server(() => {
    _ = send("a", solve(row_with_empty_land()))
    expect gist(send("a", pin("q", "d4", "bo")))[0].starts_with("q pinned d4 bo")
    for stray in [
      "",
      `{"type":"pin","call":"q","district":"d5",}`,
      `{"type":"pin","district":"d5"}`,
      `{"type":"limit","call":"q","representative":"bo","max_trip":NaN}`,
      stop("x".repeat(65))[..],
    ] {
      expect gist(send("a", stray)) == ["- bad_request"]
    }

    expect gist(send("a", pin("q", "d4", "ann"))) == ["q bad_pin"]
    expect gist(send("a", stop("q"))) == ["q stopped"]
    reply = write_bytes("a", "\n", 1s)
    expect reply.bytes().starts_with(`{"type":"error","code":"bad_request",`) and reply.is_closed()
  })
}

// Any bytes but a newline, in place of part of a valid request.
data Damage { request: u8, from: u16, size: u8, bytes: List<u8> }

fn damaged_line(damage: Damage) -> List<u8> {
  requests = [
    solve(row_of_four("r")),
    pin("q", "d"),
    limit("q", "ann", 9),
    restore("q", 1),
    stop("q"),
  ]
  request = requests[damage.request % requests.size].bytes
  from = damage.from % request.size
  rest = request[from..][min(Int(damage.size), request.size - from)..]
  concat([request[..from], damage.bytes.filter(byte => byte != '\n'), rest, "\n"])
}

test "no line that's refused as bad_request costs a call, a pin, a limit or a proposal" (
  damage: Damage,
) with scenarios {
  with_server(() => {
    requests = [solve(row_with_travel()), limit("q", "bo", 70), pin("q", "b")]
    for connection in ["clumsy", "careful"] { _ = send(connection, requests.join("\n")) }

    reply = write_bytes("clumsy", damaged_line(damage), 1s)
    if not reply.bytes().contains(`"code":"bad_request"`) { return }
    expect not reply.is_closed()
    for request in [pin("q", "b", "bo"), restore("q", 2), restore("q", 1), stop("q"), stop("r")] {
      expect send("clumsy", request) == send("careful", request)
    }
  })
}

test "a first line that names no call closes the connection" with scenarios {
  with_server(() => {
    reply = write_bytes("a", "hello\n{solve(row_of_four())}\n", 1s)
    expect reply.bytes().starts_with(`{"type":"error","code":"bad_request",`)
    expect not reply.bytes().contains("started")
    expect reply.is_closed()
  })
}

test "a silent client is dropped after a minute" with scenarios {
  with_server(() => {
    expect receive("a").is_empty()
    wait(60s)
    expect receive("a")
      == [`{"type":"error","code":"idle","message":"nothing was sent for too long"}`]
  })
}

test "the minute of silence starts when the last call ends" with scenarios {
  with_server(() => {
    _ = send("a", solve(Solve { ..row_of_four(), seconds: 300 }))
    wait(330s)
    expect gist(receive("a")) == ["q time_up"]
    wait(30s)
    expect gist(receive("a")) == ["- idle"]
  })
}

test "a client that stalls in the middle of a line is dropped, even with a call open"
    with scenarios {
  with_server(() => {
    _ = exchange("a", solve(Solve { ..row_of_four(), seconds: 300 }) + "\n" + stop("q")[..9])
    wait(61s)
    expect gist(receive("a")) == ["- idle"]
  })
}

test "a client that stops reading is dropped after a minute, and holds up nobody" with scenarios {
  with_server(() => {
    long = solve(Solve { ..row_of_four("long"), seconds: 300 })
    flood = long + "\n" + "{stop("x".repeat(64))}\n".repeat(2_000)
    for connection in ["late", "gone"] { _ = write_bytes(connection, flood, 0s) }
    expect gist(send("other", solve(row_of_four()))).has("q #2 ab|cd")

    wait(55s)
    expect gist(receive("late")).count(line => line.ends_with("unknown_call")) == 2_000
    wait(10s)
    expect gist(send("late", stop("long"))) == ["long stopped"]
    expect write_bytes("gone", "", 1s).is_closed()
  })
}

test "a shutdown tells the client, and doesn't wait for it" with scenarios {
  with_server(() => {
    _ = send("a", solve(row_of_four()))
    since = checkpoint()
    send_sigterm()
    expect since.exit_codes() == [0]
    expect checkpoint().at - since.at < 1000
    expect receive("a")
      == [`{"type":"error","code":"shutting_down","message":"the server is shutting down"}`]
  })
}
