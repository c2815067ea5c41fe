// Limits on trips, both those in a scenario and those that are sent during its call.
import server/scenarios { wait }
import ../client { gist, limit, pin, plans, receive, send, solve }
import ../main { with_server }
import ../protocol { Solve }
import ../samples { ring_with_shortcut, row_with_travel }

test "a trip may equal its limit, and a person's own limit replaces the scenario's" with scenarios {
  with_server(() => {
    expect plans(send("a", solve(Solve { ..row_with_travel(), max_trip: 70 }))).last()
      == "ab 10 to b, cde 70 to c, at 10.00"
    expect plans(send("b", solve(Solve { ..row_with_travel(), max_trip: 69 }))).last()
      == "abc 30 to c, de 40 to d, at 20.00"

    var higher = Solve { ..row_with_travel(), max_trip: 69 }
    higher.representatives[1].max_trip = 90
    expect plans(send("c", solve(higher))).last() == "a 0 to a, bcde 90 to b, at 0.00"
    var lower = Solve { ..row_with_travel(), max_trip: 90 }
    lower.representatives[1].max_trip = 0
    expect plans(send("d", solve(lower))) == ["abcd 60 to d, e 0 to e, at 30.00"]
  })
}

test "giving away a shortcut counts against the limit of the person who loses it" with scenarios {
  with_server(() => {
    enough = Solve { ..ring_with_shortcut(), max_trip: 60 }
    expect plans(send("a", solve(enough))).last() == "acd 60 to c, be 10 to b, at 0.00"
    short = Solve { ..enough, max_trip: 59 }
    expect plans(send("b", solve(short))).last() == "ad 30 to d, bce 20 to c, at 5.00"
    one_move = Solve { ..short, max_accounts_moved: 1 }
    expect plans(send("c", solve(one_move))) == ["abcd 30 to d, e 0 to e, at 10.00"]
  })
}

test "territories that are over a limit today are mended first" with scenarios {
  with_server(() => {
    expect plans(send("a", solve(Solve { ..row_with_travel(), max_trip: 40 })))
      == ["abc 30 to c, de 40 to d, at 20.00"]
  })
}

test "a refusal names a district that's too far today, its trip and its limit" with scenarios {
  with_server(() => {
    for (max_trip, max_accounts_moved) in [(40, 0), (39, 5)] {
      lines = send("a", solve(Solve { ..row_with_travel(), max_trip, max_accounts_moved }))
      expect gist(lines) == ["q no_plan"]
      expect lines[0].contains("the trip to district d is 60, over the limit of {max_trip},")
    }

    tied = Solve { ..ring_with_shortcut(a_to_d: 20), max_trip: 5 }
    expect send("a", solve(tied))[0].contains("the trip to district c is 20, over the limit of 5,")

    // Bo's b has no way home, and nor have Ann's c and d, so none of them has a trip.
    var cut_off = Solve { ..row_with_travel(), max_trip: 5 }
    cut_off.districts[1].owner = "bo"
    expect send("a", solve(cut_off))[0].contains("within the allowance and the limits")
  })
}

test "a higher limit wakes the search, and allows a pin that was refused" with scenarios {
  with_server(() => {
    expect gist(send("a", solve(Solve { ..row_with_travel(), max_trip: 70 }))).last_items(2)
      == ["q #2 ab|cde", "q settled"]
    expect gist(send("a", pin("q", "b", "bo"))) == ["q no_plan"]

    lines = send("a", `{"type":"limit","call":"q","representative":"bo","max_trip":90}`)
    expect lines[0]
      == `{"type":"limited","call":"q","representative":"bo","max_trip":90,"proposal":2}`
    expect gist(lines[1..]) == ["q #3 a|bcde", "q settled"]
    expect gist(send("a", pin("q", "b", "bo"))) == ["q pinned b bo #3"]
  })
}

test "a lower limit forces a new proposal, but never costs a pin" with scenarios {
  with_server(() => {
    _ = send("a", solve(row_with_travel()))
    expect gist(send("a", pin("q", "d", "bo"))) == ["q pinned d bo #2"]
    expect gist(send("a", limit("q", "bo", 40)))
      == ["q limited bo 40 #3", "q #3 abc|de", "q settled"]
    expect gist(send("a", limit("q", "bo", 39))) == ["q no_plan"]
    expect gist(send("a", limit("q", "bo", 40))) == ["q limited bo 40 #3", "q settled"]
    expect gist(send("a", limit("q", "cy", 40))) == ["q bad_limit"]
    expect gist(send("a", limit("other", "bo", 40))) == ["other unknown_call"]
    for fields in [
      `"representative":"bo"`,
      `"max_trip":40`,
      `"representative":"bo","max_trip":-1`,
    ] {
      expect gist(send("a", `{"type":"limit","call":"q",` + fields + "}")) == ["q bad_request"]
    }
  })
}

test "today's territories can be pinned once their limit is raised" with scenarios {
  with_server(() => {
    _ = send("a", solve(Solve { ..row_with_travel(), max_trip: 40 }))
    expect gist(send("a", pin("q", "d"))) == ["q no_plan"]
    expect gist(send("a", limit("q", "ann", 60))) == ["q limited ann 60 #1", "q settled"]
    expect gist(send("a", pin("q", "d"))) == ["q pinned d ann #2", "q #2 abcd|e", "q settled"]
  })
}

test "a limit doesn't extend the call's time" with scenarios {
  with_server(() => {
    _ = send("a", solve(row_with_travel()))
    wait(25s)
    expect gist(send("a", limit("q", "bo", 0))) == ["q limited bo 0 #3", "q #3 abcd|e", "q settled"]
    wait(5s)
    expect gist(receive("a")) == ["q time_up"]
  })
}
