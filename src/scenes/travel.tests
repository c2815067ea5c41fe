// The travel that a scenario gives, and the trips that its proposals show.
import server/scenarios
import ../client { gist, plans, send, solve, with_field }
import ../main { with_server }
import ../samples { ring_with_shortcut, row_with_travel }

test "each territory shows its longest trip and its farthest district" with scenarios {
  with_server(() => {
    shown = plans(send("a", solve(row_with_travel())))
    expect shown.first() == "abcd 60 to d, e 0 to e, at 30.00"
    expect shown.last() == "a 0 to a, bcde 90 to b, at 0.00"

    var untimed = row_with_travel()
    for edit district in untimed.districts { district.travel = none }
    expect plans(send("b", solve(untimed))).last() == "a 0 to a, bcde 3 to b, at 0.00"

    var both_ways = row_with_travel()
    both_ways.districts[1].neighbors = ["c", "a"]
    both_ways.districts[1].travel = [20, 5]
    expect plans(send("c", solve(both_ways)))[0].starts_with("abcd 55 to d,")
    tied = ring_with_shortcut(a_to_d: 20)
    expect plans(send("d", solve(tied)))[0].starts_with("abcd 20 to c,")
  })
}

// Gives one border this time, in range or not.
fn solve_with_travel(time: Int) -> Text {
  with_field(solve(row_with_travel()), "districts/2/travel", "[{time}]")
}

test "travel that's missing, left over or out of range is refused" with scenarios {
  with_server(() => {
    var request = row_with_travel()
    request.districts[2].travel = [30, 30]
    expect gist(send("a", solve(request))) == ["q bad_scenario"]
    request.districts[2].travel = none
    expect gist(send("a", solve(request))) == ["q bad_scenario"]
    expect gist(send("a", solve_with_travel(0))) == ["q bad_request"]
  })
}

test "travel that's out of range is told the range that's accepted" with scenarios {
  with_server(() => {
    for time in [-1, 0, 10_001, 86_400] {
      expect send("a", solve_with_travel(time)) == [
        `{"type":"error","call":"q","code":"bad_request","message":"\"districts[2].travel[0]\": must be 1 to 10000"}`,
      ]
    }

    for time in [1, 10_000] {
      expect gist(send("with {time}", solve_with_travel(time)))[0] == "q started"
    }
  })
}
