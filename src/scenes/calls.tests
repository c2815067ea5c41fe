// A call from its start to its end, alone and beside others.
import server/scenarios { wait, write_bytes }
import ../client { exchange, gist, plans, receive, send, solve, stop }
import ../main { with_server }
import ../protocol { Solve }
import ../samples { one_district, row_of_four }

test "a call begins with today's territories, improves them, and can be stopped" with scenarios {
  with_server(() => {
    expect send("a", solve(row_of_four())) == [
      `{"type":"started","call":"q"}`,
      `{"type":"proposal","call":"q","number":1,"imbalance_hours":8.50,"accounts_moved":0,"moves":[],`
        + `"territories":[{"representative":"ann","hours":28.50,"longest_trip":2,"farthest":"c",`
        + `"districts":["a","b","c"]},`
        + `{"representative":"bo","hours":11.50,"longest_trip":0,"farthest":"d","districts":["d"]}]}`,
      `{"type":"proposal","call":"q","number":2,"imbalance_hours":0.50,"accounts_moved":3,`
        + `"moves":[{"district":"c","from":"ann","to":"bo","accounts":3}],`
        + `"territories":[{"representative":"ann","hours":20.50,"longest_trip":1,"farthest":"b",`
        + `"districts":["a","b"]},`
        + `{"representative":"bo","hours":19.50,"longest_trip":1,"farthest":"c","districts":["c","d"]}]}`,
      `{"type":"settled","call":"q"}`,
    ]
    expect send("a", stop("q")) == [`{"type":"done","call":"q","reason":"stopped","proposals":2}`]
    expect gist(send("a", stop("q"))) == ["q unknown_call"]
  })
}

const example: [u8] = embed "../../examples/north.jsonl"

test "the example in README.md gets the replies that it shows" with scenarios {
  with_server(() => {
    expect gist(exchange("a", example.utf8_lossy())) == [
      "north started",
      "north #1 abc|d",
      "north #2 ab|cd",
      "north pinned c ann #3",
      "north #3 abc|d",
      "north settled",
    ]
    wait(3s)
    expect gist(receive("a")) == ["north time_up"]
  })
}

test "the smallest scenario runs its course" with scenarios {
  with_server(() => {
    lines = send("a", solve(Solve { ..one_district(), max_trip: 0, seconds: 1 })) + receive("a")
    expect gist(lines) == ["q started", "q #1 a", "q settled", "q time_up"]
    expect plans(lines) == ["a 0 to a, at 0.00"]
    expect lines[1].contains(`"moves":[]`) and lines[1].contains(`"hours":7.25`)

    reply = write_bytes("a", "\n", 1s)
    expect reply.bytes().starts_with(`{"type":"error","code":"bad_request",`) and reply.is_closed()
  })
}

test "nobody is moved if the workloads are even enough" with scenarios {
  with_server(() => {
    // Today's imbalance is 8.5 hours, which is 42.5% of the mean.
    within = Solve { ..row_of_four(), tolerance_percent: 42.5 }
    expect gist(send("a", solve(within))) == ["q started", "q #1 abc|d", "q settled"]
    beyond = Solve { ..row_of_four(), tolerance_percent: 42.49 }
    expect gist(send("b", solve(beyond))).has("q #2 ab|cd")
  })
}

test "today's territories are mended first, if the allowance covers that" with scenarios {
  with_server(() => {
    var homeless = row_of_four()
    homeless.districts[3].owner = "ann"
    expect gist(send("a", solve(Solve { ..homeless, max_accounts_moved: 0 }))) == ["q no_plan"]
    expect gist(send("a", solve(Solve { ..homeless, max_accounts_moved: 3 })))
      == ["q started", "q #1 abc|d", "q settled"]
  })
}

test "nothing follows a stop in the middle of a search" with scenarios {
  with_server(() => {
    expect gist(send("a", solve(row_of_four()) + "\n" + stop("q")))
      == ["q started", "q #1 abc|d", "q #2 ab|cd", "q stopped"]
    expect receive("a").is_empty()
  })
}

test "each call ends at its own time" with scenarios {
  with_server(() => {
    _ = send("a", solve(Solve { ..row_of_four("long"), seconds: 50 }))
    _ = send("a", solve(row_of_four("short")))
    wait(30s)
    expect gist(receive("a")) == ["short time_up"]
    wait(20s)
    expect gist(receive("a")) == ["long time_up"]
  })
}

test "a call ends when its time is up, even with half a request waiting" with scenarios {
  with_server(() => {
    _ = exchange("a", solve(row_of_four()) + "\n" + stop("q")[..9])
    wait(28s)
    expect receive("a").is_empty()
    expect gist(receive("a")) == ["q time_up"]
    expect gist(send("a", stop("q")[9..])) == ["q unknown_call"]
  })
}

test "scenarios on one connection take turns, each with its own allowance" with scenarios {
  with_server(() => {
    tight = solve(Solve { ..row_of_four("tight"), max_accounts_moved: 2 })
    expect gist(send("a", tight + "\n" + solve(row_of_four("loose")))) == [
      "tight started", "tight #1 abc|d", "loose started", "loose #1 abc|d", "loose #2 ab|cd",
      "tight settled", "loose settled",
    ]
  })
}

test "a call's name belongs to its connection" with scenarios {
  with_server(() => {
    first = send("a", solve(row_of_four()))
    expect gist(send("a", solve(row_of_four()))) == ["q call_in_use"]
    expect gist(send("b", stop("q"))) == ["q unknown_call"]
    expect send("b", solve(row_of_four())) == first
    expect gist(send("a", stop("q"))) == ["q stopped"]
    expect send("a", solve(row_of_four())) == first
  })
}

test "a connection may have 16 calls open" with scenarios {
  with_server(() => {
    for n in 0..16 {
      expect gist(send("a", solve(row_of_four("q{n}"))))[0] == "q{n} started"
    }

    expect gist(send("a", solve(row_of_four("extra")))) == ["extra busy"]
    _ = send("a", stop("q3"))
    expect gist(send("a", solve(row_of_four("extra"))))[0] == "extra started"
  })
}
