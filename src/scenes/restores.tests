// Going back to an earlier proposal.
import server/scenarios { wait }
import ../client { gist, limit, pin, plans, receive, refusal, restore, send, solve, stop }
import ../main { with_server }
import ../protocol { Solve }
import ../samples { row_of_eight, row_of_four, row_of_three, row_with_three_people }

fn bad_restore(number: Int, reason: Str) -> Text {
  refusal("bad_restore", "can't restore proposal {number}: {reason}")
}

test "a restored proposal is the same but for its number, and the search rests" with scenarios {
  with_server(() => {
    lines = send("a", solve(row_of_three()))
    expect plans(lines) == ["ab 1 to b, c 0 to c, at 10.00", "a 0 to a, bc 1 to b, at 0.00"]
    expect send("a", `{"type":"restore","call":"q","proposal":1}`) == [
      `{"type":"restored","call":"q","from":1,"proposal":3}`,
      lines[1].replace(`"number":1`, `"number":3`),
      `{"type":"settled","call":"q"}`,
    ]
    expect send("a", stop("q")) == [`{"type":"done","call":"q","reason":"stopped","proposals":3}`]
  })
}

test "restoring the territories that already stand makes no new proposal" with scenarios {
  with_server(() => {
    _ = send("a", solve(row_of_three()))
    expect gist(send("a", restore("q", 2))) == ["q restored #2 as #2", "q settled"]

    _ = send("b", solve(row_of_three()))
    expect gist(send("b", restore("q", 1))) == ["q restored #1 as #3", "q #3 ab|c", "q settled"]
    expect gist(send("b", restore("q", 1))) == ["q restored #1 as #3", "q settled"]
    lines = send("b", restore("q", 2))
    expect gist(lines) == ["q restored #2 as #4", "q #4 a|bc", "q settled"]
    expect lines[1].contains(`"imbalance_hours":0.00,"accounts_moved":3,`)
  })
}

test "after a restore, only a limit or a pin that forces a proposal wakes the search"
    with scenarios {
  with_server(() => {
    for connection in ["a", "b"] {
      _ = send(connection, solve(row_of_three()))
      _ = send(connection, restore("q", 1))
    }

    expect gist(send("a", pin("q", "b", "bo"))) == ["q pinned b bo #4", "q #4 a|bc", "q settled"]

    expect gist(send("b", pin("q", "a"))) == ["q pinned a ann #3"]
    expect gist(send("b", pin("q", "c", "ann"))) == ["q bad_pin"]
    expect gist(send("b", restore("q", 4))) == ["q bad_restore"]
    expect gist(send("b", limit("q", "bo", 9))) == ["q limited bo 9 #3", "q #4 a|bc", "q settled"]
  })
}

test "restored proposals are remembered and forgotten like any other" with scenarios {
  with_server(() => {
    _ = send("a", solve(Solve { ..row_of_three(), seconds: 300 }))
    for number in 1..=32 {
      expect gist(send("a", restore("q", number)))[0] == "q restored #{number} as #{number + 2}"
    }

    expect send("a", restore("q", 2)) == [bad_restore(2, "it's no longer remembered")]
    expect gist(send("a", restore("q", 3))) == ["q restored #3 as #35", "q #35 ab|c", "q settled"]
    expect gist(send("a", restore("q", 1))) == ["q restored #1 as #35", "q settled"]
  })
}

test "a restore needs an open call, and the number of a proposal that it has made" with scenarios {
  with_server(() => {
    _ = send("a", solve(row_of_three()))
    expect send("a", restore("q", 3)) == [bad_restore(3, "it hasn't been made yet")]
    expect gist(send("a", restore("q", 1_000_000_000))) == ["q bad_restore"]
    for number in ["0", "-1", "1.5", "1000000001", `"1"`, "null"] {
      line = `{"type":"restore","call":"q","proposal":` + number + "}"
      expect gist(send("a", line)) == ["q bad_request"]
    }

    expect gist(send("a", `{"type":"restore","call":"q"}`)) == ["q bad_request"]
    expect gist(send("a", restore("other", 1))) == ["other unknown_call"]
    expect send("a", stop("q")) == [`{"type":"done","call":"q","reason":"stopped","proposals":2}`]
  })
}

test "a restore never costs a pin or a limit" with scenarios {
  with_server(() => {
    _ = send("a", solve(row_of_three()))
    _ = send("a", limit("q", "ann", 0))
    expect send("a", restore("q", 1)) == [bad_restore(1, "it gives ann a trip over their limit")]
    _ = send("a", limit("q", "ann", 1))
    expect gist(send("a", restore("q", 1))) == ["q restored #1 as #3", "q #3 ab|c", "q settled"]

    expect gist(send("a", pin("q", "b"))) == ["q pinned b ann #3"]
    expect gist(send("a", restore("q", 1))) == ["q restored #1 as #3", "q settled"]
    expect send("a", restore("q", 2)) == [bad_restore(2, "it breaks the pin on district b")]
  })
}

test "a refused restore names the first listed pin that it breaks, and not the first made"
    with scenarios {
  with_server(() => {
    expect gist(send("a", solve(row_of_eight()))).last_items(2) == ["q #2 abcd|efgh", "q settled"]
    expect gist(send("a", pin("q", "f", "bo"))) == ["q pinned f bo #2"]
    expect gist(send("a", pin("q", "e", "bo"))) == ["q pinned e bo #2"]
    expect send("a", restore("q", 1)) == [bad_restore(1, "it breaks the pin on district e")]
  })
}

test "a refused restore names the first listed person whose limit it breaks" with scenarios {
  with_server(() => {
    expect plans(send("a", solve(row_with_three_people()))).last()
      == "ab 1 to b, cde 1 to c, fg 1 to f, at 0.00"
    _ = send("a", limit("q", "cy", 1))
    _ = send("a", limit("q", "ann", 1))
    expect send("a", restore("q", 1)) == [bad_restore(1, "it gives ann a trip over their limit")]
    _ = send("a", limit("q", "ann", 2))
    expect send("a", restore("q", 1)) == [bad_restore(1, "it gives cy a trip over their limit")]
  })
}

test "a restore during a search rests only that call, and doesn't extend its time" with scenarios {
  with_server(() => {
    requests = [solve(row_of_three()), solve(row_of_four("r")), restore("q", 1)]
    expect gist(send("a", requests.join("\n"))) == [
      "q started",
      "q #1 ab|c",
      "q #2 a|bc",
      "r started",
      "r #1 abc|d",
      "q restored #1 as #3",
      "q #3 ab|c",
      "q settled",
      "r #2 ab|cd",
      "r settled",
    ]
    wait(25s)
    expect gist(send("a", restore("q", 1))) == ["q restored #1 as #3", "q settled"]
    wait(5s)
    expect gist(receive("a")).sorted() == ["q time_up", "r time_up"]
  })
}
