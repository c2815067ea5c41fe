// Pins that are sent one at a time.
import tasks
import server/scenarios { wait }
import ../client { gist, limit, pin, plans, receive, refusal, send, solve }
import ../main { with_server }
import ../protocol { Solve }
import ../samples { row_of_eight, row_of_four, row_with_empty_land }
import ../scenario { Id }

test "a pin during a search takes a district back to today's owner" with scenarios {
  with_server(() => {
    lines = send("a", solve(row_of_four()) + "\n" + `{"type":"pin","call":"q","district":"c"}`)
    expect gist(lines)
      == ["q started", "q #1 abc|d", "q #2 ab|cd", "q pinned c ann #3", "q #3 abc|d", "q settled"]
    expect lines[3]
      == `{"type":"pinned","call":"q","district":"c","representative":"ann","proposal":3}`
  })
}

test "a pin can give a district to someone who was never offered it" with scenarios {
  with_server(() => {
    _ = send("a", solve(row_of_four()))
    expect gist(send("a", pin("q", "b", "bo"))) == ["q pinned b bo #3", "q #3 a|bcd", "q settled"]

    _ = send("a", solve(Solve { ..row_of_four("r"), max_accounts_moved: 4 }))
    expect gist(send("a", pin("r", "b", "bo"))) == ["r no_plan"]
  })
}

test "a pin on an empty road takes back the work that crossed it" with scenarios {
  with_server(() => {
    expect plans(send("a", solve(row_with_empty_land()))).last()?.ends_with("at 0.00") == true
    lines = send("a", pin("q", "d4", "bo"))
    expect gist(lines)[0].starts_with("q pinned d4 bo") and gist(lines).last() == "q settled"
    expect lines[lines.size - 2].contains(`"imbalance_hours":10.00,"accounts_moved":0,"moves":[],`)
  })
}

test "a pin that can't be honored is refused, and leaves the proposal standing" with scenarios {
  with_server(() => {
    _ = send("a", solve(row_of_four()))
    expect gist(send("a", pin("q", "z"))) == ["q bad_pin"]
    expect gist(send("a", pin("q", "b", "zed"))) == ["q bad_pin"]
    expect gist(send("a", pin("q", "a", "bo"))) == ["q bad_pin"]
    expect gist(send("a", pin("other", "b"))) == ["other unknown_call"]
    for _ in 0..2 {
      expect gist(send("a", pin("q", "c", "bo"))) == ["q pinned c bo #2"]
    }

    expect gist(send("a", pin("q", "c"))) == ["q bad_pin"]

    _ = send("a", solve(row_of_four("r")) + "\n" + pin("r", "c"))
    expect gist(send("a", pin("r", "b", "bo"))) == ["r no_plan"]
    expect gist(send("a", pin("r", "b"))) == ["r pinned b ann #3"]
  })
}

test "a pin or a limit that's refused is told why" with scenarios {
  with_server(() => {
    _ = send("a", solve(Solve { ..row_of_eight(), max_accounts_moved: 2 }))
    expect gist(send("a", pin("q", "d", "ann"))) == ["q pinned d ann #2"]
    for (request, code, message) in [
      (pin("q", "z"), "bad_pin", "unknown district z"),
      (pin("q", "b", "zed"), "bad_pin", "unknown representative zed"),
      (pin("q", "a", "bo"), "bad_pin", "can't pin a: it's someone else's home"),
      (pin("q", "d", "bo"), "bad_pin", "can't pin d: it's pinned to someone else"),
      (
        pin("q", "c", "bo"),
        "no_plan",
        "can't pin c: no plan was found that keeps the other pins, the limits and the allowance",
      ),
      (limit("q", "zed", 1), "bad_limit", "unknown representative zed"),
      (
        limit("q", "ann", 2),
        "no_plan",
        "can't limit ann to 2: no plan was found that also keeps the other limits, the pins and the allowance",
      ),
    ] {
      expect send("a", request) == [refusal(code, message)]
    }
  })
}

test "a pin wakes a settled search, but doesn't extend the call's time" with scenarios {
  with_server(() => {
    expect gist(send("a", solve(row_of_four()))).last() == "q settled"
    wait(25s)
    expect gist(send("a", pin("q", "c"))) == ["q pinned c ann #3", "q #3 abc|d", "q settled"]
    wait(5s)
    expect gist(receive("a")) == ["q time_up"]
  })
}

test "managers who pin at the same time don't affect each other's calls" with scenarios {
  with_server(() => {
    people: List<Id> = ["ann", "bo"]
    replies = simulate(only: [], () => tasks.map(people, person => {
      requests = [solve(row_of_four()), solve(row_of_four("r")), pin("q", "c", person)]
      gist(send(person, requests.join("\n")))
    }))

    expect replies[0].last_where(line => line.starts_with("q #"))?.ends_with("abc|d") == true
    expect replies[1].last_where(line => line.starts_with("q #")) == "q #2 ab|cd"
    for lines in replies {
      expect lines.last_where(line => line.starts_with("r #")) == "r #2 ab|cd"
    }
  })
}
