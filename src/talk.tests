import sim
import server/scenarios
import ./client { gist, pin, solve, stop }
import ./protocol { Solve }
import ./samples { row_of_four }
import ./session { break_search }

// Two open calls: "good" has a pin, and the search of "bad" has swapped the homes.
fn session_with_a_bug() -> Session {
  var session = Session.new()
  _ = session.answer(solve(Solve { ..row_of_four("bad"), max_accounts_moved: 99 }))
  _ = session.answer(solve(row_of_four("good")))
  _ = session.answer(pin("good", "b"))
  break_search(edit session, "bad", [1, 1, 1, 0])
  session
}

// No request is known to cause a panic, so here a connection's first line can ask for that session.
fn serve_with_a_bug() -> u8 {
  _ = listener.serve(
    "127.0.0.1",
    8090,
    options,
    _ => {},
    connection => {
      wants_bug = connection.read_line(9) == "bug"
      var session = if wants_bug { session_with_a_bug() } else { Session.new() }
      converse(edit connection, edit session)
    },
    send_goodbye,
  )
  0
}

fn serve_one_connection() -> u8 {
  _ = listener.serve(
    "127.0.0.1",
    8090,
    listener.Options { ..options, max_connections: 1 },
    _ => {},
    connection => handle_connection(edit connection),
    send_goodbye,
  )
  0
}

test "a slow line doesn't cost a connection with a call open its place on a full server"
    with scenarios {
  scenarios.run(serve_one_connection, () => {
    _ = ask("slow", solve(Solve { ..row_of_four(), seconds: 300 }))
    for _ in 0..5 {
      expect client.exchange("slow", " ").is_empty()
      scenarios.wait(20s)
    }

    refusal = scenarios.write_bytes("newcomer", solve(row_of_four()) + "\n", 10s)
    expect refusal.bytes().starts_with(`{"type":"error","code":"busy",`)
    expect ask("slow", stop("q")) == ["q stopped"]
  })
}

fn ask(connection: Str, line: Str) -> List<Text> { gist(client.send(connection, line)) }

test "a search that suggests an invalid plan ends its own call, and no other" with scenarios {
  sim.allow_panics(1)
  scenarios.run(serve_with_a_bug, () => {
    _ = ask("bystander", "\n" + solve(row_of_four("good")) + "\n" + pin("good", "b"))
    expect ask("victim", "bug") == ["bad failed", "good #2 ab|cd", "good settled"]

    for connection in ["victim", "bystander"] {
      expect ask(connection, pin("good", "b", "bo")) == ["good bad_pin"]
      expect ask(connection, pin("good", "c"))
        == ["good pinned c ann #3", "good #3 abc|d", "good settled"]
      expect ask(connection, stop("bad")) == ["bad unknown_call"]
      expect ask(connection, solve(row_of_four("bad"))).has("bad #2 ab|cd")
    }
  })
}
