// Clients that are slow or silent, and a server that shuts down.
import server/scenarios { checkpoint, send_sigterm, wait, write_bytes }
import ../client { exchange, gist, receive, send, solve, stop }
import ../main { with_server }
import ../protocol { Solve }
import ../samples { row_of_four }

test "a line may arrive in pieces, with or without a call open" (cuts: (u8, u8)) with scenarios {
  with_server(() => {
    for call in ["q", "r"] {
      line = solve(row_of_four(call)) + "\r\n"
      second = line.size - 1 - cuts.0
      first = max(second - cuts.1, 0)
      expect exchange("a", line[..first]).is_empty()
      expect exchange("a", line[first..second]).is_empty()
      expect gist(exchange("a", line[second..])).has("{call} #2 ab|cd")
    }
  })
}

test "a manager may just listen for as long as a call is open" with scenarios {
  with_server(() => {
    _ = send("a", solve(Solve { ..row_of_four(), seconds: 300 }))
    wait(290s)
    expect gist(send("a", stop("q"))) == ["q stopped"]
  })
}

test "a silent client is dropped after a minute" with scenarios {
  with_server(() => {
    expect receive("a").is_empty()
    wait(60s)
    expect receive("a")
      == [`{"type":"error","code":"idle","message":"nothing was sent for too long"}`]
  })
}

test "the minute of silence starts when the last call ends" with scenarios {
  with_server(() => {
    _ = send("a", solve(Solve { ..row_of_four(), seconds: 300 }))
    wait(330s)
    expect gist(receive("a")) == ["q time_up"]
    wait(30s)
    expect gist(receive("a")) == ["- idle"]
  })
}

test "a client that stalls in the middle of a line is dropped, even with a call open"
    with scenarios {
  with_server(() => {
    _ = exchange("a", solve(Solve { ..row_of_four(), seconds: 300 }) + "\n" + stop("q")[..9])
    wait(61s)
    expect gist(receive("a")) == ["- idle"]
  })
}

test "a client that stops reading is dropped after a minute, and holds up nobody" with scenarios {
  with_server(() => {
    long = solve(Solve { ..row_of_four("long"), seconds: 300 })
    flood = long + "\n" + "{stop("x".repeat(64))}\n".repeat(2_000)
    for connection in ["late", "gone"] { _ = write_bytes(connection, flood, 0s) }
    expect gist(send("other", solve(row_of_four()))).has("q #2 ab|cd")

    wait(55s)
    expect gist(receive("late")).count(line => line.ends_with("unknown_call")) == 2_000
    wait(10s)
    expect gist(send("late", stop("long"))) == ["long stopped"]
    expect write_bytes("gone", "", 1s).is_closed()
  })
}

test "a shutdown tells the client, and doesn't wait for it" with scenarios {
  with_server(() => {
    _ = send("a", solve(row_of_four()))
    since = checkpoint()
    send_sigterm()
    expect since.exit_codes() == [0]
    expect checkpoint().at - since.at < 1000
    expect receive("a")
      == [`{"type":"error","code":"shutting_down","message":"the server is shutting down"}`]
  })
}
