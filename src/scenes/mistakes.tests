// Lines that the server can't accept, and what they cost the client.
import server/scenarios { write_bytes }
import ../client { gist, limit, pin, restore, send, solve, stop, with_field }
import ../main { with_server }
import ../samples { row_of_eight, row_of_four, row_with_empty_land, row_with_travel }

test "a mistake in a call is explained, and the connection carries on" with scenarios {
  with_server(() => {
    expect send("a", with_field(solve(row_of_four()), "districts/1/hours", "-1")) == [
      `{"type":"error","call":"q","code":"bad_request","message":"\"districts[1].hours\": must be 0 to 1000000"}`,
    ]
    expect send("a", with_field(solve(row_of_four()), "districts/0/acounts", "4")) == [
      `{"type":"error","call":"q","code":"bad_request","message":"\"districts[0].acounts\": line 1: acounts isn't allowed here. Did you mean accounts?"}`,
    ]
    var misspelled = row_of_four()
    misspelled.districts[2].neighbors = ["z"]
    expect send("a", solve(misspelled)) == [
      `{"type":"error","call":"q","code":"bad_scenario","message":"district c has an unknown neighbor, z"}`,
    ]
  })
}

test "an id may have a space, but not a tab" with scenarios {
  with_server(() => {
    expect gist(send("a", solve(row_of_eight(ann: "ann lee")))).last_items(2)
      == ["q #2 abcd|efgh", "q settled"]
    expect gist(send("a", `{"type":"pin","call":"q","district":"a\tb"}`)) == ["q bad_request"]
    expect gist(send("a", `{"type":"stop","call":"q\tr"}`)) == ["- bad_request"]
    expect gist(send("a", stop("q"))) == ["q stopped"]
  })
}

// Some Windows tools begin each file with this mark.
test "a mistake after a byte-order mark doesn't end the connection's other calls" with scenarios {
  with_server(() => {
    expect gist(send("a", "\u{feff}" + solve(row_of_four())))[0] == "q started"
    mistaken = with_field(solve(row_of_four("r")), "districts/1/hours", "-1")
    expect gist(send("a", "\u{feff}" + mistaken)) == ["r bad_request"]
    expect gist(send("a", stop("q"))) == ["q stopped"]
  })
}

test "a stray line is refused, and closes the connection only once no call is open" with scenarios {
  with_server(() => {
    _ = send("a", solve(row_with_empty_land()))
    expect gist(send("a", pin("q", "d4", "bo")))[0].starts_with("q pinned d4 bo")
    for stray in [
      "",
      `{"type":"pin","call":"q","district":"d5",}`,
      `{"type":"pin","district":"d5"}`,
      `{"type":"limit","call":"q","representative":"bo","max_trip":NaN}`,
      stop("x".repeat(65))[..],
    ] {
      expect gist(send("a", stray)) == ["- bad_request"]
    }

    expect gist(send("a", pin("q", "d4", "ann"))) == ["q bad_pin"]
    expect gist(send("a", stop("q"))) == ["q stopped"]
    reply = write_bytes("a", "\n", 1s)
    expect reply.bytes().starts_with(`{"type":"error","code":"bad_request",`) and reply.is_closed()
  })
}

test "a first line that names no call closes the connection" with scenarios {
  with_server(() => {
    reply = write_bytes("a", "hello\n{solve(row_of_four())}\n", 1s)
    expect reply.bytes().starts_with(`{"type":"error","code":"bad_request",`)
    expect not reply.bytes().contains("started")
    expect reply.is_closed()
  })
}

// Any bytes but a newline, in place of part of a valid request.
data Damage { request: u8, from: u16, size: u8, bytes: List<u8> }

fn damaged_line(damage: Damage) -> List<u8> {
  requests = [
    solve(row_of_four("r")),
    pin("q", "d"),
    limit("q", "ann", 9),
    restore("q", 1),
    stop("q"),
  ]
  request = requests[damage.request % requests.size].bytes
  from = damage.from % request.size
  rest = request[from..][min(Int(damage.size), request.size - from)..]
  concat([request[..from], damage.bytes.filter(byte => byte != '\n'), rest, "\n"])
}

test "no line that's refused as bad_request costs a call, a pin, a limit or a proposal" (
  damage: Damage,
) with scenarios {
  with_server(() => {
    requests = [solve(row_with_travel()), limit("q", "bo", 70), pin("q", "b")]
    for connection in ["clumsy", "careful"] { _ = send(connection, requests.join("\n")) }

    reply = write_bytes("clumsy", damaged_line(damage), 1s)
    if not reply.bytes().contains(`"code":"bad_request"`) { return }
    expect not reply.is_closed()
    for request in [pin("q", "b", "bo"), restore("q", 2), restore("q", 1), stop("q"), stop("r")] {
      expect send("clumsy", request) == send("careful", request)
    }
  })
}
