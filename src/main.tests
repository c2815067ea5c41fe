// These tests run the real main on a simulated network and clock.
import server/scenarios { checkpoint, send_sigterm, wait, write_bytes }

fn with_server(scene: fn()) {
  scenarios.run(main, settings: ["--listen", "127.0.0.1:8090"], scene)
}

// Sends a line on the named connection, and returns the lines that arrive before the next pause.
fn send(connection: Str, line: Str) -> List<Text> { exchange(connection, line + "\n") }

fn receive(connection: Str) -> List<Text> { exchange(connection, "") }

fn exchange(connection: Str, text: Str) -> List<Text> {
  write_bytes(connection, text, 1s).bytes().utf8_lossy().lines().map(line => copy line)
}

// Four districts in a row, of which Ann has three and Bo has one.
fn solve(call: Str) -> Text {
  [
    `{"type":"solve","call":"` + call + `","max_accounts_moved":5,`,
    `"representatives":[{"id":"ann","home":"a"},{"id":"bo","home":"d"}],"districts":[`,
    `{"id":"a","neighbors":["b"],"hours":10,"accounts":4,"owner":"ann"},`,
    `{"id":"b","neighbors":["c"],"hours":10.5,"accounts":2,"owner":"ann"},`,
    `{"id":"c","neighbors":["d"],"hours":8,"accounts":3,"owner":"ann"},`,
    `{"id":"d","neighbors":[],"hours":11.5,"owner":"bo"}]}`,
  ].join("")
}

test "a scenario is accepted" with scenarios {
  with_server(() => {
    expect send("a", solve("q")) == [`{"type":"started","call":"q"}`]
  })
}

test "a mistake in a call is explained, and the connection carries on" with scenarios {
  with_server(() => {
    expect send("a", solve("q").replace("10.5", "-1")) == [
      `{"type":"error","call":"q","code":"bad_request","message":"\"districts[1].hours\": must be 0 to 1000000"}`,
    ]
    expect send("a", solve("q").replace(`"accounts":4`, `"acounts":4`)) == [
      `{"type":"error","call":"q","code":"bad_request","message":"\"districts[0].acounts\": line 1: acounts isn't allowed here. Did you mean accounts?"}`,
    ]
    expect send("a", solve("q").replace(`["d"]`, `["z"]`)) == [
      `{"type":"error","call":"q","code":"bad_scenario","message":"district c has an unknown neighbor, z"}`,
    ]
  })
}

test "a line that names no call closes the connection" with scenarios {
  with_server(() => {
    reply = write_bytes("a", "hello\n{solve("q")}\n", 1s)
    expect reply.bytes().starts_with(`{"type":"error","code":"bad_request",`)
    expect not reply.bytes().contains("started")
    expect reply.is_closed()
  })
}

test "a silent client is dropped after a minute" with scenarios {
  with_server(() => {
    expect receive("a").is_empty()
    wait(60s)
    expect receive("a")
      == [`{"type":"error","code":"idle","message":"nothing was sent for too long"}`]
  })
}

test "a shutdown tells the client, and doesn't wait for it" with scenarios {
  with_server(() => {
    _ = send("a", solve("q"))
    since = checkpoint()
    send_sigterm()
    expect since.exit_codes() == [0]
    expect checkpoint().at - since.at < 1000
    expect receive("a")
      == [`{"type":"error","code":"shutting_down","message":"the server is shutting down"}`]
  })
}
