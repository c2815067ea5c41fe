// Handles one connection: it reads each request, and sends the replies.
import net
import tasks
import server/listener
import ./protocol { Refusal, Reply }
import ./scenario { Scenario }

const max_line_size = 16 << 20

pub const options: listener.Options = listener.Options {
  shutdown_timeout: 4s,
  files_per_connection: 0,
  memory_per_connection: 16 << 20,
  limits: tasks.Limits { cpu: :per_slice(10s), memory: 1 << 30 },
}

pub fn handle_connection(edit connection: listener.Connection) {
  loop {
    connection.mark_idle()
    line = connection.read_line(max_line_size)
    reply = answer(line) catch refusal { Reply.error(refusal) }
    connection.send(reply.line())

    // A client whose line names no call may be speaking some other protocol.
    if reply is :error(refusal) and refusal.call is none { return }
  }
}

fn answer(line: [u8]) -> Reply {
  :solve(solve) = protocol.parse(line)
  _ = Scenario(solve.districts, solve.representatives, solve.max_accounts_moved) catch e {
    fail Refusal { call: solve.call, code: :bad_scenario, message: e.reason }
  }

  :started(protocol.CallName { call: solve.call })
}

pub fn send_goodbye(socket: net.Conn, reason: listener.EndReason) {
  refusal = match reason {
    :full => Refusal { code: :busy, message: "the server is full" }
    :draining => Refusal { code: :shutting_down, message: "the server is shutting down" }
    :idle => Refusal { code: :idle, message: "nothing was sent for too long" }
    :too_long => Refusal { code: :too_long, message: "a line may have {max_line_size} bytes" }
    :stopped(_) | :closed | :aborted => return
  }

  _ = Net.write(socket, Reply.error(refusal).line())
}
