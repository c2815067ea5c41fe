// Handles one connection. It takes turns between answering requests and searching, and sends each
// turn's replies before the next begins. So no proposal is ever made before a reply and sent after
// it.
import net
import tasks
import server/listener
import ./batch { Backlog, pause_while_lines_wait }
import ./lines { Line, LineReader, max_line_size }
import ./protocol { Refusal, Reply }
import ./refusals
import ./scenario { Id }
import ./session { Session }
import ./writer { Writer, keeps_promises, turn_keeps_promises }

const pause_between_rounds = 5ms  // in which requests are answered

pub const options: listener.Options = listener.Options {
  shutdown_timeout: 4s,
  files_per_connection: 0,
  memory_per_connection: 16 << 20,
  limits: tasks.Limits { cpu: :per_slice(10s), memory: 1 << 30 },
}

pub fn handle_connection(edit connection: listener.Connection) {
  // Every reply goes through one Writer, whose rules thus cover the whole connection.
  claim Writer.new.calls.size <= 1
  claim never uses network.io except [
    Writer.write,
    listener.Connection.read_line,
    listener.Connection.wait_for_input_or,
  ]

  var session = Session.new()
  converse(edit connection, edit session)
}

fn converse(edit connection: listener.Connection, edit session: Session) {
  // Returning closes the connection, which no refusal does while a call is open.
  claim if succeeds {
    every id: Id { not session.has(id) }
  }

  var writer = Writer.new()
  var reader = LineReader.new()
  var backlog = Backlog.new()
  var round_ended_at = Clock.monotonic() - pause_between_rounds
  loop {
    invariant keeps_promises(session, writer.sent)

    if session.is_searching() and Clock.monotonic() >= round_ended_at + pause(backlog) {
      spec before_round = session
      found = session.search()

      // Each turn's replies may be sent, because they're true of the session as that turn left it.
      proof turn_keeps_promises(writer.sent, before_round, session, found)
      writer.send(edit connection, found)
      round_ended_at = Clock.monotonic()
    }

    connection.mark_idle()
    next_round_at = round_ended_at + pause(backlog)
    received =
      backlog.take_line() else receive(edit reader, edit connection, session, next_round_at)
    spec before_expiry = session
    ended = session.expire()

    // A call's pins are released as its `done` is sent.
    proof turn_keeps_promises(writer.sent, before_expiry, session, ended)
    writer.send(edit connection, ended)
    if received is some(line) {
      spec before_request = session
      replies: List<Reply> = match line {
        :whole(bytes) => session.answer(bytes, backlog)
        :dropped => [:error(refusals.short_of_memory(none))]
      }

      // A pin is held by the time that it's acknowledged.
      proof turn_keeps_promises(writer.sent, before_request, session, replies)
      writer.send(edit connection, replies)

      // A pin may be the start of a batch.
      if replies is [:pinned(_), ..] { backlog.gather(edit reader, edit connection) }

      // A client whose line names no call may be speaking some other protocol.
      names_no_call = replies is [:error(refusal)] and refusal.call is none
      if names_no_call and not session.has_open_call() { return }
    }
  }
}

// Waits for a line, and returns none if a call needs a round or runs out of time first.
fn receive(
  edit reader: LineReader,
  edit connection: listener.Connection,
  session: Session,
  next_round_at: MonotonicTime,
) -> Line? {
  if not session.has_open_call() { return reader.read(edit connection) }
  if session.is_searching() { return reader.read_by(edit connection, next_round_at) }
  reader.read_by(edit connection, session.next_deadline() else panic("a call is open"))
}

fn pause(backlog: Backlog) -> Duration {
  if backlog.has_lines() { pause_while_lines_wait } else { pause_between_rounds }
}

pub fn send_goodbye(socket: net.Conn, reason: listener.EndReason) {
  refusal = match reason {
    :full => Refusal { code: :busy, message: "the server is full" }
    :draining => Refusal { code: :shutting_down, message: "the server is shutting down" }
    :idle => Refusal { code: :idle, message: "nothing was sent for too long" }
    :too_long => Refusal { code: :too_long, message: "a line may have {max_line_size} bytes" }
    :stopped(_) | :closed | :aborted => return
  }

  _ = Net.write(socket, Reply.error(refusal).line())
}
