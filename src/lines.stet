// Receives a connection's lines. The listener ends a connection as `busy` if it wants the room that
// an unfinished line is taking. So while a call is open, such a line is kept here instead.
import tasks
import server/listener
import ./memory

pub const max_line_size = 16 << 20
const max_unfinished_size = max_line_size + "\r".size
const short_line_size = 1 << 20  // past which a line is given room to be the longest
const never_woken = tasks.Notify.new()

pub type Line = whole(List<u8>) | dropped  // for lack of memory

pub type LineReader { unfinished: Unfinished? = none }

pub fn LineReader.new() -> LineReader { LineReader {} }

type Unfinished {
  kept: List<u8> = [],
  size: Size = 0,
  is_dropped: Bool = false,
  grew_at: MonotonicTime,
}

// Returns none if no whole line has arrived by the deadline, and keeps the part that has.
pub fn LineReader.read_by(
  edit self,
  edit connection: listener.Connection,
  deadline: MonotonicTime,
) -> Line? {
  while not connection.buffered().has('\n') {
    if connection.buffered_size() > 0 { @take_in(edit connection) }
    if not @wait_for_input(edit connection, deadline) { return none }
  }

  @read(edit connection)
}

// Leaves any waiting to the listener, which may end the connection as `idle` or `busy`.
pub fn LineReader.read(edit self, edit connection: listener.Connection) -> Line {
  rest = connection.read_line(max_line_size)
  start = @unfinished.take() else return :whole(rest)
  if start.is_dropped { return :dropped }

  // A line's ending may have arrived in two parts.
  var line = take start.kept
  line.extend(rest)
  if rest.is_empty() and line.last() == '\r' { line.pop() }
  if line.size > max_line_size { fail listener.EndReason.too_long }
  :whole(line)
}

fn LineReader.take_in(edit self, edit connection: listener.Connection) {
  now = Clock.monotonic()
  var line = @unfinished.take() else Unfinished { grew_at: now }
  line.add(connection.buffered())
  line.grew_at = now
  @unfinished = line
  connection.skip(connection.buffered_size())
  connection.mark_idle()
}

fn Unfinished.add(edit self, bytes: [u8]) {
  if bytes.size > max_unfinished_size - @size { fail listener.EndReason.too_long }
  if @size <= short_line_size < @size + bytes.size {
    if memory.has_room_for_line(max_unfinished_size) {
      @kept.reserve_exact(max_unfinished_size - @size)
    } else {
      @is_dropped = true
    }
  }

  @size += bytes.size
  if not @is_dropped { @kept.extend(bytes) }
}

// Returns whether any came by the deadline.
fn LineReader.wait_for_input(
  self,
  edit connection: listener.Connection,
  deadline: MonotonicTime,
) -> Bool {
  stalls_at = @unfinished.map(line => line.grew_at + connection.idle_timeout)
  time_left = max(min(deadline, stalls_at else deadline) - Clock.monotonic(), 0s)
  if connection.wait_for_input_or(never_woken, time_left, () => false) is :input { return true }
  if stalls_at is some(time) and time <= Clock.monotonic() { fail listener.EndReason.idle }
  false
}
