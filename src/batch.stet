// Lets one proposal serve a batch of pins. They often come by the thousand, and each that undoes a
// move would otherwise cost a proposal of its own. A batch goes like this:
//
// 1. Once a pin is acknowledged, the connection gathers the lines behind it into a Backlog. So the
//    batch's first pin has been answered by itself.
// 2. It answers those lines one at a time, in order, and meanwhile the search slows down.
// 3. When a pin forces a proposal, its Call looks through the backlog for its other pins, and
//    `Call.plan_for_batch` picks the plan that breaks the fewest. Those that the plan honors need
//    no proposal when their turn comes.
import server/listener
import ./lines { Line, LineReader }
import ./protocol
import ./scenario { Id, Scenario }

// Between rounds of the search, since one would move districts that are about to be pinned. The
// lines aren't parsed yet, so it applies whether or not they're pins.
pub const pause_while_lines_wait = 1s

const max_backlog_bytes = 2 << 20
const max_backlog_lines = 50_000

// Parsing this many bytes of pins takes about as long as mending a plan for them.
const bytes_to_parse_per_district = 100

pub type Backlog {
  lines: Deque<Line> = Deque(),        // those that have been received, but not answered
  ending: listener.EndReason? = none,  // what came after them, if not more lines
}

// Who each district is about to be pinned to, unless that's refused.
pub type WaitingPins = Map<Size, Size>

pub fn Backlog.new() -> Backlog { Backlog {} }

pub fn Backlog.has_lines(self) -> Bool { not @lines.is_empty() }

// Takes in the lines that have arrived, unless some are still waiting.
pub fn Backlog.gather(edit self, edit reader: LineReader, edit connection: listener.Connection) {
  if @has_lines() or @ending is not none { return }

  var size = 0
  while size < max_backlog_bytes and @lines.size < max_backlog_lines {
    received = reader.read_by(edit connection, Clock.monotonic()) catch reason {
      @ending = reason
      return
    }

    line = received else return
    if line is :whole(bytes) { size += bytes.size }
    @lines.push_back(line)
  }
}

// If the connection ended behind the lines, this fails with the reason once they've all been taken.
pub fn Backlog.take_line(edit self) -> Line? {
  if @lines.pop_front() is some(line) { return line }
  if @ending.take() is some(reason) { fail reason }
  none
}

// Returns a call's pins, as far as its next request that isn't one.
pub fn Backlog.pins_for(self, call: Id, scenario: Scenario) -> WaitingPins {
  var pins = WaitingPins(), bytes_left = bytes_to_parse_per_district * scenario.districts.size
  for each in @lines {
    :whole(line) = each else continue
    bytes_left -= line.size + "\n".size
    if bytes_left < 0 { break }
    request = protocol.parse(line) catch _ { continue }
    if request.call_name() != call { continue }
    :pin(pin) = request else break
    (district, person) = pin.look_up(scenario) catch _ { continue }
    if not pins.has(district) { pins[district] = person }
  }

  pins
}
