import ./client { gist, pin, solve, stop }
import ./samples { row_of_eight }
import ./session { Session }

// Pins e back to Ann, once the search has given it and f to Bo.
fn proposal_for_pin_with(waiting: [Text]) -> Text {
  var session = Session.new(), backlog = Backlog.new()
  _ = session.answer(solve(row_of_eight()))
  while session.is_searching() { _ = session.search() }
  for line in waiting { backlog.lines.push_back(:whole(copy line.bytes)) }
  gist(session.answer(pin("q", "e"), backlog).map(reply => reply.line()))[1]
}

test "only the pins that are waiting for the same call shape the proposal that a pin forces" {
  expect proposal_for_pin_with([pin("q", "f")]) == "q #3 abcdef|gh"
  alone = "q #3 abcde|fgh"
  expect proposal_for_pin_with([]) == alone
  expect proposal_for_pin_with([pin("r", "f")]) == alone
  expect proposal_for_pin_with([stop("q"), pin("q", "f")]) == alone
}
