import sim
import ./client

pub fn break_search(edit session: Session, id: Id, owners: [Size]) {
  position = session.calls.find_where(open => open.call.id == id) else panic("that call is open")
  call.break_search(edit session.calls[position].call, owners)
}

fn gist(replies: [Reply]) -> List<Text> { client.gist(replies.map(reply => reply.line())) }

test "a pin that panics is refused, and leaves every call as it was" {
  sim.allow_panics(1)
  var session = Session.new()
  for id in ["q", "r"] { _ = session.answer(client.solve(id)) }
  break_search(edit session, "q", [])

  expect gist(session.answer(client.pin("q", "b"))) == ["q failed"]
  expect session.calls.all(open => open.call.pins.all(pin => pin is none))
  expect gist(session.answer(client.pin("r", "b"))) == ["r pinned b ann #1"]
}
