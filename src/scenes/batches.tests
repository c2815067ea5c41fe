// Pins that are sent together.
import random
import server/scenarios
import ../client { decoded, gist, limit, pin, send, solve }
import ../main { with_server }
import ../manager { Manager }
import ../samples { row_of_eight, two_person_grid }
import ../scenario { Id }

// Sends these all at once, to a new call whose search has given Ann's e and f to Bo.
fn proposals_for(connection: Str, requests: [Text]) -> List<Text> {
  _ = send(connection, solve(row_of_eight()))
  gist(send(connection, requests.join("\n"))).filter(line => line.starts_with("q #"))
}

test "one proposal serves the pins behind it, but not behind a batch's first or past a limit"
    with scenarios {
  with_server(() => {
    (a, e, f) = (pin("q", "a"), pin("q", "e"), pin("q", "f"))
    expect proposals_for("together", [a, e, f]) == ["q #3 abcdef|gh"]

    one_for_each: List<Text> = ["q #3 abcde|fgh", "q #4 abcdef|gh"]
    expect proposals_for("past a limit", [a, e, limit("q", "bo", 9), f]) == one_for_each
    expect proposals_for("first", [e, f]) == one_for_each
  })
}

// Ann has 3 columns today, and the search gives her 8. The pins give her from 1 to 15.
test "pins sent at once, in any order, need only a few proposals if one plan keeps them all" (
  seed: u16,
) with scenarios {
  var rng = random.new(seed)
  columns = if rng.chance(0.3) { 3 } else { 1 + rng.below(15) }
  var pins =
    List<(Id, Id)>.filled_by(64, at => ("d{at}", if at % 16 < columns { "ann" } else { "bo" }))
  rng.shuffle(edit pins)
  var requests = pins.map(((district, person)) => pin("q", district, person))
  strays = ["", pin("q", "nowhere"), pin("other", "d1"), pin("q", "d32", "bo")]
  for stray in strays { requests.insert(rng.below(requests.size), stray) }

  with_server(() => {
    request = two_person_grid(16, 4, x => (10, 1, if x < 3 { "ann" } else { "bo" }))
    var manager = Manager(request)
    manager.read(send("a", solve(request)).map(line => decoded(line)))
    replies = send("a", requests.join("\n")).map(line => decoded(line))
    manager.read(replies.filter(reply => reply is not :error(_)))

    answers = replies.filter(reply => reply is :pinned(_) | :error(_))
    expect answers.size == requests.size
    for at, answer in answers {
      if answer is :pinned(ack) {
        expect requests[at] == pin("q", ack.district, ack.representative)
      } else {
        expect strays.has(requests[at])
      }
    }

    expect replies.count(reply => reply is :proposal(_)) <= 3
  })
}
