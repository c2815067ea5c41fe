fn district(id: Id, neighbors: List<Id>, owner: Id = "ann") -> DistrictInput {
  DistrictInput { id, neighbors, hours: 1, owner }
}

fn person(id: Id, home: Id) -> RepresentativeInput { RepresentativeInput { id, home } }

fn refusal(districts: [DistrictInput], representatives: [RepresentativeInput]) -> Text {
  _ = Scenario(districts, representatives, 0) catch e { return e.reason }
  "accepted"
}

test "a border runs both ways, however often it's listed" {
  districts = [district("a", ["b", "b"]), district("b", ["a"]), district("c", ["b"])]
  scenario = Scenario(districts, [person("ann", "c")], 0)
  expect scenario.districts.map(each => each.neighbors) == [[1], [0, 2], [1]]
  expect scenario.representatives[0].home == 2
}

test "a scenario that contradicts itself is refused, with the id that's at fault" {
  ann = person("ann", "a")
  a = district("a", [])
  expect refusal([a, a], [ann]) == "district a is listed twice"
  expect refusal([a], [ann, ann]) == "representative ann is listed twice"
  expect refusal([a], [ann, person("bo", "a")]) == "home a is listed twice"
  expect refusal([a], [person("ann", "z")]) == "representative ann has an unknown home, z"
  expect refusal([district("a", [], "zed")], [ann]) == "district a has an unknown owner, zed"
  expect refusal([district("a", ["z"])], [ann]) == "district a has an unknown neighbor, z"
  expect refusal([district("a", ["a"])], [ann]) == "district a lists itself as a neighbor"
  expect refusal([a, district("b", [])], [ann]) == "district b can't be reached from any home"
}

test "an empty or oversized scenario is refused" {
  ann = person("ann", "a")
  a = district("a", [])
  for count in [0, 50_001] {
    expect refusal(List.filled(count, a), [ann]) == "there must be 1 to 50000 districts"
  }

  for count in [0, 1_001] {
    expect refusal([a], List.filled(count, ann)) == "there must be 1 to 1000 representatives"
  }

  crowded = district("a", List<Id>.filled(1_000_001, "b"))
  expect refusal([crowded], [ann]) == "at most 1000000 neighbors may be listed in all"
}

fn timed(id: Id, neighbors: List<Id>, travel: List<GivenTravel>) -> DistrictInput {
  DistrictInput { ..district(id, neighbors), travel }
}

fn times(districts: [DistrictInput]) -> List<List<Travel>> {
  Scenario(districts, [person("ann", "a")], 0).districts.map(each => each.travel)
}

test "a border takes the least time that's given for it, both ways" {
  a = timed("a", ["c", "b", "c"], [7, 10, 9])
  expect times([a, timed("b", ["c", "a"], [20, 5]), district("c", ["b"])])
    == [[5, 7], [5, 20], [7, 20]]
}

test "if no border has a time, each counts as 1" {
  expect times([district("a", ["b"]), timed("b", [], [])]) == [[1], [1]]
}

test "missing travel, or a list of the wrong length, is refused with its district" {
  ann = person("ann", "a")
  (a, c) = (timed("a", ["b"], [10]), district("c", []))
  expect refusal([a, district("b", ["c"]), c], [ann])
    == "the border between districts b and c has no travel"
  for b in [timed("b", ["c"], []), timed("b", ["c"], [1, 2])] {
    expect refusal([each(a, district("a", ["b"])), b, c], [ann])
      == "district b must give one travel time for each neighbor that it lists"
  }
}
