import ./maps

test "a proposal names each move and each territory" {
  scenario = maps.weighted_grid(["AaaB"], 9, at => (125 * (at + 1), at + 2))
  found = plan.check(scenario, maps.no_pins(scenario), [none, none], maps.drawn(["aabb"]))
    else panic("it's valid")
  expect describe("q", 2, scenario, found) == Proposal {
    call: "q",
    number: 2,
    imbalance_hours: 2.5,
    accounts_moved: 4,
    moves: [Move { district: "2", from: "a", to: "b", accounts: 4 }],
    territories: [
      Territory {
        representative: "a",
        hours: 3.75,
        longest_trip: 1,
        farthest: "1",
        districts: ["0", "1"],
      },
      Territory {
        representative: "b",
        hours: 8.75,
        longest_trip: 1,
        farthest: "2",
        districts: ["2", "3"],
      },
    ],
  }
}
