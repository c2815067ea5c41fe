// The maps that the tests send. Each is a Solve, which a test varies by changing its fields.
import ./protocol { Solve }
import ./scenario { Accounts, DistrictInput, Id, RepresentativeInput, VisitHours }
import ./travel { GivenTravel }

// Ann has a and b, and Bo has c. They're even once she gives him b.
pub fn row_of_three() -> Solve {
  districts = row([(20, 1, "ann"), (10, 3, "ann"), (10, 1, "bo")])
  Solve { call: "q", districts, representatives: ann_and_bo("a", "c"), max_accounts_moved: 3 }
}

// Ann has a to c, and Bo has d. They're nearly even once she gives him c.
pub fn row_of_four(call: Id = "q") -> Solve {
  districts = row([(10, 4, "ann"), (10.5, 2, "ann"), (8, 3, "ann"), (11.5, 1, "bo")])
  Solve { call, districts, representatives: ann_and_bo("a", "d"), max_accounts_moved: 5 }
}

// Ann has a to f, and Bo has g and h. They're even once she gives him e and f.
pub fn row_of_eight(ann: Id = "ann") -> Solve {
  districts = row(List.filled_by(8, at => (10, 1, if at < 6 { ann } else { "bo" })))
  representatives: List<RepresentativeInput> = [lives_in(ann, "a"), lives_in("bo", "h")]
  Solve { call: "q", districts, representatives, max_accounts_moved: 9 }
}

// Bo has only d, between Ann's a to c and Cy's e to g. They're even once he has c and e too.
pub fn row_with_three_people() -> Solve {
  hours: List<VisitHours> = [10, 20, 10, 10, 10, 20, 10]
  owners: List<Id> = ["ann", "ann", "ann", "bo", "cy", "cy", "cy"]
  districts = row(List.filled_by(7, at => (hours[at], 1, owners[at])))
  representatives = ann_and_bo("a", "d") + [lives_in("cy", "g")]
  Solve { call: "q", districts, representatives, max_accounts_moved: 9 }
}

// Ann has a to d, and Bo has e. The borders take 10, 20, 30 and 40, from her end to his.
pub fn row_with_travel() -> Solve {
  var districts =
    row([(40, 1, "ann"), (10, 1, "ann"), (10, 1, "ann"), (10, 1, "ann"), (10, 1, "bo")])
  for at in 0..4 { districts[at].travel = [GivenTravel(10 * (at + 1))] }
  Solve { call: "q", districts, representatives: ann_and_bo("a", "e"), max_accounts_moved: 5 }
}

// Ann has d0, and eight of Bo's districts with no hours lead from there to his other three.
pub fn row_with_empty_land() -> Solve {
  two_person_grid(12, 1, x => {
    owner: Id = if x == 0 { "ann" } else { "bo" }
    if 1 <= x <= 8 { (0, 1, owner) } else { (10, 1, owner) }
  })
}

// Ann has a ring of four districts, whose short way around to c passes Bo's border at b.
pub fn ring_with_shortcut(a_to_d: GivenTravel = 30) -> Solve {
  districts: List<DistrictInput> = [
    DistrictInput { id: "a", neighbors: ["b", "d"], travel: [10, a_to_d], hours: 5, owner: "ann" },
    DistrictInput { id: "b", neighbors: ["c", "e"], travel: [10, 10], hours: 10, owner: "ann" },
    DistrictInput { id: "c", neighbors: [], hours: 5, owner: "ann" },
    DistrictInput { id: "d", neighbors: ["c"], travel: [30], hours: 10, owner: "ann" },
    DistrictInput { id: "e", neighbors: [], hours: 10, owner: "bo" },
  ]
  Solve { call: "q", districts, representatives: ann_and_bo("a", "e"), max_accounts_moved: 5 }
}

// Ann has three ways from her home to Bo's. Giving him d makes them even, and so does giving him
// b and c, which have as many accounts.
pub fn three_bridges() -> Solve {
  districts: List<DistrictInput> = [
    DistrictInput { id: "a", neighbors: [], hours: 20, owner: "ann" },
    DistrictInput { id: "b", neighbors: ["a", "z"], hours: 5, owner: "ann" },
    DistrictInput { id: "c", neighbors: ["a", "z"], hours: 5, owner: "ann" },
    DistrictInput { id: "d", neighbors: ["a", "z"], hours: 10, accounts: 2, owner: "ann" },
    DistrictInput { id: "z", neighbors: [], hours: 20, owner: "bo" },
  ]
  Solve { call: "q", districts, representatives: ann_and_bo("a", "z"), max_accounts_moved: 9 }
}

pub fn one_district() -> Solve {
  home = DistrictInput { id: "a", neighbors: [], hours: 7.25, owner: "ann" }
  ann = lives_in("ann", "a")
  Solve { call: "q", districts: [home], representatives: [ann], max_accounts_moved: 0 }
}

// Ann has 300 hours and Bo has 700, and the border runs through the land between their towns.
pub fn two_towns(accounts_between: Accounts) -> Solve {
  two_person_grid(30, 10, x => {
    owner: Id = if x < 13 { "ann" } else { "bo" }
    if 3 <= x < 23 { (0, accounts_between, owner) } else { (10, 1, owner) }
  })
}

// Districts go from d0 by rows, and `describe` gives each column's hours, accounts and owner.
pub fn two_person_grid(
  width: Size,
  height: Size,
  describe: fn(Int) -> (VisitHours, Accounts, Id),
) -> Solve {
  districts = List.filled_by(width * height, at => {
    (hours, accounts, owner) = describe(at % width)
    var neighbors = List<Id>()
    if at % width > 0 { neighbors.push("d{at - 1}") }
    if at >= width { neighbors.push("d{at - width}") }
    DistrictInput { id: "d{at}", neighbors, hours, accounts, owner }
  })

  middle_row = height / 2 * width
  representatives = ann_and_bo("d{middle_row}", "d{middle_row + width - 1}")
  Solve { call: "q", districts, representatives, max_accounts_moved: 1_000 }
}

// Makes districts a, b and so on from their hours, accounts and owners. Each lists the next.
fn row(described: [(VisitHours, Accounts, Id)]) -> List<DistrictInput> {
  List.filled_by(described.size, at => {
    (hours, accounts, owner) = described[at]
    neighbors: List<Id> = if at + 1 < described.size { [letter(at + 1)] } else { [] }
    DistrictInput { id: letter(at), neighbors, hours, accounts, owner }
  })
}

fn letter(at: Int) -> Id { "{Char('a' + u8(at))}" }

fn ann_and_bo(anns_home: Id, bos_home: Id) -> List<RepresentativeInput> {
  [lives_in("ann", anns_home), lives_in("bo", bos_home)]
}

fn lives_in(id: Id, home: Id) -> RepresentativeInput { RepresentativeInput { id, home } }
