// How long each border takes to cross, from the times that a manager gave on either side of it.
import ./scenario { DistrictInput, are_borders, lists, refuse }

pub type Travel = u16 where 1 <= it <= 10_000

// Whether a border takes this long. That's the least time given for it, or 1 if no border has one.
pub spec fn takes(districts: [DistrictInput], here: Int, there: Int, time: Int) -> Bool {
  if not has_times(districts) { return time == 1 }
  is_given(districts, here, there, time) and every other: Int {
    if is_given(districts, here, there, other) { time <= other }
  }
}

pub spec fn has_times(districts: [DistrictInput]) -> Bool {
  any district in districts { district.travel is some(times) and times.size > 0 }
}

pub spec fn is_given(districts: [DistrictInput], here: Int, there: Int, time: Int) -> Bool {
  gives(districts, here, there, time) or gives(districts, there, here, time)
}

// Whether the district at one position gives this time for its border with the one at another.
pub spec fn gives(districts: [DistrictInput], here: Int, there: Int, time: Int) -> Bool {
  0 <= here < districts.size
    and 0 <= there < districts.size
    and districts[here].travel is some(times)
    and any at, given in times {
      given == time and districts[here].neighbors.get(at) == districts[there].id
    }
}

// Returns the time from each district to each of its neighbors in `borders`.
pub fn find_times(
  districts: [DistrictInput],
  positions: Map<Text, Size>,
  borders: [List<Size>],
) -> List<List<Travel>> {
  least = least_given(districts, positions)
  if least.is_empty() {
    return borders.map(neighbors => List<Travel>.filled(neighbors.size, 1))
  }

  List.filled_by(borders.size, here => borders[here].map(there => {
    least.get(border(here, there)) else refuse(
      "the border between districts {districts[here].id} and {districts[there].id} has no travel"
    )
  }))
}

fn least_given(districts: [DistrictInput], positions: Map<Text, Size>) -> Map<(Int, Int), Travel> {
  var least = Map<(Int, Int), Travel>()
  for here, district in districts {
    times = district.travel else continue
    if times.size != district.neighbors.size {
      refuse("district {district.id} must give one travel time for each neighbor that it lists")
    }

    for at, time in times {
      there = positions.get(district.neighbors[at]) else panic("the borders have been found")
      key = border(here, there)
      least[key] = min(time, least.get(key) else time)
    }
  }

  least
}

// Names a border the same way from both sides.
fn border(here: Int, there: Int) -> (Int, Int) { (min(here, there), max(here, there)) }
