// How long each border takes to cross, from the times that a manager gave on either side of it.
import ./scenario { DistrictInput, are_borders, lists, refuse }
import ./valid_input { has_all_times_or_none, has_matching_travel }

const max_travel = 10_000

// A time is read as an Int, or one that a u16 can't hold would be refused with that type's range.
pub type GivenTravel = Int where 1 <= it <= max_travel
pub type Travel = u16 where 1 <= it <= max_travel

// Whether a border takes this long. That's the least time given for it, or 1 if no border has one.
pub spec fn takes(districts: [DistrictInput], here: Int, there: Int, time: Int) -> Bool {
  if not has_times(districts) { return time == 1 }
  is_given(districts, here, there, time) and every other: Int {
    if is_given(districts, here, there, other) { time <= other }
  }
}

pub spec fn has_times(districts: [DistrictInput]) -> Bool {
  any district in districts { district.travel is some(times) and times.size > 0 }
}

pub spec fn is_given(districts: [DistrictInput], here: Int, there: Int, time: Int) -> Bool {
  gives(districts, here, there, time) or gives(districts, there, here, time)
}

// Whether the district at one position gives this time for its border with the one at another.
pub spec fn gives(districts: [DistrictInput], here: Int, there: Int, time: Int) -> Bool {
  0 <= here < districts.size
    and 0 <= there < districts.size
    and districts[here].travel is some(times)
    and any at, given in times {
      given == time and districts[here].neighbors.get(at) == districts[there].id
    }
}

pub spec fn are_positions(districts: [DistrictInput], positions: Map<Text, Size>) -> Bool {
  every at, district in districts { positions.get(district.id) == at }
    and every id, at in positions { at < districts.size and districts[at].id == id }
}

// Returns the time from each district to each of its neighbors in `borders`.
pub fn find_times(
  districts: [DistrictInput],
  positions: Map<Text, Size>,
  borders: [List<Size>],
) -> List<List<Travel>> {
  proved require are_positions(districts, positions) and borders.size == districts.size
  proved require every here, neighbors in borders { are_borders(districts, here, neighbors) }
  claim if has_matching_travel(districts) and has_all_times_or_none(districts) { succeeds }
  claim if succeeds {
    result.size == borders.size and every here, times in result {
      times.size == borders[here].size
        and every side, time in times { takes(districts, here, borders[here][side], time) }
    }
  }

  least = least_given(districts, positions)
  if least.is_empty() {
    return borders.map(neighbors => List<Travel>.filled(neighbors.size, 1))
  }

  List.filled_by(borders.size, here => borders[here].map(there => {
    least.get(border(here, there)) else refuse(
      "the border between districts {districts[here].id} and {districts[there].id} has no travel"
    )
  }))
}

fn least_given(districts: [DistrictInput], positions: Map<Text, Size>) -> Map<(Int, Int), Travel> {
  proved require are_positions(districts, positions)
  claim succeeds == has_matching_travel(districts)
  claim if succeeds {
    are_given(districts, result)
      and covers(districts, result, districts.size)
      and result.is_empty() != has_times(districts)
  }

  var least = Map<(Int, Int), Travel>()
  for here, district in districts {
    times = district.travel else continue
    if times.size != district.neighbors.size {
      refuse("district {district.id} must give one travel time for each neighbor that it lists")
    }

    for at, time in times {
      invariant are_given(districts, least) and covers(districts, least, here)
      invariant least.size > 0 or (at == 0 and not has_times(districts[..here]))
      invariant every done in 0..at {
        positions.get(district.neighbors[done]) is some(other)
          and least.get(border(here, other)) is some(known)
          and known <= times[done]
      }

      there = positions.get(district.neighbors[at]) else panic("the borders have been found")
      key = border(here, there)
      least[key] = min(Travel(time), least.get(key) else Travel(time))
    }
  }

  least
}

spec fn are_given(districts: [DistrictInput], least: Map<(Int, Int), Travel>) -> Bool {
  every key, time in least { is_given(districts, key.0, key.1, time) }
}

// Whether nothing that the first `count` districts give is less than what's known for its border.
spec fn covers(districts: [DistrictInput], least: Map<(Int, Int), Travel>, count: Int) -> Bool {
  every here: Size {
    every there: Size {
      every time: Int {
        if here < count and gives(districts, here, there, time) {
          least.get(border(here, there)) is some(known) and known <= time
        }
      }
    }
  }
}

// Names a border the same way from both sides.
fn border(here: Int, there: Int) -> (Int, Int) { (min(here, there), max(here, there)) }
