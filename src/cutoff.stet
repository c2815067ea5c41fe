// Finds the districts that a territory would lose touch with if it gave one away.
import graph { UnionFind }
import ./scenario { Scenario }

// Scratch space, kept between searches so that each costs only as much as it explores.
pub type Finder {
  seed_of: List<Size?>,  // which of the lost district's neighbors each district was reached from
  visited: List<Size> = [],
  pieces: UnionFind = UnionFind.new(),  // the seeds that have met
  unexplored: List<Int> = [],  // for each piece, how many of its districts are still queued
  pub readonly borders_crossed: Int = 0,
}

pub fn Finder.new(scenario: Scenario) -> Finder {
  Finder { seed_of: List.filled(scenario.districts.size, none) }
}

// Returns the districts whose only way home is through `lost`, which isn't itself a home.
pub fn Finder.cut_off_by(edit self, scenario: Scenario, owners: [Size], lost: Size) -> List<Size> {
  owner = owners[lost]
  home = scenario.representatives[owner].home
  @reset()
  @borders_crossed += scenario.districts[lost].neighbors.size
  for neighbor in scenario.districts[lost].neighbors {
    if owners[neighbor] != owner { continue }
    @unexplored.push(0)
    @visit(neighbor, @unexplored.size - 1)
  }

  // Spread from all the neighbors at once. They usually meet within a few steps, and the last piece
  // needn't be explored if the home can only be in that one.
  var growing = @unexplored.size, next = 0
  while growing > 1 or (growing == 1 and @is_in_finished_piece(home)) {
    district = @visited[next]
    next += 1
    @borders_crossed += scenario.districts[district].neighbors.size
    var piece = @piece_of(district)
    for neighbor in scenario.districts[district].neighbors {
      if neighbor == lost or owners[neighbor] != owner { continue }
      if @seed_of[neighbor] is none {
        @visit(neighbor, piece)
      } else if @piece_of(neighbor) != piece {
        piece = @merge(piece, @piece_of(neighbor))
        growing -= 1
      }
    }

    @unexplored[piece] -= 1
    if @unexplored[piece] == 0 { growing -= 1 }
  }

  home_piece: Size? = if @seed_of[home] is none { none } else { @piece_of(home) }
  var cut_off = List<Size>()
  for at in 0..@visited.size {
    district = @visited[at]
    if @is_in_finished_piece(district) and home_piece != @piece_of(district) {
      cut_off.push(district)
    }
  }

  cut_off
}

fn Finder.reset(edit self) {
  while @visited.pop() is some(district) { @seed_of[district] = none }
  @pieces.truncate(0)
  @unexplored.clear()
}

fn Finder.visit(edit self, district: Size, piece: Size) {
  @seed_of[district] = piece
  @visited.push(district)
  @unexplored[piece] += 1
}

fn Finder.merge(edit self, first: Size, second: Size) -> Size {
  _ = @pieces.union(first, second)
  merged = @pieces.find(first)
  @unexplored[merged] = @unexplored[first] + @unexplored[second]
  merged
}

fn Finder.piece_of(edit self, district: Size) -> Size {
  @pieces.find(@seed_of[district] else panic("the district has been visited"))
}

fn Finder.is_in_finished_piece(edit self, district: Size) -> Bool {
  if @seed_of[district] is none { return false }
  piece = @piece_of(district)
  @unexplored[piece] == 0
}
