// Draws the endless course, a stretch at a time. Each stretch forks at one square for both feet,
// and joins again at the next. One of its branches is always sound, and the others may be traps.
import random { Rng }
import ./course { Course, Foot, are_linked, keeps_squares, only_adds_squares }
import ./grid { Cell, is_on_grid, lane_count, middle_lane }

part proofs/chalker

pub const home = Cell { lane: middle_lane, row: 0 }

// The course starts gently, and gets harder between these rows.
const first_trap_row = 10
const hardest_row = 160

pub type Chalker { rng: Rng, pub readonly last_fork: Cell }
  claim can_be_fork(@last_fork)

// A fork has room for a spare square on each side.
spec fn can_be_fork(cell: Cell) -> Bool { 1 <= cell.lane <= 3 and is_on_grid(cell) }

spec fn is_stretch(from: Cell, to: Cell) -> Bool {
  can_be_fork(from) and can_be_fork(to) and 4 <= to.row - from.row <= 7
}

pub fn Chalker.new(seed: Int) -> Chalker { Chalker { rng: random.new(seed), last_fork: home } }

pub fn Chalker.last_row(self) -> Int { @last_fork.row }

// Whether the course is unbroken up to this chalker's last fork. Any square beyond that is for both
// feet, so it suits whichever branch is drawn through it.
pub spec fn Chalker.has_drawn(self, course: Course) -> Bool {
  is_joined_to_home(course, @last_fork)
    and course.squares.get(@last_fork) == :both
    and @last_fork.row <= 7 * course.squares.size
    and every cell, foot in course.squares {
      cell.row <= @last_fork.row or (cell.row == @last_fork.row + 1 and foot == :both)
    }
}

// Whether she could hop here from the start, a row at a time, if there were no markers.
pub spec fn is_joined_to_home(course: Course, cell: Cell) -> Bool {
  decreases max(cell.row, 0)

  if cell.row <= 0 { return cell == home }
  any lane in 0..lane_count {
    behind = Cell { lane, row: cell.row - 1 }
    are_linked(course, behind, cell) and is_joined_to_home(course, behind)
  }
}

pub spec fn is_unbroken_to(course: Course, last_row: Int) -> Bool {
  every row in 0..=last_row {
    any cell, _ in course.squares { cell.row == row and is_joined_to_home(course, cell) }
  }
}

pub fn Chalker.draw_to(edit self, edit course: Course, row: Int) {
  proved require @has_drawn(course)
  claim only_adds_squares(old course, course)
  claim @has_drawn(course) and @last_row() >= row
  claim only_adds_beyond(old course, course, old @last_row())
  claim if old @last_row() >= row { identical(course, old course) and identical(self, old self) }

  while @last_fork.row < row { @draw_stretch(edit course) }
}

pub spec fn only_adds_beyond(before: Course, after: Course, row: Int) -> Bool {
  every cell, _ in after.squares { before.squares.has(cell) or cell.row > row }
}

fn Chalker.draw_stretch(edit self, edit course: Course) {
  proved require @has_drawn(course)
  claim @has_drawn(course) and @last_row() > old @last_row()
  claim only_adds_squares(old course, course)
    and only_adds_beyond(old course, course, old @last_row())

  from = @last_fork
  to = Cell { lane: @rng.between(1, 3), row: from.row + @rng.between(4, 7) }
  stretch = plan_stretch(edit @rng, from, to)
  for cell, foot in stretch {
    invariant only_adds_squares(old course, course)
    invariant course.squares.size
      >= old course.squares.size + (if course.squares.has(to) { 1 } else { 0 })
    invariant every done, _ in stretch { _rest.has(done) or course.squares.has(done) }
    invariant every drawn, drawn_for in course.squares {
      (old course).squares.has(drawn) or stretch.get(drawn) == drawn_for
    }

    course.chalk(cell, foot)
  }

  @last_fork = to
  proof stays_joined(old course, course, from)
  prove suits(course.squares, stretch)
  prove every cells: List<Cell> {
    if is_branch(from, to, cells) and is_sound(stretch, cells) { is_joined_to_home(course, to) }
  } by {
    prove is_sound(course.squares, cells)
    branch_joins_forks(course, from, to, cells)
  }
}

fn plan_stretch(edit rng: Rng, from: Cell, to: Cell) -> Map<Cell, Foot> {
  proved require is_stretch(from, to)
  claim every cell, _ in result { is_on_grid(cell) and from.row < cell.row <= to.row }
  claim result.get(to) == :both
  claim any cells: List<Cell> { is_branch(from, to, cells) and is_sound(result, cells) }

  hardness = F64(min(from.row, hardest_row)) / F64(hardest_row)
  var squares = Map<Cell, Foot>()
  lanes = branch_lanes(edit rng, hardness)
  spec sound = branch_cells(from, to, lanes[0])
  for i, lane in lanes {
    invariant i == 0 or is_sound(squares, sound)
    invariant every cell, _ in squares { is_on_grid(cell) and from.row < cell.row < to.row }

    cells = branch_cells(from, to, lane)
    var feet = branch_feet(edit rng, cells.size, hardness)
    may_be_trap = i > 0 and from.row >= first_trap_row
    if may_be_trap and rng.chance(0.3 + 0.6 * hardness) { set_trap(edit rng, edit feet) }
    spec earlier = squares
    for k, cell in cells {
      invariant suits(squares, earlier)
      invariant every j in 0..k {
        squares.get(cells[j]) == feet[j] or squares.get(cells[j]) == :both
      }

      // Where two branches share a square, it has to suit them both.
      squares[cell] = if (squares.get(cell) else feet[k]) == feet[k] { feet[k] } else { :both }
    }
  }

  squares[to] = :both

  // An early fork has a spare square beside it, so that one marker can't close the course.
  if rng.chance(1.0 - 1.2 * hardness) { squares[to.shifted(2 * rng.below(2) - 1, 0)] = :both }
  squares
}

// The lanes that a stretch's branches swing out to, in a random order.
fn branch_lanes(edit rng: Rng, hardness: F64) -> List<Int> {
  claim result.size > 0 and every lane in result { 0 <= lane < lane_count }

  var lanes: List<Int> = [rng.between(0, 1), rng.between(3, 4)]
  if rng.chance(0.55 - 0.4 * hardness) { lanes = [0, 2, 4] }
  rng.shuffle(edit lanes)
  lanes
}

// A cell for each row between two forks, as near to the lane as hops allow.
fn branch_cells(from: Cell, to: Cell, lane: Int) -> List<Cell> {
  proved require is_stretch(from, to) and 0 <= lane < lane_count
  claim is_branch(from, to, result)

  List.filled_by(to.row - from.row - 1, i => {
    row = from.row + 1 + i
    (behind, ahead) = (row - from.row, to.row - row)
    swung_out = lane.clamp(from.lane - behind, from.lane + behind)
    Cell { lane: swung_out.clamp(to.lane - ahead, to.lane + ahead), row }
  })
}

// A sound branch only changes feet after a square for both.
fn branch_feet(edit rng: Rng, count: Int, hardness: F64) -> List<Foot> {
  proved require count >= 0
  claim result.size == count
  claim every i in 1..count { can_follow(result[i - 1], result[i]) }

  var feet = List<Foot>(), foot = either_foot(edit rng)
  for _ in 0..count {
    is_rest = rng.chance(0.2 - 0.12 * hardness)
    feet.push(if is_rest { :both } else { foot })
    if is_rest { foot = either_foot(edit rng) }
  }

  feet
}

// Swaps feet partway along a branch, which no hop can do.
fn set_trap(edit rng: Rng, edit feet: List<Foot>) {
  swap_at = rng.between(1, feet.size - 1)
  starts_left = rng.chance(0.5)
  for i in 0..feet.size {
    feet[i] = if (i < swap_at) == starts_left { :left } else { :right }
  }
}

fn either_foot(edit rng: Rng) -> Foot {
  if rng.chance(0.5) { :left } else { :right }
}

// A branch has a cell in each row between two forks, and each touches the one before it.
spec fn is_branch(from: Cell, to: Cell, cells: [Cell]) -> Bool {
  cells.size == to.row - from.row - 1
    and cells.size > 0
    and (every i, cell in cells { is_on_grid(cell) and cell.row == from.row + 1 + i })
    and (every i in 1..cells.size { (cells[i].lane - cells[i - 1].lane).abs() <= 1 })
    and (cells[0].lane - from.lane).abs() <= 1
    and (to.lane - cells[cells.size - 1].lane).abs() <= 1
}

spec fn is_sound(squares: Map<Cell, Foot>, cells: [Cell]) -> Bool {
  (every cell in cells { squares.has(cell) })
    and every i in 1..cells.size { can_follow(squares[cells[i - 1]], squares[cells[i]]) }
}

spec fn can_follow(first: Foot, next: Foot) -> Bool {
  first == next or first == :both or next == :both
}

// Whether each of the planned squares is there, for its own foot or for both.
spec fn suits(squares: Map<Cell, Foot>, plan: Map<Cell, Foot>) -> Bool {
  every cell, foot in plan { squares.get(cell) == foot or squares.get(cell) == :both }
}
