// Draws the endless course, a stretch at a time. Each stretch forks at one square for both feet,
// and joins again at the next. One of its branches is always sound, and the others may be traps.
import random { Rng }
import ./course { Course, Foot, only_adds_squares }
import ./grid { Cell, is_on_grid, lane_count, middle_lane }

pub const home = Cell { lane: middle_lane, row: 0 }

// The course starts gently, and gets harder between these rows.
const first_trap_row = 10
const hardest_row = 160

pub type Chalker { rng: Rng, last_fork: Cell }
  claim can_be_fork(@last_fork)

// A fork has room for a spare square on each side.
spec fn can_be_fork(cell: Cell) -> Bool { 1 <= cell.lane <= 3 and cell.row >= 0 }

spec fn is_stretch(from: Cell, to: Cell) -> Bool {
  can_be_fork(from) and can_be_fork(to) and 4 <= to.row - from.row <= 7
}

pub fn Chalker.new(seed: Int) -> Chalker { Chalker { rng: random.new(seed), last_fork: home } }

pub fn Chalker.last_row(self) -> Int { @last_fork.row }

pub fn Chalker.draw_to(edit self, edit course: Course, row: Int) {
  claim only_adds_squares(old course, course)

  while @last_fork.row < row {
    from = @last_fork
    @last_fork = Cell { lane: @rng.between(1, 3), row: from.row + @rng.between(4, 7) }
    for cell, foot in plan_stretch(edit @rng, from, @last_fork) { course.chalk(cell, foot) }
  }
}

fn plan_stretch(edit rng: Rng, from: Cell, to: Cell) -> Map<Cell, Foot> {
  proved require is_stretch(from, to)
  claim every cell, _ in result { is_on_grid(cell) and from.row < cell.row <= to.row }

  hardness = F64(min(from.row, hardest_row)) / F64(hardest_row)
  var squares = Map<Cell, Foot>()
  for i, lane in branch_lanes(edit rng, hardness) {
    invariant every cell, _ in squares { is_on_grid(cell) and from.row < cell.row < to.row }

    cells = branch_cells(from, to, lane)
    var feet = branch_feet(edit rng, cells.size, hardness)
    may_be_trap = i > 0 and from.row >= first_trap_row
    if may_be_trap and rng.chance(0.3 + 0.6 * hardness) { set_trap(edit rng, edit feet) }
    for k, cell in cells {
      invariant every drawn, _ in squares { is_on_grid(drawn) and from.row < drawn.row < to.row }

      // Where two branches share a square, it has to suit them both.
      squares[cell] = if (squares.get(cell) else feet[k]) == feet[k] { feet[k] } else { :both }
    }
  }

  squares[to] = :both

  // An early fork has a spare square beside it, so that one marker can't close the course.
  if rng.chance(1.0 - 1.2 * hardness) { squares[to.shifted(2 * rng.below(2) - 1, 0)] = :both }
  squares
}

// The lanes that a stretch's branches swing out to, in a random order.
fn branch_lanes(edit rng: Rng, hardness: F64) -> List<Int> {
  claim every lane in result { 0 <= lane < lane_count }

  var lanes: List<Int> = [rng.between(0, 1), rng.between(3, 4)]
  if rng.chance(0.55 - 0.4 * hardness) { lanes = [0, 2, 4] }
  rng.shuffle(edit lanes)
  lanes
}

// A cell for each row between two forks, as near to the lane as hops allow.
fn branch_cells(from: Cell, to: Cell, lane: Int) -> List<Cell> {
  proved require is_stretch(from, to) and 0 <= lane < lane_count
  claim result.size == to.row - from.row - 1
  claim every i, cell in result { is_on_grid(cell) and cell.row == from.row + 1 + i }

  List.filled_by(to.row - from.row - 1, i => {
    row = from.row + 1 + i
    (behind, ahead) = (row - from.row, to.row - row)
    swung_out = lane.clamp(from.lane - behind, from.lane + behind)
    Cell { lane: swung_out.clamp(to.lane - ahead, to.lane + ahead), row }
  })
}

// A sound branch only changes feet after a square for both.
fn branch_feet(edit rng: Rng, count: Int, hardness: F64) -> List<Foot> {
  var feet = List<Foot>(), foot = either_foot(edit rng)
  for _ in 0..count {
    is_rest = rng.chance(0.2 - 0.12 * hardness)
    feet.push(if is_rest { :both } else { foot })
    if is_rest { foot = either_foot(edit rng) }
  }

  feet
}

// Swaps feet partway along a branch, which no hop can do.
fn set_trap(edit rng: Rng, edit feet: List<Foot>) {
  swap_at = rng.between(1, feet.size - 1)
  starts_left = rng.chance(0.5)
  for i in 0..feet.size {
    feet[i] = if (i < swap_at) == starts_left { :left } else { :right }
  }
}

fn either_foot(edit rng: Rng) -> Foot {
  if rng.chance(0.5) { :left } else { :right }
}
