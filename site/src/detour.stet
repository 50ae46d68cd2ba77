// Plans the squares that she chalks to get past her own markers. Without these, one marker that
// closed the course would cost all three misses.
import ./course { Course, is_bare }
import ./grid { Cell, is_on_grid, lane_count, last_possible_row }
import ./route { hops_from, is_closed, reachable_squares }

const most_squares = 6

// A cell that she could get to, and the squares that she'd have to chalk on the way.
data Trail { end: Cell, new_squares: List<Cell> = [] }

// Returns the fewest cells on which squares for both feet would get her nearest to the goal. There
// are none if she can get there already, or if she's so hemmed in that none would help.
pub fn plan_detour(course: Course, child: Cell, goal_row: Int) -> List<Cell> {
  proved require course.squares.has(child) and goal_row < last_possible_row
  claim every cell in result { cell.row <= goal_row + 1 }
  claim result.size <= most_squares and every cell in result { is_bare(course, cell) }
  claim result.is_empty() or is_closed(course, child, goal_row)

  if reachable_squares(course, child).any(cell => cell.row >= goal_row) { return [] }

  // A leap may land one row past the goal.
  best_trail(course, paved(course, goal_row + 1), child, goal_row).new_squares
}

// Whether a detour would get her all the way to the goal.
pub fn can_reopen(course: Course, child: Cell, goal_row: Int) -> Bool {
  proved require goal_row < last_possible_row

  best_trail(course, paved(course, goal_row + 1), child, goal_row).end.row >= goal_row
}

// The squares that she could use if every bare cell were chalked for both feet.
fn paved(course: Course, last_row: Int) -> Course {
  proved require last_row <= last_possible_row
  claim every cell, _ in result.squares {
    cell.row <= last_row and (course.squares.has(cell) or is_bare(course, cell))
  }

  var paving = Course()
  for row in 0..=last_row {
    for lane in 0..lane_count {
      cell = Cell { lane, row }
      if course.markers.any(marker => marker.touches(cell)) { continue }
      paving.chalk(cell, course.squares.get(cell) else :both)
    }
  }

  paving
}

// Trails are followed cheapest first, so the first to get to a cell has the fewest new squares.
fn best_trail(course: Course, paving: Course, child: Cell, goal_row: Int) -> Trail {
  claim can_be_chalked(course, paving, result)
  claim terminates

  var best = Trail { end: child }, unvisited = Set.of(paving.squares.keys())
  var waiting = Heap.of([best], comes_before)
  while best.end.row < goal_row {
    invariant every trail in waiting.items() { can_be_chalked(course, paving, trail) }
    invariant every cell in unvisited { is_on_grid(cell) }
    decreases (unvisited.size, waiting.size)

    trail = waiting.pop(comes_before) else break
    if not unvisited.swap_remove(trail.end) { continue }
    if trail.end.row > best.end.row { best = trail }
    for end in hops_from(paving, trail.end) {
      if not unvisited.has(end) { continue }
      var new_squares = trail.new_squares
      if not course.squares.has(end) { new_squares.push(end) }
      if new_squares.size <= most_squares { waiting.push(Trail { end, new_squares }, comes_before) }
    }
  }

  best
}

// Of two that cost the same, the farther comes first, so that a tie doesn't lead her backward.
fn comes_before(first: Trail, second: Trail) -> Bool {
  (first.new_squares.size, second.end.row, first.end.lane)
    < (second.new_squares.size, first.end.row, second.end.lane)
}

spec fn can_be_chalked(course: Course, paving: Course, trail: Trail) -> Bool {
  trail.new_squares.size <= most_squares and every cell in trail.new_squares {
    paving.squares.has(cell) and not course.squares.has(cell)
  }
}
