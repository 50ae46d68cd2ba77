// Plans the squares that she chalks to get past her own markers. Without these, one marker that
// closed the course would cost all three misses.
import ./course { Course, is_bare }
import ./grid { Cell, is_on_grid, lane_count, last_possible_row }
import ./route { is_closed, reachable_squares }

const most_squares = 6

// Returns the cells on which squares for both feet would get her nearest to the goal. There are
// none if she can get there already, or if she's so hemmed in that none would help.
pub fn plan_detour(course: Course, child: Cell, goal_row: Int) -> List<Cell> {
  proved require course.squares.has(child) and goal_row < last_possible_row
  claim every cell in result { cell.row <= goal_row + 1 }
  claim result.size <= most_squares and every cell in result { is_bare(course, cell) }
  claim result.is_empty() or is_closed(course, child, goal_row)

  var trial = copy course, cells = List<Cell>(), useful_count = 0
  var farthest = progress(course, child).0
  while farthest < goal_row and cells.size < most_squares {
    best = bare_cells_near(trial, farthest)
        .max_by(cell => progress(with_square(copy trial, cell), child))
      else break
    trial.chalk(best, :both)
    cells.push(best)
    (row, _) = progress(trial, child)
    if row > farthest { useful_count = cells.size }
    farthest = row
  }

  cells[..useful_count]
}

// The farthest row that she can reach, and then the number of squares. The second lets a step to
// the side count as progress.
fn progress(course: Course, child: Cell) -> (Int, Int) {
  proved require is_on_grid(child)
  claim is_closed(course, child, result.0 + 1)

  reachable = reachable_squares(course, child)
  var farthest = child.row
  for cell in reachable { farthest = max(farthest, cell.row) }
  (farthest, reachable.size)
}

fn with_square(take course: Course, cell: Cell) -> Course {
  proved require is_on_grid(cell)

  course.chalk(cell, :both)
  course
}

// The farthest come first, so that a tie doesn't lead her backward.
fn bare_cells_near(course: Course, middle_row: Int) -> List<Cell> {
  proved require 0 <= middle_row <= last_possible_row - 2
  claim every cell in result { is_bare(course, cell) and cell.row <= middle_row + 2 }

  var cells = List<Cell>()
  for row in reverse max(middle_row - 2, 0)..=middle_row + 2 {
    for lane in 0..lane_count {
      cell = Cell { lane, row }
      is_taken = course.squares.has(cell) or course.markers.any(marker => marker.touches(cell))
      if not is_taken { cells.push(cell) }
    }
  }

  cells
}
