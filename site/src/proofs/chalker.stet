// The lemmas by which the course is unbroken.
part of chalker

pub proof fn stays_joined(before: Course, after: Course, cell: Cell) {
  require keeps_squares(before, after) and is_joined_to_home(before, cell)
  claim is_joined_to_home(after, cell)
  decreases max(cell.row, 0)

  if cell.row > 0 {
    prove every lane in 0..lane_count {
      if is_joined_to_home(before, Cell { lane, row: cell.row - 1 }) {
        is_joined_to_home(after, Cell { lane, row: cell.row - 1 })
      }
    } by {
      stays_joined(before, after, Cell { lane, row: cell.row - 1 })
    }
  }
}

pub proof fn joins_every_row(course: Course, cell: Cell) {
  require course.squares.has(cell) and is_joined_to_home(course, cell)
  claim is_unbroken_to(course, cell.row)
  decreases cell.row

  if cell.row > 0 {
    prove every lane in 0..lane_count {
      if course.squares.has(Cell { lane, row: cell.row - 1 })
          and is_joined_to_home(course, Cell { lane, row: cell.row - 1 }) {
        is_unbroken_to(course, cell.row - 1)
      }
    } by {
      joins_every_row(course, Cell { lane, row: cell.row - 1 })
    }
  }
}

proof fn branch_joins_forks(course: Course, from: Cell, to: Cell, cells: [Cell]) {
  require is_branch(from, to, cells) and is_sound(course.squares, cells)
  require is_joined_to_home(course, from)
  require course.squares.get(from) == :both and course.squares.get(to) == :both
  claim is_joined_to_home(course, to)

  branch_is_joined(course, from, to, cells, cells.size - 1)
}

proof fn branch_is_joined(course: Course, from: Cell, to: Cell, cells: [Cell], i: Int) {
  require is_branch(from, to, cells) and is_sound(course.squares, cells) and 0 <= i < cells.size
  require is_joined_to_home(course, from) and course.squares.get(from) == :both
  claim is_joined_to_home(course, cells[i])

  if i > 0 { branch_is_joined(course, from, to, cells, i - 1) }
}
