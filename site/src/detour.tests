import random
import ./testing/sketch { Tile, at, sketch, tiled }

test "an open course needs no detour" {
  expect plan_detour(sketch(["L", "L", "B"]), at(0, 0), 2).is_empty()
}

test "one square gets her past one marker" {
  expect plan_detour(sketch(["L", "L", "x", "L", "B"]), at(0, 0), 4) == [at(1, 2)]
}

test "a detour gets her past a whole row of markers, and another beyond it" {
  var course = sketch(["..L..", "..x..", "..L..", "..L..", "..L..", "xxxxx", "..R.."])
  for cell in plan_detour(course, at(2, 0), 6) { course.chalk(cell, :both) }
  expect reachable_squares(course, at(2, 0)).any(cell => cell.row >= 6)
}

test "a detour goes back and around, if the way that leads ahead is a dead end" {
  // This is from a run on course 4656.
  var course = sketch(["R.L..", "xxLR.", ".xxR.", ".xx..", ".BxL.", "R.x.x", "x.xBx"])
  for cell in plan_detour(course, at(1, 2), 6) { course.chalk(cell, :both) }
  expect reachable_squares(course, at(1, 2)).any(cell => cell.row >= 6)
}

test "she draws nothing if nothing would help" {
  expect plan_detour(sketch(["..L..", "xxxxx", "xxxxx", "..R.."]), at(2, 0), 3).is_empty()
}

test "she stops at six squares, even if a seventh would get her farther" {
  course = sketch(List.filled_by(15, i => if i % 2 == 0 { "L" } else { "x" }))
  expect plan_detour(course, at(0, 0), 40).size == 6
}

fn farthest_row_with(course: Course, cells: [Cell]) -> Int {
  var chalked = copy course
  for cell in cells { chalked.chalk(cell, :both) }
  var farthest = 0
  for cell in reachable_squares(chalked, at(0, 0)) { farthest = max(farthest, cell.row) }
  farthest
}

test "a detour gets her farther, and at least as far as any one square could" (tiles: [Tile; 24]) {
  (course, goal_row) = (tiled(tiles), 5)
  detour = plan_detour(course, at(0, 0), goal_row)
  reached = farthest_row_with(course, detour)
  expect detour.is_empty() or reached > farthest_row_with(course, [])
  for row in 0..=goal_row {
    for lane in 0..lane_count {
      expect reached >= min(farthest_row_with(course, [at(lane, row)]), goal_row)
    }
  }
}

// Seven rows that are thick with markers. Few cells are bare, so every choice of them can be tried.
fn crowded(seed: Int) -> (Course, List<Cell>) {
  var rng = random.new(seed)
  var letters = List.filled_by(35, _ => ["x", "x", "x", "x", "L", "R", "B"][rng.below(7)])
  for _ in 0..9 { letters[rng.below(35)] = "." }
  letters[0] = "B"
  course = sketch(List.filled_by(7, row => letters[5 * row..5 * row + 5].join("")).reversed())
  (course, List.filled_by(35, i => at(i % 5, i / 5)).filter(cell => not course.squares.has(cell)))
}

fn choices_of_up_to_six(cells: [Cell]) -> List<List<Cell>> {
  var choices: List<List<Cell>> = [[]]
  for cell in cells {
    choices += choices.filter(it => it.size < 6).map(it => it + [cell])
  }

  choices
}

test "no six squares get her farther than her detour, and no fewer get her as far" (seed: u32) {
  (course, bare) = crowded(seed)
  detour = plan_detour(course, at(0, 0), 5)
  reached = min(farthest_row_with(course, detour), 5)
  for choice in choices_of_up_to_six(bare) {
    rival = min(farthest_row_with(course, choice), 5)
    expect rival < reached or (rival == reached and choice.size >= detour.size)
  }
}
