import ./sketch { Tile, at, sketch, tiled }

test "an open course needs no detour" {
  expect plan_detour(sketch(["L", "L", "B"]), at(0, 0), 2).is_empty()
}

test "one square gets her past one marker" {
  expect plan_detour(sketch(["L", "L", "x", "L", "B"]), at(0, 0), 4) == [at(1, 2)]
}

test "a detour gets her past a whole row of markers, and another beyond it" {
  var course = sketch(["..L..", "..x..", "..L..", "..L..", "..L..", "xxxxx", "..R.."])
  for cell in plan_detour(course, at(2, 0), 6) { course.chalk(cell, :both) }
  expect reachable_squares(course, at(2, 0)).any(cell => cell.row >= 6)
}

test "a detour goes back and around, if the way that leads ahead is a dead end" {
  // This is from a run on course 4656.
  var course = sketch(["R.L..", "xxLR.", ".xxR.", ".xx..", ".BxL.", "R.x.x", "x.xBx"])
  for cell in plan_detour(course, at(1, 2), 6) { course.chalk(cell, :both) }
  expect reachable_squares(course, at(1, 2)).any(cell => cell.row >= 6)
}

test "she draws nothing if nothing would help" {
  expect plan_detour(sketch(["..L..", "xxxxx", "xxxxx", "..R.."]), at(2, 0), 3).is_empty()
}

test "she stops at six squares, even if a seventh would get her farther" {
  course = sketch(List.filled_by(15, i => if i % 2 == 0 { "L" } else { "x" }))
  expect plan_detour(course, at(0, 0), 40).size == 6
}

fn farthest_row_with(course: Course, cells: [Cell]) -> Int {
  var chalked = copy course
  for cell in cells { chalked.chalk(cell, :both) }
  var farthest = 0
  for cell in reachable_squares(chalked, at(0, 0)) { farthest = max(farthest, cell.row) }
  farthest
}

test "a detour gets her farther, and at least as far as any one square could" (tiles: [Tile; 24]) {
  (course, goal_row) = (tiled(tiles), 5)
  detour = plan_detour(course, at(0, 0), goal_row)
  reached = farthest_row_with(course, detour)
  expect detour.is_empty() or reached > farthest_row_with(course, [])
  for row in 0..=goal_row {
    for lane in 0..lane_count {
      expect reached >= min(farthest_row_with(course, [at(lane, row)]), goal_row)
    }
  }
}
