import ./sketch { at, sketch }

test "an open course needs no detour" {
  expect plan_detour(sketch(["L", "L", "B"]), at(0, 0), 2).is_empty()
}

test "one square gets her past one marker" {
  expect plan_detour(sketch(["L", "L", "x", "L", "B"]), at(0, 0), 4) == [at(1, 2)]
}

test "a detour gets her past a whole row of markers, and another beyond it" {
  var course = sketch(["..L..", "..x..", "..L..", "..L..", "..L..", "xxxxx", "..R.."])
  for cell in plan_detour(course, at(2, 0), 6) { course.chalk(cell, :both) }
  expect reachable_squares(course, at(2, 0)).any(cell => cell.row >= 6)
}

test "she draws nothing if nothing would help" {
  expect plan_detour(sketch(["..L..", "xxxxx", "xxxxx", "..R.."]), at(2, 0), 3).is_empty()
}
