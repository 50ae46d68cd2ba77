import ./testing/sketch { at, sketch, stone_at }

test "she can keep to one foot or use both, but can't swap feet in the air" {
  course = sketch(["LRB", ".L."])
  expect course.links(at(1, 0), at(0, 1))
  expect not course.links(at(1, 0), at(1, 1))
  expect course.links(at(1, 0), at(2, 1))
  expect not course.links(at(1, 0), at(0, 0))
}

test "a leap is straight, and takes both feet at each end" {
  course = sketch(["B..", "BBB", "...", "B.L"])
  expect course.links(at(0, 0), at(0, 2)) and course.links(at(0, 0), at(2, 2))
  expect not course.links(at(0, 0), at(1, 2))
  expect not course.links(at(0, 0), at(2, 0))
  expect not course.links(at(0, 0), at(0, 3))
}

test "a marker across a line forbids the squares on both sides" {
  course = Course { ..sketch(["BBB"]), markers: [stone_at(480, 250)] }
  expect [0, 1, 2].map(lane => course.is_free(at(lane, 0))) == [false, false, true]
}

test "only a drawn square has chalk to touch" {
  course = sketch(["B.."])
  expect course.lie_of(stone_at(250, 250)) == :clean
  expect course.lie_of(stone_at(409, 250)) == :on_chalk
  expect course.lie_of(stone_at(565, 250)) == :on_chalk
  expect course.lie_of(stone_at(566, 250)) == :off_course
  expect course.lie_of(stone_at(750, 250)) == :off_course
  expect course.lie_of(stone_at(1000, 250)) == :off_course
}
