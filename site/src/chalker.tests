import ./grid { lane_count }
import ./route { reachable_squares }

fn drawn(seed: Int, rows: [Int]) -> Course {
  var course = Course(), chalker = Chalker(seed)
  course.chalk(home, :both)
  for row in rows { chalker.draw_to(edit course, row) }
  course
}

test "a course with no markers can be hopped to its end, and stays on the sidewalk" (seed: u32) {
  course = drawn(seed, [200])
  expect reachable_squares(course, home).any(cell => cell.row >= 200)
  expect course.squares.all((cell, _) => 0 <= cell.lane < lane_count)
}

test "a course depends on its seed, and not on how fast it's drawn" {
  expect drawn(7, [60]) == drawn(7, [3, 4, 30, 60])
  expect drawn(7, [60]) != drawn(8, [60])
}

test "a course branches, and has squares of every kind" {
  course = drawn(7, [60])
  expect course.squares.size > 100
  for foot in Foot.all {
    expect course.squares.count((_, drawn_for) => drawn_for == foot) > 15
  }
}
