fn stone(x: Int, y: Int) -> Marker { Marker { kind: :stone, center: Point { x, y } } }

const corner = Cell { lane: 0, row: 0 }

test "a stone that just grazes a line isn't inside it" {
  // The line is 26 mm wide, and a stone's radius is 65 mm.
  expect stone(92, 250).is_inside_lines() and not stone(91, 250).is_inside_lines()
  expect stone(250, 408).is_inside_lines() and not stone(250, 409).is_inside_lines()
}

test "a bottle cap fits where a beanbag doesn't" {
  center = Point { x: 100, y: 250 }
  expect Marker { kind: :cap, center }.is_inside_lines()
  expect not Marker { kind: :beanbag, center }.is_inside_lines()
}

test "a marker is round, so it can miss a corner that its box would touch" {
  expect stone(565, 250).touches(corner) and not stone(566, 250).touches(corner)
  expect stone(545, 545).touches(corner) and not stone(547, 547).touches(corner)
}

test "a marker is beside the cells around those that it touches" {
  expect stone(750, 750).is_beside(corner)
  expect stone(250, 1065).is_beside(corner) and not stone(250, 1066).is_beside(corner)
}

expect Point { x: -1, y: 500 }.cell() == Cell { lane: -1, row: 1 }
