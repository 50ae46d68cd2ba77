fn stone(x: Int, y: Int) -> Marker { Marker { kind: :stone, center: Point { x, y } } }

const corner = Cell { lane: 0, row: 0 }

test "a stone that just grazes a line touches it" {
  // The line is 26 mm wide, and a stone's radius is 65 mm.
  expect stone(91, 250).touches_line(corner) and not stone(92, 250).touches_line(corner)
  expect stone(250, 409).touches_line(corner) and not stone(250, 408).touches_line(corner)
}

test "a bottle cap fits where a beanbag doesn't" {
  center = Point { x: 100, y: 250 }
  expect not Marker { kind: :cap, center }.touches_line(corner)
  expect Marker { kind: :beanbag, center }.touches_line(corner)
}

test "a marker is round, so it can miss a corner that its box would touch" {
  expect stone(565, 250).touches(corner) and not stone(566, 250).touches(corner)
  expect stone(545, 545).touches(corner) and not stone(547, 547).touches(corner)
}

test "a marker is beside the cells around those that it touches" {
  expect stone(750, 750).is_beside(corner)
  expect stone(250, 1065).is_beside(corner) and not stone(250, 1066).is_beside(corner)
}

expect Point { x: -1, y: 500 }.cell() == Cell { lane: -1, row: 1 }
