import ./testing/sketch { at }

test "during a hop she only touches the ground on its two squares, each with its own foot" {
  (from, to) = (Step { cell: at(1, 1), foot: :left }, Step { cell: at(2, 2), foot: :both })
  for percent in 0..=100 {
    pose = mid_hop(from, to, F64(percent) / 100.0)
    if pose.height > 0.0 { continue }
    expected = if percent < 50 { (750, 750, Foot.left) } else { (1250, 1250, Foot.both) }
    expect (pose.point.x, pose.point.y, pose.foot) == expected
  }
}

test "a leap in any direction is in the air all the way over the square between" {
  (lanes, rows) = each((0, 2), (2, 2), (2, 0), (2, -2), (0, -2), (-2, -2), (-2, 0), (-2, 2))
  from = Step { cell: at(2, 2), foot: :both }
  to = Step { cell: at(2 + lanes, 2 + rows), foot: :both }
  for percent in 0..=100 {
    pose = mid_hop(from, to, F64(percent) / 100.0)
    is_at_an_end = pose.point == from.cell.center() or pose.point == to.cell.center()
    expect pose.foot == :both and (pose.height > 0.0) != is_at_an_end
  }
}
