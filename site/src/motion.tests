import ./sketch { at }

test "during a hop she only touches the ground on its two squares, each with its own foot" {
  (from, to) = (Step { cell: at(1, 1), foot: :left }, Step { cell: at(2, 2), foot: :both })
  for percent in 0..=100 {
    pose = mid_hop(from, to, F64(percent) / 100.0)
    if pose.height > 0.0 { continue }
    expected = if percent < 50 { (750, 750, Foot.left) } else { (1250, 1250, Foot.both) }
    expect (pose.point.x, pose.point.y, pose.foot) == expected
  }
}
