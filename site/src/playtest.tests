// Whole runs on real courses, played by a robot that aims with care and times its tosses badly.
import random { Rng }
import ./flight { launch, swayed, within_range }
import ./grid { Point }
import ./marker { Kind, Marker }
import ./route { reachable_squares }
import ./run { Run }

// Looks for a long toss to the middle of a square, which would leave the course open.
fn choose_aim(run: Run, kind: Kind, edit rng: Rng) -> Point {
  var aim = run.child.center()
  for _ in 0..150 {
    target = Point { x: rng.below(2500), y: run.child.center().y + rng.between(1000, 2700) }
    aim = within_range(kind, run.child, target)
    if is_promising(run, launch(kind, run.child, aim, 0).marker) { break }
  }

  aim
}

fn is_promising(run: Run, marker: Marker) -> Bool {
  cell = marker.center.cell()
  off_center = (marker.center.x - cell.center().x).abs() + (marker.center.y - cell.center().y).abs()
  if off_center > 130 or not run.course.is_free(cell) { return false }
  reachable_squares(run.course.with_marker(marker), run.child).any(it => it.row >= run.last_row())
}

fn play_out(seed: Int, kind: Kind) -> Run {
  var run = Run(seed), rng = random.new(seed)
  while not run.is_over() {
    target = choose_aim(run, kind, edit rng)
    aim = swayed(kind, run.child, target, run.tosses.size, 10.0 * rng.float())
    _ = run.play(launch(kind, run.child, aim, rng.between(-100, 100)).marker)
  }

  run
}

test "every kind of marker can get a careful player past ten meters" {
  kind = each(Kind.beanbag, Kind.stone, Kind.cap)
  expect [1, 2, 3].any(seed => play_out(seed, kind).score() > 1000)
}
