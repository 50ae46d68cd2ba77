// Whole runs on real courses, played by a robot that aims with care and times its tosses badly.
import random { Rng }
import ./chalker { Chalker }
import ./flight { launch, swayed, within_range }
import ./grid { Point }
import ./marker { Kind, Marker }
import ./route { find_route, reachable_squares }
import ./run { Run }
import ./testing/robots { leaves_a_way, run_with_detour }

// Looks for a long toss to the middle of a square, which would leave the course open.
fn choose_aim(run: Run, kind: Kind, edit rng: Rng) -> Point {
  var aim = run.player().child.center()
  for _ in 0..150 {
    target = Point {
      x: rng.below(2500),
      y: run.player().child.center().y + rng.between(1000, 2700),
    }

    aim = within_range(kind, run.player().child, target)
    if is_promising(run, launch(kind, run.player().child, aim, 0).marker) { break }
  }

  aim
}

fn is_promising(run: Run, marker: Marker) -> Bool {
  cell = marker.center.cell()
  off_center = (marker.center.x - cell.center().x).abs() + (marker.center.y - cell.center().y).abs()
  if off_center > 130 or not run.course.is_free(cell) { return false }
  leaves_a_way(run, marker)
}

fn play_out(seed: Int, kind: Kind) -> Run {
  var run = Run(seed), rng = random.new(seed)
  while not run.is_over() {
    target = choose_aim(run, kind, edit rng)
    aim = swayed(kind, run.player().child, target, run.tosses.size, 10.0 * rng.float())
    _ = run.play(launch(kind, run.player().child, aim, rng.between(-100, 100)).marker)
  }

  run
}

test "every kind of marker can get a careful player past ten meters" {
  kind = each(Kind.beanbag, Kind.stone, Kind.cap)
  expect [1, 2, 3].any(seed => play_out(seed, kind).player().score() > 1000)
}

test "a run can pass 150 tosses and 300 m, and still gets its detour and its end" {
  set_time_limit(120s)
  var run = run_with_detour(160)
  expect reachable_squares(run.course, run.player().child).any(it => it.row >= run.last_row())

  on_the_lawn = Marker {
    kind: :cap,
    center: Point { x: -2000, y: run.player().child.center().y + 4500 },
  }

  for _ in 0..2 { expect run.play(on_the_lawn).is_miss() }
  expect run.is_over()
}

test "no miss would have been reachable if more of the course had been drawn" (seed: u16) {
  var run = Run(seed), rng = random.new(seed)
  while not run.is_over() and run.tosses.size < 12 {
    aim = within_range(:cap, run.player().child, Point { x: rng.below(2500), y: Int.max_value() })
    marker = launch(:cap, run.player().child, aim, 100).marker
    var longer = run.course.with_marker(marker), chalker = Chalker(seed)
    chalker.draw_to(edit longer, run.last_row() + 50)
    has_no_route = find_route(longer, run.player().child, marker) is none
    expect run.play(marker).is_miss() == has_no_route
  }
}
