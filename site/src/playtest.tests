// Whole runs on real courses, played by a robot that aims with care and times its tosses badly.
import random { Rng }
import ./chalker { Chalker }
import ./flight { could_toss, launch, swayed, within_range }
import ./grid { Cell, Point, lane_count }
import ./lineup { line_up }
import ./marker { Kind, Marker }
import ./route { find_route, reachable_squares }
import ./run { Run }

// Looks for a long toss to the middle of a square, which would leave the course open.
fn choose_aim(run: Run, kind: Kind, edit rng: Rng) -> Point {
  var aim = run.player().child.center()
  for _ in 0..150 {
    target = Point {
      x: rng.below(2500),
      y: run.player().child.center().y + rng.between(1000, 2700),
    }

    aim = within_range(kind, run.player().child, target)
    if is_promising(run, launch(kind, run.player().child, aim, 0).marker) { break }
  }

  aim
}

fn is_promising(run: Run, marker: Marker) -> Bool {
  cell = marker.center.cell()
  off_center = (marker.center.x - cell.center().x).abs() + (marker.center.y - cell.center().y).abs()
  if off_center > 130 or not run.course.is_free(cell) { return false }
  leaves_a_way(run, marker)
}

fn leaves_a_way(run: Run, marker: Marker) -> Bool {
  reachable_squares(run.course.with_marker(marker), run.player().child)
    .any(it => it.row >= run.last_row())
}

fn play_out(seed: Int, kind: Kind) -> Run {
  var run = Run(seed), rng = random.new(seed)
  while not run.is_over() {
    target = choose_aim(run, kind, edit rng)
    aim = swayed(kind, run.player().child, target, run.tosses.size, 10.0 * rng.float())
    _ = run.play(launch(kind, run.player().child, aim, rng.between(-100, 100)).marker)
  }

  run
}

test "every kind of marker can get a careful player past ten meters" {
  kind = each(Kind.beanbag, Kind.stone, Kind.cap)
  expect [1, 2, 3].any(seed => play_out(seed, kind).player().score() > 1000)
}

// The bottle caps that a player with perfect timing could land in a square, the farthest first.
fn perfect_tosses(run: Run) -> List<Marker> {
  var markers = List<Marker>()
  for row in reverse run.player().child.row + 1..=run.player().child.row + 6 {
    for lane in 0..lane_count {
      cell = Cell { lane, row }
      if run.course.is_free(cell) { markers.push(Marker { kind: :cap, center: cell.center() }) }
    }
  }

  markers
}

fn reachable_toss(run: Run, closes_course: Bool) -> Marker? {
  perfect_tosses(run)
    .first_where(it => leaves_a_way(run, it) != closes_course and run.preview(it) is :reached(_))
}

// Clean landings on course 7, each of which leaves her a way on.
pub fn perfect_run(is_done: fn(Run) -> Bool) -> Run {
  var run = Run(7)
  while not is_done(run) {
    marker = reachable_toss(run, closes_course: false) else panic("she has no good toss")
    _ = run.play(marker)
  }

  run
}

// Ann gets 15 m ahead of Ben, who only ever drops a beanbag beside the start. It's his turn.
pub fn lopsided_match() -> Run {
  var run = Run(7, friends: line_up(["Ann", "Ben"]))
  loop {
    var markers = perfect_tosses(run).filter(it => could_toss(it, run.player().child, 0))
    markers.retain(it => leaves_a_way(run, it) and run.preview(it) is :reached(_))
    _ = run.play(markers[0])
    if run.players[0].child.row >= 30 { return run }
    _ = run.play(Marker { kind: :beanbag, center: Point { x: 1250, y: 750 } })
  }
}

// Each player goes as far as she can without closing the course. If she has no such toss, she
// misses. It has ended, after playing on this many times.
pub fn long_match(names: [Text], times: Int) -> Run {
  var run = Run(7, friends: line_up(names))
  while not (run.is_over() and run.played_on_after.size == times) {
    if run.is_over() { run.play_on() }
    child = run.player().child
    marker = perfect_tosses(run).first_where(it => {
      could_toss(it, child, 0) and run.preview(it) is :reached(_) and leaves_a_way(run, it)
    })

    _ = run.play(marker else wild_toss(child))
  }

  run
}

fn wild_toss(child: Cell) -> Marker {
  launch(:cap, child, within_range(:cap, child, Point { x: 2760, y: Int.max_value() }), 0).marker
}

// The same run, with wild tosses until it ends.
pub fn thrown_away(take run: Run) -> Run {
  while not run.is_over() { _ = run.play(wild_toss(run.player().child)) }
  run
}

// After at least this many clean landings, she closes the course and misses.
pub fn run_with_detour(tosses: Int) -> Run {
  var run = perfect_run(
    it => it.tosses.size >= tosses and reachable_toss(it, closes_course: true) is not none
  )

  // Every landing was clean, so no ground was lost.
  expect run.player().score() > 30_000
    and run.player().score() == run.player().frontier
    and run.player().misses() == 0

  _ = run.play(reachable_toss(run, closes_course: true) else panic("the loop found one"))
  beyond = Marker { kind: :cap, center: Cell { lane: 2, row: run.player().child.row + 9 }.center() }
  expect run.play(beyond).is_miss() and not run.detour.is_empty()
  run
}

test "a run can pass 150 tosses and 300 m, and still gets its detour and its end" {
  set_time_limit(120s)
  var run = run_with_detour(160)
  expect reachable_squares(run.course, run.player().child).any(it => it.row >= run.last_row())

  on_the_lawn = Marker {
    kind: :cap,
    center: Point { x: -2000, y: run.player().child.center().y + 4500 },
  }

  for _ in 0..2 { expect run.play(on_the_lawn).is_miss() }
  expect run.is_over()
}

test "no miss would have been reachable if more of the course had been drawn" (seed: u16) {
  var run = Run(seed), rng = random.new(seed)
  while not run.is_over() and run.tosses.size < 12 {
    aim = within_range(:cap, run.player().child, Point { x: rng.below(2500), y: Int.max_value() })
    marker = launch(:cap, run.player().child, aim, 100).marker
    var longer = run.course.with_marker(marker), chalker = Chalker(seed)
    chalker.draw_to(edit longer, run.last_row() + 50)
    has_no_route = find_route(longer, run.player().child, marker) is none
    expect run.play(marker).is_miss() == has_no_route
  }
}
