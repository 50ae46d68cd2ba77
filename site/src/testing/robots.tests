// Robots that play for the tests, at random or to build a long run.
import random { Rng }
import ../flight { could_toss, launch, swayed, within_range }
import ../grid { Cell, Point, lane_count }
import ../lineup { line_up }
import ../marker { Kind, Marker }
import ../route { reachable_squares }
import ../run { Run }

pub fn any_kind(edit rng: Rng) -> Kind { Kind.all[rng.below(3)] }

fn anywhere_ahead(run: Run, edit rng: Rng) -> Point {
  Point { x: rng.between(-500, 3000), y: run.player().child.center().y + rng.below(3500) }
}

// Her toss at this target, with no sway and middling luck.
pub fn steady_toss(run: Run, kind: Kind, target: Point) -> Marker {
  child = run.player().child
  launch(kind, child, within_range(kind, child, target), 0).marker
}

// The same, with any sway and any luck.
fn shaky_toss(run: Run, kind: Kind, target: Point, edit rng: Rng) -> Marker {
  (child, tosses_made) = (run.player().child, run.player().tosses.size)
  aim = swayed(kind, child, within_range(kind, child, target), tosses_made, 300.0 * rng.float())
  launch(kind, child, aim, rng.between(-100, 100)).marker
}

pub fn random_toss(run: Run, edit rng: Rng) -> Marker {
  kind = any_kind(edit rng)
  target = anywhere_ahead(run, edit rng)
  shaky_toss(run, kind, target, edit rng)
}

// She often aims at another child, and mostly thinks better of a toss that would miss.
pub fn random_match_toss(run: Run, edit rng: Rng) -> Marker {
  loop {
    kind = any_kind(edit rng)
    target = if rng.chance(0.25) {
      run.players[rng.below(run.players.size)].child.center()
    } else {
      anywhere_ahead(run, edit rng)
    }

    marker = shaky_toss(run, kind, target, edit rng)
    if run.preview(marker) is not :unreachable or rng.chance(0.4) { return marker }
  }
}

pub fn unnamed_match(seed: Int) -> Run {
  Run(seed, friends: line_up(List.filled(2 + seed % 3, "")))
}

pub fn leaves_a_way(run: Run, marker: Marker) -> Bool {
  reachable_squares(run.course.with_marker(marker), run.player().child)
    .any(it => it.row >= run.last_row())
}

// The bottle caps that a player with perfect timing could land in a square, the farthest first.
fn perfect_tosses(run: Run) -> List<Marker> {
  var markers = List<Marker>()
  for row in reverse run.player().child.row + 1..=run.player().child.row + 6 {
    for lane in 0..lane_count {
      cell = Cell { lane, row }
      if run.course.is_free(cell) { markers.push(Marker { kind: :cap, center: cell.center() }) }
    }
  }

  markers
}

fn reachable_toss(run: Run, closes_course: Bool) -> Marker? {
  perfect_tosses(run)
    .first_where(it => leaves_a_way(run, it) != closes_course and run.preview(it) is :reached(_))
}

// Clean landings on course 7, each of which leaves her a way on.
pub fn perfect_run(is_done: fn(Run) -> Bool) -> Run {
  var run = Run(7)
  while not is_done(run) {
    marker = reachable_toss(run, closes_course: false) else panic("she has no good toss")
    _ = run.play(marker)
  }

  run
}

// Ann gets 15 m ahead of Ben, who only ever drops a beanbag beside the start. It's his turn.
pub fn lopsided_match() -> Run {
  var run = Run(7, friends: line_up(["Ann", "Ben"]))
  loop {
    var markers = perfect_tosses(run).filter(it => could_toss(it, run.player().child, 0))
    markers.retain(it => leaves_a_way(run, it) and run.preview(it) is :reached(_))
    _ = run.play(markers[0])
    if run.players[0].child.row >= 30 { return run }
    _ = run.play(Marker { kind: :beanbag, center: Point { x: 1250, y: 750 } })
  }
}

// Each player goes as far as she can without closing the course. If she has no such toss, she
// misses. It has ended, after playing on this many times.
pub fn long_match(names: [Text], times: Int) -> Run {
  var run = Run(7, friends: line_up(names))
  while not (run.is_over() and run.played_on_after.size == times) {
    if run.is_over() { run.play_on() }
    child = run.player().child
    marker = perfect_tosses(run).first_where(it => {
      could_toss(it, child, 0) and run.preview(it) is :reached(_) and leaves_a_way(run, it)
    })

    _ = run.play(marker else toss_at_the_verge(run))
  }

  run
}

fn toss_at_the_verge(run: Run) -> Marker {
  steady_toss(run, :cap, Point { x: 2760, y: Int.max_value() })
}

// The same run, with tosses at the verge until it ends.
pub fn thrown_away(take run: Run) -> Run {
  while not run.is_over() { _ = run.play(toss_at_the_verge(run)) }
  run
}

// After at least this many clean landings, she closes the course and misses.
pub fn run_with_detour(tosses: Int) -> Run {
  var run = perfect_run(
    it => it.tosses.size >= tosses and reachable_toss(it, closes_course: true) is not none
  )

  // Every landing was clean, so no ground was lost.
  expect run.player().score() > 30_000
    and run.player().score() == run.player().frontier
    and run.player().misses() == 0

  _ = run.play(reachable_toss(run, closes_course: true) else panic("the loop found one"))
  beyond = Marker { kind: :cap, center: Cell { lane: 2, row: run.player().child.row + 9 }.center() }
  expect run.play(beyond).is_miss() and not run.detour.is_empty()
  run
}
