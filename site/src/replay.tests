import random
import ./sketch { at, beanbag_at }

// player.tests has a map of course 7.
test "a run's markers bring back its score, its miss, its detour and her place" {
  markers = [beanbag_at(750, 1750), beanbag_at(2250, 2250), beanbag_at(1750, 3250)]
  run = replay(7, markers) else panic("it was dropped")
  expect run.score() == 225 and run.misses() == 1
  expect run.child == at(4, 3) and run.detour == [at(1, 4)]
}

test "a run comes back just as it was, however wildly she tossed" (seed: u16) {
  var run = Run(seed), rng = random.new(seed)
  for _ in 0..rng.below(20) {
    if run.is_over() { break }
    kind = Kind.all[rng.below(3)]
    target = Point { x: rng.between(-500, 3000), y: run.child.center().y + rng.below(3500) }
    aim = swayed(
      kind,
      run.child,
      within_range(kind, run.child, target),
      run.tosses.size,
      300.0 * rng.float(),
    )
    _ = run.play(launch(kind, run.child, aim, rng.between(-100, 100)).marker)
  }

  back = replay(seed, run.course.markers) else panic("it was dropped")
  expect back.course == run.course and back.tosses == run.tosses and back.detour == run.detour
  expect back.child == run.child and back.frontier == run.frontier
}

test "a run doesn't come back if she couldn't have made one of its tosses" {
  miss = beanbag_at(-260, 1750)
  expect replay(7, [miss, miss, miss]) is some(run) and run.is_over()
  expect replay(7, [miss, miss, miss, beanbag_at(750, 1750)]) is none
  expect replay(7, [beanbag_at(1250, 250)]) is none
  expect replay(7, [beanbag_at(1250, 100_250)]) is none

  // Each toss is judged from where she then stood.
  expect replay(7, [beanbag_at(2250, 2250)]) is none
  expect replay(7, [beanbag_at(750, 1750), beanbag_at(750, 750)]) is none
}
