import random
import ./lineup { line_up }
import ./testing/course_7 {
  a, ann_carries_on, ann_goes_in, both_go_in, five_rounds, m, p, q, r, solo_detour, ten_rounds,
  two_names,
}
import ./testing/robots { any_kind, random_match_toss, random_toss, steady_toss, unnamed_match }
import ./testing/sketch { at, beanbag_at }

// testing/course_7.tests has a map of course 7.
test "a run's markers bring back its score, its miss, its detour and her place" {
  run = replay(7, Moves { markers: solo_detour }) else panic("it was dropped")
  expect run.player().score() == 225 and run.player().misses() == 1
  expect run.player().child == at(4, 3) and run.detour == [at(1, 4)]
}

test "a run comes back just as it was, however wildly she tossed" (seed: u16) {
  var run = Run(seed), rng = random.new(seed)
  for _ in 0..rng.below(20) {
    if not run.is_over() { _ = run.play(random_toss(run, edit rng)) }
  }

  back = replay(seed, Moves { markers: run.course.markers }) else panic("it was dropped")
  expect back.course == run.course and back.tosses == run.tosses and back.detour == run.detour
  expect back.player().child == run.player().child
    and back.player().frontier == run.player().frontier
}

test "a run doesn't come back if she couldn't have made one of its tosses" {
  expect replay(7, Moves { markers: [m, m, m] }) is some(run) and run.is_over()
  expect replay(7, Moves { markers: [m, m, m, a] }) is none
  expect replay(7, Moves { markers: [beanbag_at(1250, 250)] }) is none
  expect replay(7, Moves { markers: [beanbag_at(1250, 100_250)] }) is none

  // Each toss is judged from where she then stood.
  expect replay(7, Moves { markers: [r] }) is none
  expect replay(7, Moves { markers: [a, beanbag_at(750, 750)] }) is none
}

test "a match comes back just as it was, catches and all, with the same player to toss" (
  seed: u16,
) {
  var run = unnamed_match(seed), rng = random.new(seed)
  for _ in 0..rng.below(45) {
    if not run.is_over() { _ = run.play(random_match_toss(run, edit rng)) }
  }

  back = replay(seed, run.moves()) else panic("it was dropped")
  expect back.course == run.course and back.tosses == run.tosses and back.detour == run.detour
  expect back.players == run.players and back.turn == run.turn
}

test "a match comes back just as it was, however often it has played on" (seed: u16) {
  set_time_limit(120s)
  var run = unnamed_match(seed), rng = random.new(seed)
  for _ in 0..rng.below(120) {
    if run.is_over() { run.play_on() } else { _ = run.play(random_match_toss(run, edit rng)) }
  }

  back = replay(seed, run.moves()) else panic("it was dropped")
  expect back.course == run.course and back.tosses == run.tosses and back.detour == run.detour
  expect back.players == run.players and back.turn == run.turn
  expect back.played_on_after == run.played_on_after
}

fn is_a_match(markers: [Marker], played_on_after: [Int] = []) -> Bool {
  replay(7, Moves { friends: line_up(two_names), markers, played_on_after }) is not none
}

test "a match doesn't come back if it played on anywhere but at its end" {
  expect not is_a_match([a], played_on_after: [1]) and not is_a_match([], played_on_after: [0])
  markers = both_go_in + ann_carries_on
  expect is_a_match(markers, played_on_after: [7]) and is_a_match(both_go_in, played_on_after: [7])
  wrong: List<List<Int>> = [[], [6], [8], [7, 7], [0, 7], [-1, 7], [7, 10], [7, 11]]
  for counts in wrong { expect not is_a_match(markers, played_on_after: counts) }
  expect replay(7, Moves { markers: [m, m, m], played_on_after: [3] }) is none
}

test "a toss after a match's second end needs it to have played on again" {
  whole = ten_rounds(m, q) + five_rounds
  expect is_a_match(whole, played_on_after: [20])
  expect not is_a_match(whole + [a], played_on_after: [20])
  expect is_a_match(whole + [a], played_on_after: [20, 30])
  expect not is_a_match(whole + [a], played_on_after: [30, 20])
}

test "a match doesn't come back with a toss after its end, or one that's out of its player's range" {
  whole = each(ann_goes_in, ten_rounds(p, p))
  expect is_a_match(whole) and not is_a_match(whole + [m])

  // This is in range for Ann, who has hopped out, but not for Ben.
  far = beanbag_at(1250, 2750)
  expect is_a_match([a, p, far]) and not is_a_match([a, far])
}

test "each player's arm tires with her own tosses, including those that are caught" {
  // From the start, a beanbag can get to 1994 mm at first, and to 2014 mm after nine tosses.
  nine_rounds = ten_rounds(p, p)[..19]
  expect is_a_match([a, beanbag_at(1750, 1994)]) and not is_a_match([a, beanbag_at(1750, 1995)])
  expect is_a_match(nine_rounds + [beanbag_at(1750, 2014)])
  expect not is_a_match(nine_rounds + [beanbag_at(1750, 2015)])
}

test "playing on doesn't rest her arm" {
  // From the start, a beanbag can get to 2017 mm after ten tosses.
  rounds = ten_rounds(p, p) + [a]
  expect is_a_match(rounds + [beanbag_at(1750, 2017)], played_on_after: [20])
  expect not is_a_match(rounds + [beanbag_at(1750, 2018)], played_on_after: [20])
}

// She looks at forty tosses, and passes up most of those that would miss.
fn wander(seed: Int) -> List<Marker> {
  var run = Run(seed), rng = random.new(seed)
  for _ in 0..40 {
    if run.is_over() { break }
    kind = any_kind(edit rng)
    target = Point { x: rng.below(2500), y: run.player().child.center().y + rng.below(3000) }
    marker = steady_toss(run, kind, target)
    if run.preview(marker) is :reached(_) or rng.chance(0.3) { _ = run.play(marker) }
  }

  run.course.markers
}

fn outline(run: Run) -> Text {
  var squares = 0
  for cell, foot in run.course.squares { squares += (cell.row * 5 + cell.lane) * (Int(foot) + 1) }
  hops = run.tosses.sum(toss => toss.hops())
  place = "{run.player().child.lane},{run.player().child.row}"
  "{run.tosses.size} {run.player().score()} {run.player().frontier} {run.player().misses()} {hops} {place} {squares}"
}

// A player's kept run is altered or dropped by any change that alters these.
test "runs come back as they did before there were matches" {
  outlines = List.filled_by(8, seed => {
    outline(replay(seed, Moves { markers: wander(seed) }) else panic("it was dropped"))
  })

  expect outlines == [
    "15 36 1891 3 38 2,36 53371", "16 291 1944 3 37 1,37 53984",
    "18 248 1493 3 38 3,28 42211", "12 318 1635 3 33 2,31 44192",
    "23 827 2479 3 48 2,48 71686", "32 675 4411 2 113 2,87 140272",
    "14 0 1344 3 29 0,25 32469", "35 285 5851 3 122 3,115 200183",
  ]
}
