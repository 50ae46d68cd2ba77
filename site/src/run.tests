import ./lineup { line_up }
import ./testing/course_7 { a, match_after, run_after }
import ./testing/sketch { at, sketch, stone_at, stone_on }

// A run on a sketch whose bottom line has the child's square in its third place. Its chalker has
// already used up the first hundred rows, so it adds nothing nearby.
fn run_on(lines: [Str], friends: List<Friend> = [loner]) -> Run {
  var chalker = Chalker(0), elsewhere = Course()
  chalker.draw_to(edit elsewhere, 100)
  Run { course: sketch(lines), players: Run(0, friends: friends).players, chalker }
}

const two_lanes = ["..BB", "..LR", "..LR", "..BB", "..LR", "..LR", "..B."]

test "each clean landing claims the ground since the last marker that she reached" {
  var run = run_on(two_lanes)
  expect run.play(stone_on(2, 2)).score == 125
  expect run.play(stone_on(2, 5)).score == 150

  // The first stone closed the left branch, so she went back and took the right one.
  expect run.player().score() == 275
    and run.player().child == at(3, 4)
    and run.player().misses() == 0
}

test "a marker on chalk scores nothing, and its ground can't be claimed later" {
  var run = run_on(two_lanes)
  toss = run.play(stone_at(1080, 1250))
  expect toss.lie == :on_chalk and toss.score == 0 and run.player().child == at(2, 1)
  expect run.play(stone_on(2, 5)).score == 150
  expect run.player().score() == 150 and run.player().misses() == 0
}

test "a marker on bare sidewalk scores nothing, and nor does one that falls short" {
  var run = run_on(two_lanes)
  expect run.play(stone_on(1, 5)).score == 0
  expect run.play(stone_at(1750, 2700)).score == 0
  expect run.player().frontier == 275
}

test "a marker can close the course, and the third unreachable toss ends the run" {
  var run = run_on(["..L", "..L", "..L", "..L", "..L", "..L", "..B"])
  expect run.play(stone_on(2, 2)).score == 125
  expect run.detour.is_empty()
  expect run.play(stone_on(2, 5)).is_miss() and not run.detour.is_empty()
  expect run.play(stone_on(2, 40)).is_miss() and not run.is_over()
  expect run.play(stone_on(2, 41)).is_miss() and run.detour.is_empty()
  expect run.is_over() and run.player().score() == 125 and run.player().child == at(2, 1)
  expect run.play(stone_on(2, 3)) fails Refusal.run_is_over
}

test "only a match limits her tosses" {
  expect Run(7).player().tosses_left() is none and match_after([]).player().tosses_left() == 10
  expect not run_after(List.filled(11, a)).is_over()
}

test "a marker can't land on her own square, or on the start once she has left it" {
  var run = run_on(two_lanes)
  expect run.play(stone_at(1250, 560)) fails Refusal.lands_on_child
  _ = run.play(stone_on(2, 5))
  expect run.play(stone_at(1250, 560)) fails Refusal.lands_on_start
}

test "a marker is judged however far away it is" {
  (x, y) = (each(Int.min_value(), 1250, Int.max_value()), each(Int.min_value(), Int.max_value()))
  toss = run_on(two_lanes).judge(stone_at(x, y))
  expect toss.is_miss() and toss.lie == :off_course and toss.score == 0
}

test "going back from a marked square never moves her forward, though her route doubled back" {
  var run = run_on([".LLL.", "L...L", ".L...", "..B.."], friends: line_up(["Ann", "Ben"]))
  expect run.play(stone_on(4, 1)).steps()[5..].map(it => it.cell) == [at(3, 3), at(4, 2)]
  on_the_lawn = stone_at(-2000, 0)
  for _ in 0..3 {
    expect not run.play(stone_on(4, 2)).stays() and run.play(on_the_lawn).is_miss()
  }

  expect run.play(stone_on(4, 2)).stays()
  while not run.is_over() { _ = run.play(on_the_lawn) }
  run.play_on()
  expect run.players[0].child == at(0, 2)
}
