// The rules of a match, on course 7. testing/course_7.tests has a map of it.
import ./run { Refusal }
import ./testing/course_7 {
  a, ann_goes_in, cards, m, match_after, n, p, q, shared_detour, standings, ten_rounds, three_names,
}
import ./testing/sketch { at, beanbag_at }

test "one player's marker is in another's way, and anyone may use a detour" {
  expect cards(match_after(shared_detour[..2]))
    == ["1,2 175 cm, 0 missed, 1 made, 9 left", "3,1 125 cm, 0 missed, 1 made, 9 left"]
  expect not match_after([a], names: ["Ann"]).judge(shared_detour[2]).is_miss()

  var run = match_after(shared_detour[..3])
  expect cards(run)[0] == "1,2 175 cm, 1 missed, 2 made, 8 left" and run.detour == [at(1, 4)]
  toss = run.play(shared_detour[3])
  expect toss.steps().map(it => it.cell) == [at(3, 1), at(2, 0), at(1, 1), at(1, 2), at(1, 4)]
  expect toss.score == 100
  expect cards(run)
    == ["1,2 175 cm, 1 missed, 2 made, 8 left", "1,4 225 cm, 0 missed, 2 made, 8 left"]
  expect run.turn == 0
}

test "a marker that touches another child's square is caught, and only uses up a toss" {
  run = match_after([a, each(p, beanbag_at(1090, 1250))])
  expect run.tosses[1].outcome == :caught(0) and run.course.markers == [a]
  expect cards(run)
    == ["1,2 175 cm, 0 missed, 1 made, 9 left", "2,0 0 cm, 0 missed, 1 made, 9 left"]
  expect run.players[1].frontier == 0
}

test "a marker that's a millimeter clear of her square stays" {
  run = match_after([a, beanbag_at(1091, 1250)])
  expect run.tosses[1].lie == :off_course and run.course.markers.size == 2
  expect cards(run)
    == ["1,2 175 cm, 0 missed, 1 made, 9 left", "1,1 0 cm, 0 missed, 1 made, 9 left"]
}

test "children share a square, and the earliest in the order catches" {
  run = match_after([a, a, p], names: three_names)
  expect cards(run) == [
    "1,2 175 cm, 0 missed, 1 made, 9 left",
    "1,2 175 cm, 0 missed, 1 made, 9 left",
    "2,0 0 cm, 0 missed, 1 made, 9 left",
  ]
  expect run.tosses[2].outcome == :caught(0)

  // It goes by the order of play, and not by who's next or who got there first.
  later = match_after([m, m, a, a, p], names: three_names)
  expect later.tosses[4].outcome == :caught(0)
}

test "a catch earns no detour, even when her way is closed" {
  var run = match_after([a, beanbag_at(2250, 1250), a])
  expect run.would_miss_reopen()
  expect run.play(p).outcome == :caught(0) and run.detour.is_empty()
}

test "a child who has gone in catches nothing and is skipped, and keeps her score" {
  var run = match_after(ann_goes_in[..8])
  expect run.players[1].tosses.map(it => it.stays()) == [false, false, false, true]
  expect cards(run)
    == ["1,2 175 cm, 3 missed, 4 made, 0 left", "1,1 125 cm, 0 missed, 4 made, 6 left"]
  expect run.turn == 1
  for _ in 0..3 { expect not run.is_over() and run.play(m).by == 1 }
  expect run.is_over()
  expect cards(run)
    == ["1,2 175 cm, 3 missed, 4 made, 0 left", "1,1 125 cm, 3 missed, 7 made, 0 left"]
}

test "the match ends after ten tosses each, and one who has used hers up still catches" {
  var run = match_after(ten_rounds(p, p)[..19])
  expect not run.is_over() and run.play(p).outcome == :caught(0)
  expect run.is_over()
  expect cards(run)
    == ["1,2 175 cm, 0 missed, 10 made, 0 left", "2,0 0 cm, 0 missed, 10 made, 0 left"]
  expect run.play(q) fails Refusal.run_is_over
}

test "the highest score wins, then the fewest misses, and players still level share their place" {
  expect standings(match_after(ann_goes_in)) == ["1 Ann 175", "2 Ben 125"]
  expect standings(match_after(ten_rounds(p, q))) == ["1 Ann 175", "1 Ben 175"]
  expect standings(match_after(ten_rounds(m, q))) == ["1 Ann 175", "2 Ben 175"]

  expect standings(match_after(List.filled(9, m), names: three_names))
    == ["1 Ann 0", "1 Ben 0", "1 Cy 0"]
  expect standings(match_after([m, a, a, m, n, n, m, n, n, n, n], names: three_names))
    == ["1 Ben 175", "1 Cy 175", "3 Ann 0"]
}
