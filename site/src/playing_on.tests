// The rules of playing on, on course 7. testing/course_7.tests has a map of it.
import ./run { Refusal }
import ./testing/course_7 {
  a, ann_carries_on, ann_goes_in, both_go_in, cards, five_rounds, m, match_after, n, played_on, q,
  standings, ten_rounds, three_names,
}
import ./testing/sketch { at, beanbag_at }

test "a match plays on any number of times, each with five tosses and three misses to use" {
  var run = played_on(match_after(List.filled(9, m), names: three_names))
  expect cards(run) == List.filled(3, "2,0 0 cm, 0 missed, 3 made, 5 left")
  expect run.course.markers.size == 9
  expect run.play(a).score == 175 and cards(run)[0] == "1,2 175 cm, 0 missed, 4 made, 4 left"
  for marker in [m, m, n, m, m, n, m, m, n] { _ = run.play(marker) }
  expect standings(run) == ["1 Ann 175", "2 Ben 0", "2 Cy 0"]
  expect cards(run) == [
    "1,2 175 cm, 3 missed, 7 made, 0 left",
    "2,0 0 cm, 3 missed, 6 made, 0 left",
    "2,0 0 cm, 3 missed, 6 made, 0 left",
  ]
  expect cards(played_on(run)) == [
    "1,2 175 cm, 0 missed, 7 made, 5 left",
    "2,0 0 cm, 0 missed, 6 made, 5 left",
    "2,0 0 cm, 0 missed, 6 made, 5 left",
  ]
}

test "a child comes back out where she last stood, with her ground, and catches again" {
  expect cards(played_on(match_after(both_go_in)))
    == ["1,2 175 cm, 0 missed, 4 made, 5 left", "2,0 0 cm, 0 missed, 3 made, 5 left"]
  run = played_on(match_after(both_go_in), then: ann_carries_on)
  expect run.tosses[7..].map(it => it.score) == [0, 0, 50] and run.tosses[8].outcome == :caught(0)
  expect cards(run)
    == ["3,5 225 cm, 0 missed, 6 made, 3 left", "2,0 0 cm, 0 missed, 4 made, 4 left"]
}

test "places go by the whole match's scores, and then the misses since it last played on" {
  ended = match_after(ten_rounds(m, q))
  expect standings(ended) == ["1 Ann 175", "2 Ben 175"]
  expect cards(played_on(ended))
    == ["1,2 175 cm, 0 missed, 10 made, 5 left", "4,2 175 cm, 0 missed, 10 made, 5 left"]
  expect not played_on(ended, then: five_rounds[..9]).is_over()
  var run = played_on(ended, then: five_rounds)
  expect standings(run) == ["1 Ann 175", "1 Ben 175"]
  expect cards(run)
    == ["1,2 175 cm, 0 missed, 15 made, 0 left", "4,2 175 cm, 0 missed, 15 made, 0 left"]
  expect run.play(a) fails Refusal.run_is_over
}

test "a miss earns a detour again, which stays when they next play on" {
  var run = played_on(match_after(ten_rounds(m, q)))
  expect run.would_miss_reopen() and run.play(beanbag_at(1250, 2750)).is_miss()
  expect run.detour == [at(1, 4)] and cards(run)[0] == "1,2 175 cm, 1 missed, 11 made, 4 left"
  for marker in five_rounds[1..] { _ = run.play(marker) }
  expect played_on(run).course == run.course and run.course.is_free(at(1, 4))
}

test "only a match that has ended can play on" {
  var run = each(
    match_after([]),
    match_after([a]),
    match_after(both_go_in[..6]),
    played_on(match_after(both_go_in)),
    match_after([m, m, m], names: ["Ann"]),
  )
  expect run.play_on() fails Refusal.not_a_finished_match
}

test "a child whose square was marked after she went in comes back on her last free one" {
  ended = match_after(ann_goes_in)
  expect ended.players[0].child == at(1, 2) and not ended.course.is_free(at(1, 2))
  var run = played_on(ended)
  expect cards(run)
    == ["1,1 175 cm, 0 missed, 4 made, 5 left", "1,1 125 cm, 0 missed, 7 made, 5 left"]
  expect run.course == ended.course

  // She can hop from there, and her ground is still hers.
  toss = run.play(q)
  expect toss.steps()[0].cell == at(1, 1) and toss.lie == :clean and toss.score == 0
}

test "she goes back as far as she has to, which may be to the start" {
  run = played_on(match_after(ann_goes_in[..7] + [beanbag_at(750, 1000), m, m, m]))
  expect cards(run)[0] == "2,0 175 cm, 0 missed, 4 made, 5 left"
}
