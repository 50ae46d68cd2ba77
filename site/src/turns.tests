// How a match's turns follow each other on the page.
import test_tabs { BrowserTab, becomes_true, css, wait }
import ./run { Run }
import ./sway { Sway }
import ./testing/course_7 { a, ann_goes_in, m, p, q, shared_detour, three_names }
import ./testing/page {
  SteadyStart, aim_at, announcement, finish_turn, is_aiming, point_at_ground, resume_match,
  resume_run, scoreboard, square, take_turn, throw_to,
}
import ./testing/robots { lopsided_match }
import ./testing/ruler { desktop, ruler_at }
import ./testing/sketch { at, beanbag_at }

with test_tabs, Sway = SteadyStart {}

test "two players take turns on one course, each from her own square" {
  set_time_limit(180s)
  tab = resume_match([])
  take_turn(tab, at(2, 0), shared_detour[0])
  take_turn(tab, at(2, 0), shared_detour[1])
  expect scoreboard(tab) == ["*Ann 1.75 m, 0 missed, 9 left", "Ben 1.25 m, 0 missed, 9 left"]
  take_turn(tab, at(1, 2), shared_detour[2])
  expect announcement(tab)[0] == "Ann's toss: She was stuck!"
  expect tab.count(css("{square(1, 4)}.both.reachable")) == 1
  take_turn(tab, at(3, 1), shared_detour[3])
  expect announcement(tab) == [
    "Ben's toss: +1.00 m",
    "A clean landing.",
    "Ann's turn. The way ahead is closed. A detour will cost you a miss.",
  ]
  expect scoreboard(tab) == ["*Ann 1.75 m, 1 missed, 8 left", "Ben 2.25 m, 0 missed, 8 left"]
}

// Whether the view is on this player's child, with every square from her row to her horizon.
fn is_in_view(tab: BrowserTab, run: Run, seat: Int) -> Bool {
  child = run.players[seat].child
  ahead = run.course.squares.keys().filter(cell => 0 <= cell.row - child.row <= 15)
  ahead.all(cell => tab.count(css(square(cell.lane, cell.row))) == 1)
    and ahead.any(cell => cell.row == child.row + 15)
    and (ruler_at(tab, desktop, child.lane, child.row).focus - F64(child.center().y)).abs() < 2.0
}

fn try_to_toss(tab: BrowserTab) {
  point_at_ground(tab, 1250, 1250)
  tab.pointer_down()
  tab.pointer_up()
  tab.press("space")
}

test "the view stays on the result, goes 15 m to the next child, and takes no toss on the way" {
  set_time_limit(240s)
  var run = lopsided_match()
  tab = resume_run(run)
  for seat in [1, 0] {
    expect is_in_view(tab, run, seat) and is_aiming(tab)
    child = run.player().child
    marker = beanbag_at(child.center().x, child.center().y + 515)
    throw_to(tab, child, marker.center)
    _ = run.play(marker)
    finish_turn(tab)
    stored = tab.stored(:local, "match/7")
    wait(1200ms)
    expect is_in_view(tab, run, seat) and tab.count(css(".callout")) == 1
    try_to_toss(tab)
    wait(1s)
    expect not is_in_view(tab, run, 0) and not is_in_view(tab, run, 1) and not is_aiming(tab)
    try_to_toss(tab)
    expect becomes_true(2s, () => is_aiming(tab))
    expect is_in_view(tab, run, 1 - seat) and tab.count(css(".callout")) == 0
    expect tab.stored(:local, "match/7") == stored
  }
}

test "when a match plays on, the view is at once on the first child, 15 m from the last to toss" {
  set_time_limit(120s)
  var run = lopsided_match()
  while not run.is_over() {
    beside_her = beanbag_at(run.player().child.center().x, run.player().child.center().y + 515)
    _ = run.play(beside_her)
  }

  tab = resume_run(run)
  expect run.turn == 1 and not is_in_view(tab, run, 0)
  tab.press_in("Play on", "enter")
  expect is_in_view(tab, run, 0) and is_aiming(tab)
}

test "the faded squares and the news are for the child who's about to toss" {
  set_time_limit(120s)

  // Ann goes up the right branch, and Ben closes both branches behind her.
  tab = resume_match([beanbag_at(1750, 1750), a, beanbag_at(2250, 2900), q])
  expect announcement(tab)[2] == "Ann's turn."
  expect tab.count(css("{square(3, 5)}.reachable, {square(4, 2)}.cut_off")) == 2
  take_turn(tab, at(4, 4), beanbag_at(2250, 2900))
  expect announcement(tab)[2].starts_with("Ben's turn. The way ahead is closed.")
  expect tab.count(css("{square(3, 5)}.cut_off, {square(4, 2)}.reachable")) == 2
}

test "the preview says who would catch a marker, and she does" {
  set_time_limit(120s)
  tab = resume_match([a, a], names: three_names)
  tab.press("1")
  aim_at(tab, 1740, 950)
  expect tab.count(css(".route")) == 1 and tab.count(css(".catch")) == 0
  aim_at(tab, 740, 950)
  expect tab.texts(css(".catch")) == ["Ann would catch it"]
    and tab.count(css(".catch ~ .child")) == 0
  expect tab.count(css(".route")) == 0 and not tab.is_visible("No route")
  take_turn(tab, at(2, 0), p)
  expect announcement(tab)[..2] == ["Cy's toss: Caught!", "Ann caught it, so it doesn't stay."]
  expect scoreboard(tab)[2] == "Cy 0.00 m, 0 missed, 9 left" and tab.count(css(".marker")) == 2
}

test "the last toss's result is seen before the summary" {
  set_time_limit(120s)
  tab = resume_match(ann_goes_in[..10])
  throw_to(tab, at(1, 1), m.center)
  finish_turn(tab)
  wait(1s)
  expect announcement(tab)[0] == "Ben's toss: Unreachable!" and tab.count(css(".summary")) == 0
  wait(1s)
  expect tab.count(css(".summary")) == 1
}
