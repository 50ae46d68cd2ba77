// Playing on, from a match's summary.
import test_tabs { css, wait }
import ./sway { Sway }
import ./testing/course_7 {
  a, ann_carries_on, ann_goes_in, both_go_in, five_rounds, m, n, q, ten_rounds, three_names,
}
import ./testing/page {
  SteadyStart, announcement, best_shown, has_a_spot_on, is_aiming, results, resume_course_7,
  resume_match, scoreboard, square, take_turn, wait_for_summary,
}
import ./testing/sketch { at, beanbag_at }
import ./testing/stored { kept_match_text }

with test_tabs, Sway = SteadyStart {}

test "only a match's summary offers to play on" {
  expect resume_match(both_go_in).texts(css(".summary button"))
    == ["Rematch", "Try a new course", "Play on"]
  expect resume_course_7([m, m, m]).texts(css(".summary button"))
    == ["Try a new course", "Replay course 7"]
}

test "everyone comes back out with five tosses, and the news takes the verdict's place" {
  set_time_limit(120s)
  tab = resume_match(List.filled(9, m), names: three_names)
  expect tab.count(css(".child")) == 0 and tab.count(css(".callout")) == 1
  tab.press_in("Play on", "enter")
  expect scoreboard(tab) == [
    "*Ann 0.00 m, 0 missed, 5 left",
    "Ben 0.00 m, 0 missed, 5 left",
    "Cy 0.00 m, 0 missed, 5 left",
  ]
  expect ["orange", "blue", "lime"].all(color => has_a_spot_on(tab, color, 2, 0))
  expect tab.count(css(".marker")) == 9 and tab.count(css(".summary, .callout")) == 0
  expect announcement(tab)
    == ["The match plays on", "Everyone has five tosses, and no misses.", "Ann's turn."]
  take_turn(tab, at(2, 0), a)
  expect announcement(tab)[0] == "Ann's toss: +1.75 m"
  expect scoreboard(tab)[0] == "Ann 1.75 m, 0 missed, 4 left"
}

test "the next summary is of the whole match, and offers to play on again" {
  markers = List.filled(9, m) + [a, m, m, n, m, m, n, m, m, n]
  tab = resume_match(markers, names: three_names, played_on_after: [9])
  expect results(tab) == ["Ann wins!", "1 Ann 1.75 m 3", "2 Ben 0.00 m 3", "2 Cy 0.00 m 3"]
  expect tab.count(css(".journey .stitches")) == 19 and tab.count(css(".journey .missed")) == 18
  tab.click("Play on")
  expect scoreboard(tab) == [
    "*Ann 1.75 m, 0 missed, 5 left",
    "Ben 0.00 m, 0 missed, 5 left",
    "Cy 0.00 m, 0 missed, 5 left",
  ]
  expect tab.stored(:local, "match/7")
    == kept_match_text(markers, names: three_names, played_on_after: [9, 19])
}

test "earlier misses don't count in the ranking, and the other buttons start afresh" {
  (button, first, second) = each(("Rematch", "Ben", "Ann"), ("Try a new course", "Ann", "Ben"))
  tab = resume_match(ten_rounds(m, q) + five_rounds, played_on_after: [20])
  expect results(tab) == ["Ann and Ben share the win!", "1 Ann 1.75 m 0", "1 Ben 1.75 m 0"]
  tab.click(button)
  expect scoreboard(tab)
    == ["*{first} 0.00 m, 0 missed, 10 left", "{second} 0.00 m, 0 missed, 10 left"]
  expect tab.count(css(".marker")) == 0 and tab.stored(:local, "match/7") is none
}

test "the news offers a detour if the way is closed, and a miss earns it" {
  set_time_limit(120s)
  tab = resume_match(ten_rounds(m, q))
  tab.press_in("Play on", "enter")
  expect has_a_spot_on(tab, "orange", 1, 2) and has_a_spot_on(tab, "blue", 4, 2)
  expect announcement(tab)[2]
    == "Ann's turn. The way ahead is closed. A detour will cost you a miss."
  take_turn(tab, at(1, 2), beanbag_at(1250, 2750))
  expect announcement(tab)[1]
    == "No hopping route got there. That's miss 1 of 3. She chalked a detour."
  expect tab.count(css("{square(1, 4)}.both")) == 1
}

test "a child whose square has been marked is drawn on a free one, after a reload too" {
  tab = resume_match(ann_goes_in)
  tab.click("Play on")
  for _ in 0..2 {
    expect has_a_spot_on(tab, "orange", 1, 1) and is_aiming(tab)
    expect tab.count(css("{square(1, 2)}.marked, {square(1, 1)}.reachable")) == 2
    tab.reload()
  }
}

test "a finished match that was kept before this button existed plays on, which is kept at once" {
  set_time_limit(240s)
  tab = resume_match([])
  tab.store(:local, "best", `{"centimeters":120}`)
  tab.store(:local, "match/7", kept_match_text(both_go_in))
  tab.reload()
  tab.press_in("Play on", "enter")
  tab.reload()
  for _ in 0..2 {
    expect tab.address() == "/?match=7" and announcement(tab)[0] == "The match plays on"
    expect scoreboard(tab) == ["*Ann 1.75 m, 0 missed, 5 left", "Ben 0.00 m, 0 missed, 5 left"]
    tab.visit("/")
  }

  for i, headline in ["Ann's toss: No new ground", "Ben's toss: Caught!", "Ann's toss: +0.50 m"] {
    take_turn(tab, if i == 1 { at(2, 0) } else { at(1, 2) }, ann_carries_on[i])
    expect announcement(tab)[0] == headline
  }

  tab.reload()
  expect scoreboard(tab) == ["Ann 2.25 m, 0 missed, 3 left", "*Ben 0.00 m, 0 missed, 4 left"]
  expect announcement(tab)[0] == "Ann's toss: +0.50 m" and has_a_spot_on(tab, "orange", 3, 5)
  tab.click("Play alone")
  expect best_shown(tab) == "1.20 m" and tab.browser_messages().is_empty()
}

test "if playing on couldn't be saved, the browser asks, and the match comes back as it ended" {
  tab = resume_match(both_go_in)
  tab.set_storage_full(true)
  tab.click("Play on")
  expect is_aiming(tab)
  tab.reload()
  expect tab.browser_messages() == ["Leave site?"] and results(tab)[0] == "Ann wins!"
}

test "New course forgets a match that has just played on, whether or not that was saved" {
  tab = resume_match(both_go_in)
  tab.set_storage_full(each(false, true))
  for button in ["Play on", "New course", "Leave it"] { tab.click(button) }
  expect tab.address() != "/?match=7" and tab.stored(:local, "match/7") is none
}

test "a double click on Play on tosses nothing" {
  set_time_limit(120s)
  tab = resume_match(both_go_in)
  wait_for_summary(tab)
  tab.double_click("Play on")
  wait(1s)
  expect is_aiming(tab) and scoreboard(tab)[0] == "*Ann 1.75 m, 0 missed, 5 left"
}
