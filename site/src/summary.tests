import test_tabs { css }
import ./sway { Sway }
import ./testing/course_7 { a, ann_goes_in, m, n, p, q, ten_rounds, three_names }
import ./testing/page {
  SteadyStart, aim_at, has_a_spot_on, is_aiming, results, resume_match, scoreboard, take_turn,
}
import ./testing/sketch { at }
import ./testing/stored { kept_match_text, kept_text }

with test_tabs, Sway = SteadyStart {}

test "the summary names the winners, and ranks everyone" {
  set_time_limit(120s)
  expect results(resume_match(ann_goes_in)) == ["Ann wins!", "1 Ann 1.75 m 3", "2 Ben 1.25 m 3"]
  expect results(resume_match(ten_rounds(p, q)))
    == ["Ann and Ben share the win!", "1 Ann 1.75 m 0", "1 Ben 1.75 m 0"]
  expect results(resume_match(ten_rounds(m, q)))
    == ["Ann wins!", "1 Ann 1.75 m 0", "2 Ben 1.75 m 1"]
  expect results(resume_match([m, a, m, n, m, n, n]))
    == ["Ben wins!", "1 Ben 1.75 m 3", "2 Ann 0.00 m 3"]
}

test "the map has each child's own trail, and none of the markers that were caught" {
  tab = resume_match(ann_goes_in)
  trails =
    [1, 2].map(seat => tab.attribute(css(".trail:nth-last-child({3 - seat}) polyline"), "points"))

  // Each is 118 mm to one side of the squares' middles.
  expect trails == [some("250,1132 750,632 1250,632"), some("250,1368 750,868")]
  expect tab.count(css(".journey .stitches")) == 8 and tab.count(css(".journey .missed")) == 6
}

test "a rematch starts the course afresh with the first player last, and forgets only that match" {
  set_time_limit(120s)
  tab = resume_match(List.filled(8, m), names: three_names)
  for key in ["run/7", "match/8"] { tab.store(:local, key, "another") }
  take_turn(tab, at(2, 0), m)
  expect results(tab)
    == ["Ann, Ben and Cy share the win!", "1 Ann 0.00 m 3", "1 Ben 0.00 m 3", "1 Cy 0.00 m 3"]
  tab.press_in("Rematch", "enter")
  expect scoreboard(tab) == [
    "*Ben 0.00 m, 0 missed, 10 left",
    "Cy 0.00 m, 0 missed, 10 left",
    "Ann 0.00 m, 0 missed, 10 left",
  ]
  expect tab.address() == "/?match=7" and tab.count(css(".marker")) == 0
  expect tab.stored_keys(:local).sorted() == ["match/8", "muted", "run/7", "tossed_on"]

  // Ben is still in blue, after a reload too.
  tab.press("1")
  aim_at(tab, 740, 1450)
  tab.press("space")
  tab.reload()
  expect has_a_spot_on(tab, "blue", 1, 2) and scoreboard(tab)[1].starts_with("*Cy")
}

test "a new course has the same players, and only the match that they left is forgotten" {
  has_ended = each(false, true)
  tab = resume_match(if has_ended { ann_goes_in } else { [a] })
  tab.store(:local, "run/7", kept_text([a]))
  for button in if has_ended { ["Try a new course"][..] } else { ["New course", "Leave it"][..] } {
    tab.click(button)
  }

  expect scoreboard(tab) == ["*Ann 0.00 m, 0 missed, 10 left", "Ben 0.00 m, 0 missed, 10 left"]
  expect tab.address().starts_with("/?match=") and tab.address() != "/?match=7" and is_aiming(tab)
  expect tab.stored(:local, "match/7") is none and tab.stored(:local, "run/7") == kept_text([a])
}

test "a rematch doesn't forget a match that another tab has kept since" {
  tab = resume_match(ann_goes_in)
  newer = each(
    kept_match_text([a]),
    kept_match_text(ann_goes_in, names: ["Cy", "Di"]),
    kept_match_text(ann_goes_in, played_on_after: [11]),
  )
  tab.store(:local, "match/7", newer)
  tab.press_in("Rematch", "enter")
  expect tab.stored(:local, "match/7") == newer
}
