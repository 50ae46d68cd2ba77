// A page that's behind what's kept, on course 7. testing/course_7.tests has a map of it.
import test_tabs { BrowserTab, becomes_true, css, wait }
import ./sway { Sway }
import ./testing/course_7 { a, b, both_go_in, c, m, match_after, n, q }
import ./testing/page {
  SteadyStart, announcement, best_shown, claimed, enter_names, finish_turn, is_aiming, is_fresh,
  open_course_7, resume_course_7, resume_match, scoreboard, stands_on, store_run, take_turn,
  throw_to, wait_for_summary,
}
import ./testing/sketch { at, beanbag_at }
import ./testing/stored { forged_text, kept_match_text, kept_text }

with test_tabs, Sway = SteadyStart {}

const went_on = "The game went on elsewhere."

fn come_back_to(tab: BrowserTab) {
  tab.hide()
  tab.show()
}

fn markers_shown(tab: BrowserTab) -> Int { tab.count(css(".marker")) }

test "a page that comes back into view shows the later tosses, and carries on from them" {
  set_time_limit(120s)
  tab = resume_course_7([a])
  tab.hide()
  tab.store(:local, "run/7", kept_text([a, b, c]), is_heard: false)
  tab.show()
  expect claimed(tab) == "3.25 m" and best_shown(tab) == "3.25 m" and markers_shown(tab) == 3
  expect announcement(tab) == [went_on, "+1.00 m", "A clean landing."]
  tab.press("space")
  finish_turn(tab)
  expect not announcement(tab).has(went_on)
  tab.reload()

  // She has hopped past some of the markers, so it's her arm that shows all four tosses.
  expect tab.attribute(css("progress"), "value") == "36"
}

test "a page that was never told catches up when it's asked to toss, and tosses nothing" {
  tab = resume_course_7([a])
  tab.store(:local, "run/7", kept_text([a, b, c]), is_heard: false)
  expect claimed(tab) == "1.75 m"
  tab.press("space")
  expect tab.stored(:local, "run/7") == kept_text([a, b, c])
  expect is_aiming(tab) and claimed(tab) == "3.25 m" and announcement(tab)[0] == went_on
}

test "Play on or Rematch in a second tab catches up with the first, and erases nothing" {
  set_time_limit(120s)
  (first, second) = (resume_match(both_go_in), resume_match(both_go_in))
  first.click("Play on")
  take_turn(first, at(1, 2), b)
  second.click(each("Play on", "Rematch"))
  board: List<Text> = ["Ann 2.25 m, 0 missed, 4 left", "*Ben 0.00 m, 0 missed, 5 left"]
  expect scoreboard(first) == board and scoreboard(second) == board
  expect announcement(second)[0] == went_on
  second.reload()
  expect scoreboard(second) == board
}

test "a page catches up with a match of other players that has replaced its own" {
  set_time_limit(120s)
  (tab, other) = (resume_match([a]), resume_match([a]))
  for button in ["Play alone", "Play with friends", "Replace it"] { other.click(button) }
  enter_names(other, ["Cy", "Di", "Eve"])
  take_turn(other, at(2, 0), q)
  come_back_to(tab)
  expect tab.count(css(".child")) == 3 and markers_shown(tab) == 1
  expect scoreboard(tab) == [
    "Cy 1.75 m, 0 missed, 9 left",
    "*Di 0.00 m, 0 missed, 10 left",
    "Eve 0.00 m, 0 missed, 10 left",
  ]
  expect announcement(tab) == [went_on, "Cy's toss: +1.75 m", "A clean landing.", "Di's turn."]
}

fn picked(tab: BrowserTab) -> List<Text> { tab.texts(css(".pocket [aria-pressed=true] strong")) }

test "the marker that's picked outlasts catching up and a new course, but not a reload" {
  set_time_limit(120s)
  (tab, other) = (resume_course_7([a]), resume_course_7([a]))
  tab.click("Bottle cap")
  take_turn(other, at(1, 2), b)
  come_back_to(tab)
  expect claimed(tab) == "2.25 m" and picked(tab) == ["Bottle cap"]
  for button in ["New course", "Leave it"] { tab.click(button) }
  expect is_fresh(tab) and picked(tab) == ["Bottle cap"]
  tab.reload()
  expect picked(tab) == ["Stone"]
}

// Ann has tossed A when the question appears, and then another tab makes two more tosses.
fn ask_about_a_match_that_goes_on(first_press: Str? = none) -> BrowserTab {
  other = resume_match([a])
  tab = open_course_7()
  tab.click("Play with friends")
  expect tab.is_visible("Ann has 1.75 m. Ben has 0.00 m.")
  if first_press is some(button) { tab.click(button) }
  take_turn(other, at(2, 0), q)
  take_turn(other, at(1, 2), n)
  tab
}

test "Continue it opens the match as it's kept at that moment" {
  set_time_limit(120s)
  tab = ask_about_a_match_that_goes_on()
  tab.click("Continue it")
  expect scoreboard(tab) == ["Ann 1.75 m, 1 missed, 8 left", "*Ben 1.75 m, 0 missed, 9 left"]
}

test "Replace it asks again if the match has changed, before the names are given or after" {
  set_time_limit(120s)
  is_choosing_names = each(false, true)
  tab = ask_about_a_match_that_goes_on(
    first_press: if is_choosing_names { "Replace it" } else { none }
  )
  if is_choosing_names { enter_names(tab, ["Cy", "Di"]) } else { tab.click("Replace it") }
  expect tab.is_visible("Ann has 1.75 m. Ben has 1.75 m.") and tab.is_visible(went_on)
  expect tab.stored(:local, "match/7") == kept_match_text([a, q, n])
  tab.click("Replace it")
  enter_names(tab, ["Cy", "Di"])
  expect scoreboard(tab)[0] == "*Cy 0.00 m, 0 missed, 10 left"
  expect tab.stored(:local, "match/7") is none
}

test "if its run has been forgotten or damaged, a page carries on and keeps the whole run" {
  set_time_limit(120s)
  (other, tab) = (resume_course_7([a]), resume_course_7([a]))
  damage: Text? = each(none, some("\{"), some(forged_text([a, beanbag_at(1250, 100_250)])))
  other.click("New course")
  other.click("Leave it")
  if damage is some(text) { other.store(:local, "run/7", text) }
  come_back_to(tab)
  expect claimed(tab) == "1.75 m" and not announcement(tab).has(went_on)
  throw_to(tab, at(1, 2), b.center)
  tab.reload()
  expect markers_shown(tab) == 2 and claimed(tab) == "2.25 m"
}

test "a toss that couldn't be saved doesn't make a page behind" {
  set_time_limit(120s)
  tab = resume_course_7([a])
  tab.set_storage_full(true)
  take_turn(tab, at(1, 2), b)
  come_back_to(tab)
  expect claimed(tab) == "2.25 m" and stands_on(tab, 3, 5)
  take_turn(tab, at(3, 5), c)
  expect claimed(tab) == "3.25 m"
}

test "catching up gives up a turn under way and tosses that weren't saved, and doesn't ask" {
  set_time_limit(120s)
  tab = resume_course_7([a])
  tab.set_storage_full(true)
  tab.press("space")
  tab.hide()
  tab.set_storage_full(false)
  tab.store(:local, "run/7", kept_text([a, b]))
  tab.show()
  wait(5s)
  expect claimed(tab) == "2.25 m" and markers_shown(tab) == 2 and stands_on(tab, 3, 5)
  tab.reload()
  expect tab.browser_messages().is_empty()
}

test "the news of it outlasts playing on, but not a rematch, and a summary gives it too" {
  (button, still_says_so) = each(("Play on", true), ("Rematch", false))
  tab = resume_match([a])
  tab.store(:local, "match/7", kept_match_text(both_go_in))
  tab.press("space")
  expect tab.texts(css(".summary .elsewhere")) == [went_on] and tab.is_focused(css(".summary"))
  tab.click(button)
  expect is_aiming(tab) and announcement(tab).has(went_on) == still_says_so
}

test "a double click on Replay catches up, and doesn't forget the run that it brings" {
  set_time_limit(120s)
  tab = resume_course_7([m, m, m])
  wait_for_summary(tab)
  tab.store(:local, "run/7", kept_text([a, n, n, n]))
  tab.double_click("Replay course 7")
  expect tab.texts(css(".total")) == ["1.75 m"]
  expect tab.stored(:local, "run/7") == kept_text([a, n, n, n])
}

test "a double click on Replace it asks again, and isn't taken as the answer" {
  set_time_limit(120s)
  tab = open_course_7()
  store_run(tab, match_after([a]))
  tab.click("Play with friends")
  store_run(tab, match_after([a, q]))
  tab.double_click("Replace it")
  expect tab.is_visible("Ann has 1.75 m. Ben has 1.75 m.") and tab.is_visible(went_on)
}

test "a summary that catches up with another starts from its top, as after a reload" {
  set_time_limit(120s)
  tab = resume_course_7([m, m, m])
  tab.resize(568, 300)
  wait_for_summary(tab, window_width: 568)
  tab.scroll_by(css(".summary"), 0.0, 9000.0)
  expect becomes_true(60s, () => tab.bounding_box(css(".total")).y < 0.0)
  tab.store(:local, "run/7", kept_text([a, n, n, n]))
  tab.click("Replay course 7")
  expect tab.bounding_box(css(".elsewhere")).y > tab.bounding_box(css(".summary")).y
}

test "Leave it doesn't forget tosses that the page caught up with behind the question" {
  tab = resume_course_7([a])
  tab.click("New course")
  tab.store(:local, "run/7", kept_text([a, b]))
  come_back_to(tab)
  tab.click("Leave it")
  expect tab.address() != "/?course=7" and tab.stored(:local, "run/7") == kept_text([a, b])
}

test "the names stay if the solo run catches up behind them, and don't replace a new match" {
  tab = resume_course_7([a])
  tab.click("Play with friends")
  tab.type("Player 1's name", "Cy")
  tab.store(:local, "run/7", kept_text([a, b]))
  tab.store(:local, "match/7", kept_match_text([a]))
  come_back_to(tab)
  expect tab.value("Player 1's name") == "Cy" and claimed(tab) == "2.25 m"
  tab.click("Start the match")
  expect tab.is_visible("Ann has 1.75 m. Ben has 0.00 m.")
  expect tab.stored(:local, "match/7") == kept_match_text([a])
}

test "Continue it opens the match that it offered, if that has since been forgotten" {
  tab = resume_match([a])
  for button in ["Play alone", "Play with friends"] { tab.click(button) }
  tab.store(:local, "match/7", none)
  tab.click("Continue it")
  expect scoreboard(tab) == ["Ann 1.75 m, 0 missed, 9 left", "*Ben 0.00 m, 0 missed, 10 left"]
}

test "a solo run that was stored with players still comes back, and isn't behind itself" {
  tab = open_course_7()
  tab.store(:local, "run/7", kept_match_text([a]))
  tab.reload()
  tab.press("space")
  expect claimed(tab) == "1.75 m" and not is_aiming(tab)
}
