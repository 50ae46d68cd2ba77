import test_tabs { BrowserTab, css, open_tab, wait }
import ./sway { Sway }
import ./testing/course_7 { a }
import ./testing/page {
  SteadyStart, aim_at, best_shown, claimed, finish_turn, is_aiming, open_course_7, resume_course_7,
  resume_match, stands_on, toss_beanbag,
}

with test_tabs, Sway = SteadyStart {}

fn miss_three_times(tab: BrowserTab) {
  aim_at(tab, -260, 350)
  for _ in 0..3 {
    expect not tab.is_visible("Time to come in for dinner!")
    tab.press("space")
    finish_turn(tab)
  }
}

test "the third miss ends the run, with a summary of it" {
  set_time_limit(120s)
  tab = open_course_7()
  toss_beanbag(tab, 740, 1450)
  toss_beanbag(tab, 1240, 1550)
  miss_three_times(tab)
  expect tab.is_visible("Time to come in for dinner!")
  expect tab.texts(css(".total, .standing")) == ["2.84 m", "A new best!"]
  expect tab.texts(css(".summary dd")) == ["2 of 5", "1.74 m", "9"]
  expect tab.count(css(".summary .missed")) == 3
  out = "250,1250 750,750 1250,750"
  around = "1250,750 750,750 250,1250 750,1750 1250,2250 1750,2250 2250,2250 2750,1750"
  expect tab.attribute(css(".summary polyline"), "points") == "{out} {around}"

  // One more press of Space neither tosses nor skips the summary.
  tab.press("space")
  wait(3s)
  expect tab.texts(css(".summary dd"))[0] == "2 of 5"
}

test "a replay starts afresh, and a score that only ties the best isn't a new one" {
  set_time_limit(120s)
  tab = open_course_7()
  toss_beanbag(tab, 740, 1450)
  miss_three_times(tab)
  tab.click("Replay course 7")
  expect claimed(tab) == "0.00 m" and tab.count(css(".marker")) == 0 and stands_on(tab, 2, 0)
  toss_beanbag(tab, 740, 1450)
  miss_three_times(tab)
  expect tab.texts(css(".total, .standing")) == ["1.74 m", "Your best is 1.74 m."]
}

test "the best outlasts a reload, and a worse run in another tab doesn't lower it" {
  set_time_limit(120s)
  (tab, other) = (open_course_7(), open_course_7())
  other.press("1")
  tab.press("1")
  aim_at(tab, 740, 1450)
  aim_at(other, 740, 950)
  tab.press("space")

  // With nothing kept, the other tab isn't behind, and so plays a run of its own.
  tab.store(:local, "run/7", none)
  other.press("space")
  wait(3s)
  expect claimed(other) == "1.22 m" and best_shown(other) == "1.74 m"

  // The other tab's run is the one that's kept, and so comes back.
  tab.reload()
  expect claimed(tab) == "1.22 m" and best_shown(tab) == "1.74 m"
}

test "leaving a run asks first, and drops a toss that's in the air" {
  tab = open_course_7()
  toss_beanbag(tab, 740, 1450)
  tab.click("New course")
  tab.click("Keep hopping")
  expect claimed(tab) == "1.74 m"
  tab.press("space")
  expect not is_aiming(tab)
  tab.click("New course")
  tab.click("Leave it")
  wait(5s)
  expect claimed(tab) == "0.00 m" and tab.count(css(".marker")) == 0 and is_aiming(tab)
  expect tab.address() != "/?course=7"
}

test "the question about leaving says what will become of the run or the match" {
  (alone, friends) = (resume_course_7([a]), resume_match([a]))
  for tab in [alone, friends] { tab.click("New course") }
  expect alone.is_visible("Leave this run?")
  expect alone.is_visible("What you've claimed so far still counts toward your best.")
  expect friends.is_visible("Leave this match?")
  expect friends.is_visible(
    "It will be forgotten, and the same players will start on another course."
  )
}

test "where nothing can be saved, the browser asks before a reload, but only during a run" {
  set_time_limit(120s)
  tab = open_course_7()
  tab.set_storage_full(true)
  tab.reload()
  miss_three_times(tab)
  tab.reload()
  expect tab.browser_messages().is_empty()
  toss_beanbag(tab, 740, 1450)
  expect claimed(tab) == "1.74 m"
  tab.reload()
  expect tab.browser_messages() == ["Leave site?"]
}

test "the game goes on if the best can't be read or saved" {
  tab = open_course_7()
  tab.store(:local, "best", `{"centimeters":-5}`)
  expect best_shown(tab) == "0.00 m"
  tab.set_storage_full(true)
  toss_beanbag(tab, 740, 1450)
  expect claimed(tab) == "1.74 m" and is_aiming(tab)
}

test "a turn plays out with sound at first, and sound stays off once it's turned off" {
  tab = open_tab("/?course=7")
  tab.set_frame_rate(10)
  expect tab.attribute("Sound", "aria-pressed") == "true"
  tab.press("space")
  wait(3s)
  expect is_aiming(tab) and tab.count(css(".marker")) == 1
  tab.click("Sound")
  tab.reload()
  expect tab.attribute("Sound", "aria-pressed") == "false"
}
