// The example in README.md. It has the page's own Sway, since a reader tosses whenever she likes.
import test_tabs { BrowserTab, css, wait }
import ./testing/page { announcement, claimed, finish_turn, open_course_7, square, stands_on }

with test_tabs

fn press(tab: BrowserTab, key: Str, times: Int) {
  for _ in 0..times { tab.press(key) }
}

test "the example goes as it says, whenever she tosses" {
  set_time_limit(120s)
  tab = open_course_7()
  tab.set_frame_rate(10)
  tab.press("1")
  press(tab, "left", 5)
  press(tab, "up", 3)
  wait(each(0ms, 700ms, 1400ms))
  tab.press("space")
  finish_turn(tab)
  expect announcement(tab)[1] == "A clean landing." and "1.75 m" <= claimed(tab) <= "1.84 m"
  expect tab.count(css("{square(1, 3)}.right.marked")) == 1 and stands_on(tab, 1, 2)

  press(tab, "left", 10)
  expect tab.is_visible("No route")
  for _ in 0..3 {
    tab.press("space")
    finish_turn(tab)
    expect announcement(tab)[0] == "Unreachable!"
  }

  expect tab.count(css(".summary :is(.total, .journey)")) == 2 and tab.is_visible("Replay course 7")
}
