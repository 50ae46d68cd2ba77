import test_tabs { css, wait }
import ./player { open_course_7, toss_beanbag }

with test_tabs

test "no panel hides her in an outer lane of a window that's nearly square" {
  set_time_limit(120s)
  tab = open_course_7()
  toss_beanbag(tab, 1740, 1450)
  wait(1s)
  tab.resize(1000, 950)
  child = tab.bounding_box(css(".child"))
  expect not tab.bounding_boxes(css(".panel")).any(panel => panel.overlaps(child))
}

test "the bottle cap can be picked on a small phone that's on its side" {
  tab = open_course_7()
  tab.resize(568, 300)
  button = tab.bounding_box("Bottle cap")
  expect button.y + button.height <= 300.0
}
