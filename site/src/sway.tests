// Where in her sway a turn begins.
import test_tabs
import ./player { drawn_at, finish_turn, open_course_7 }

with test_tabs

test "a toss that's made at once doesn't fly just where it was pointed" {
  tab = open_course_7()
  tab.press("space")
  finish_turn(tab)

  // That was aimed along the middle of the window, and so is the next.
  expect drawn_at(tab, ".marker").x != 640.0
  expect drawn_at(tab, ".bounce").x != 640.0
}
