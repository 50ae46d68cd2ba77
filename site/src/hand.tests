import test_tabs { css, wait }
import ./sway { Sway }
import ./testing/page {
  SteadyStart, aim_at, drawn_at, finish_turn, first_camera, is_aiming, open_course_7,
  point_at_ground, square, stands_on, wait_for_summary,
}

with test_tabs, Sway = SteadyStart {}

test "a click tosses the stone, which skids on into a square, and she hops out to it" {
  tab = open_course_7()
  point_at_ground(tab, 1250, 1850)
  tab.pointer_down()
  tab.pointer_up()
  expect not is_aiming(tab)

  // A second click, while the first stone is in the air, does nothing.
  tab.pointer_down()
  tab.pointer_up()
  finish_turn(tab)
  expect tab.count(css(".marker")) == 1 and tab.count(css(".marked")) == 1
  expect tab.count(css("{square(2, 4)}.marked")) == 1
  expect stands_on(tab, 1, 3)
}

test "letting go over the sky, a right click and an interrupted touch toss nothing" {
  tab = open_course_7()
  point_at_ground(tab, 1250, 1850)
  tab.pointer_down()
  tab.point_at(css(".scene"), 640.0, 190.0)
  tab.pointer_up()
  tab.right_click(css(".scene"))
  tab.finger_down(css(".scene"), 640.0, 500.0)
  tab.cancel_touch()
  expect is_aiming(tab) and tab.count(css(".marker")) == 0
}

test "a finger aims above itself, and tosses when it lifts" {
  tab = open_course_7()
  tab.finger_down(css(".scene"), 700.0, 600.0)
  tab.finger_move(css(".scene"), 640.0, 556.0)
  expect drawn_at(tab, ".bounce").pair() == "640.0 500.0"
  tab.finger_up()
  expect not is_aiming(tab)
}

test "the aim sways, and the marker goes where the ring was" {
  tab = open_course_7()
  point_at_ground(tab, 1250, 1850)
  wait(700ms)
  ring = first_camera.point_at(drawn_at(tab, ".ring"))
  expect ring.x > 1330
  tab.pointer_down()
  tab.pointer_up()
  wait(1250ms)
  stone = first_camera.point_at(drawn_at(tab, ".marker"))

  // Luck can change this skid of about 400 mm by 16%.
  expect (stone.x - ring.x).abs() <= 5 and (stone.y - ring.y).abs() <= 68
}

test "aiming shows the route that she'd take, or that there's none" {
  tab = open_course_7()
  aim_at(tab, 1240, 1650)
  squares = [(2, 0), (1, 1), (1, 2), (1, 3)].map(
    ((lane, row)) => drawn_at(tab, "{square(lane, row)} > g").pair()
  )
  expect tab.count(css(".route path")) == 3 and tab.count(css(".landing")) == 3
  for i in 1..=3 {
    expect tab.attribute(css(".hop:nth-of-type({i})"), "d") == "M {squares[i - 1]} L {squares[i]}"
    expect drawn_at(tab, ".landing:nth-of-type({i})").pair() == squares[i]
  }

  expect not tab.is_visible("No route")
  aim_at(tab, -260, 950)
  expect tab.is_visible("No route") and tab.count(css(".route")) == 0
}

test "aiming at the horizon only tosses as far as her arm can" {
  tab = open_course_7()
  tab.press("1")
  point_at_ground(tab, 1250, 7000)
  tab.pointer_down()
  tab.pointer_up()
  wait(850ms)

  // A beanbag flies 1650 mm at most, and slides on by 3%.
  expect first_camera.point_at(drawn_at(tab, ".marker")).y == 250 + 1699
}

test "a double click on a button that then goes tosses nothing, but the next click does" {
  set_time_limit(180s)
  (tosses, opener, button) = each(
    (0, "How to play", "Got it"),
    (1, "New course", "Keep hopping"),
    (1, "New course", "Leave it"),
    (3, "", "Replay course 7"),
    (3, "", "Try a new course"),
  )
  tab = open_course_7()
  tab.set_frame_rate(10)
  point_at_ground(tab, -260, 1250)
  for _ in 0..tosses {
    tab.press("space")
    finish_turn(tab)
  }

  if opener.is_empty() { wait_for_summary(tab) } else { tab.click(opener) }
  tab.double_click(button)
  expect is_aiming(tab)
  wait(600ms)
  tab.pointer_down()
  tab.pointer_up()
  expect not is_aiming(tab)
}

test "a click on the street tosses, however soon it follows a click on a panel" {
  tab = open_course_7()
  tab.click("Beanbag")
  point_at_ground(tab, 1250, 1850)
  tab.pointer_down()
  tab.pointer_up()
  expect not is_aiming(tab)
}

test "only the finger that's aiming moves the aim or tosses, whatever another does" {
  set_time_limit(120s)
  (moves, lifts) = (each(false, true), each(false, true))
  tab = open_course_7()
  tab.finger_down(css(".scene"), 640.0, 556.0)
  tab.finger_down(css(".scene"), 300.0, 400.0, finger: 2)
  if moves { tab.finger_move(css(".scene"), 400.0, 450.0, finger: 2) }
  if lifts { tab.finger_up(finger: 2) }
  expect is_aiming(tab) and drawn_at(tab, ".bounce").pair() == "640.0 500.0"
  tab.finger_up()
  expect not is_aiming(tab)
}

test "a finger that lifts over a panel, after what it touched has gone, doesn't block the next" {
  set_time_limit(120s)
  tab = open_course_7()
  ring = drawn_at(tab, ".ring")
  tab.finger_down(css(".scene"), ring.x, ring.y)
  tab.finger_down(css(".scene"), 300.0, 400.0, finger: 2)
  tab.press("space")
  tab.finger_up(finger: 2)
  tab.finger_move(css(".scene"), 100.0, 700.0)
  tab.finger_up()
  finish_turn(tab)
  tab.finger_down(css(".scene"), 640.0, 556.0, finger: 2)
  tab.finger_up(finger: 2)
  expect not is_aiming(tab)
}
