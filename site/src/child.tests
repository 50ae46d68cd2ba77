import test_tabs { BrowserTab, css, wait }
import ./grid { Point }
import ./sway { Sway }
import ./testing/page {
  SteadyStart, aim_at, aim_past_a_beanbag, drawn_at, finish_turn, is_aiming, open_course_7, square,
  stands_on, toss_beanbag,
}
import ./testing/ruler { desktop, numbers_in, phone, ruler_at }
import ./testing/sketch { at }

with test_tabs, Sway = SteadyStart {}

// These two go by where things are drawn, and not by the classes that say so.
fn is_on_the_ground(tab: BrowserTab) -> Bool {
  numbers_in(tab, ".child > g", "transform")[1] >= 0.0
}

fn feet_down(tab: BrowserTab) -> Text {
  sides =
    ["left", "right"].filter(side => numbers_in(tab, ".leg.{side} > g", "transform")[1] > -30.0)
  if sides.size == 2 { "both" } else { sides.join("") }
}

// Where she's standing and how, which has to suit the square that's drawn there. The ruler needs a
// square that stays in view.
fn footing(tab: BrowserTab, in_view: (Int, Int)) -> Text {
  pixel = drawn_at(tab, ".child")
  (x, y) = ruler_at(tab, desktop, in_view.0, in_view.1).ground(pixel.x, pixel.y)
  (lane, row) = (x.to_int_clamped() / 500, y.to_int_clamped() / 500)
  expect stands_on(tab, lane, row)
  expect tab.count(css("{square(lane, row)}.{feet_down(tab)}:not(.marked)")) == 1
  "{lane},{row} {feet_down(tab)}"
}

// Tosses a beanbag, and looks at every frame of the turn for where she touches the ground.
fn steps_after_toss(tab: BrowserTab, x: Int, ahead: Int, in_view: (Int, Int)) -> List<Text> {
  tab.press("1")
  aim_at(tab, x, ahead)
  tab.press("space")
  var steps = List<Text>()
  while not is_aiming(tab) {
    wait(50ms)
    if not is_on_the_ground(tab) { continue }
    step = footing(tab, in_view)
    if steps.last() != step { steps.push(step) }
  }

  steps
}

test "she leaps a marker from both feet to both, and then hops on with each foot" {
  set_time_limit(120s)
  tab = open_course_7()
  expect steps_after_toss(tab, 1740, 1450, (3, 5)) == ["2,0 both", "3,1 right", "4,2 right"]
  expect steps_after_toss(tab, 2240, 1650, (3, 5)) == ["4,2 right", "4,3 right", "4,4 right"]
  expect steps_after_toss(tab, 1740, 950, (3, 5)) == ["4,4 right", "3,5 both"]
  expect tab.count(css("{square(3, 6)}.marked")) == 1
  expect steps_after_toss(tab, 2240, 1450, (2, 12)) == ["3,5 both", "3,7 both"]
  expect steps_after_toss(tab, 2240, 1450, (2, 12)) == ["3,7 both", "3,8 both", "3,9 left"]
  expect steps_after_toss(tab, 1740, 1450, (2, 12))
    == ["3,9 left", "2,10 left", "1,11 both", "2,12 right"]
}

test "she stays put for a miss, and then uses her detour with both feet" {
  set_time_limit(120s)
  tab = open_course_7()
  toss_beanbag(tab, 740, 1450)
  toss_beanbag(tab, 2240, 950)
  expect steps_after_toss(tab, 1740, 1450, (3, 5)) == ["4,3 right"]

  // The new square is just beyond her first beanbag, so she goes back and leaps that.
  expect tab.count(css("{square(1, 4)}.both, {square(1, 3)}.marked")) == 2
  expect steps_after_toss(tab, 740, 1450, (3, 5)) == [
    "4,3 right", "4,2 right", "3,1 right", "2,0 both",
    "1,1 both", "1,2 both", "1,4 both", "2,5 both",
  ]
}

test "the shoe that she stands on is on its own side of her, and the other is off the ground" {
  set_time_limit(120s)
  tab = open_course_7()
  toss_beanbag(tab, 1740, 950)
  expect footing(tab, (3, 5)) == "3,1 right"
  middle = drawn_at(tab, ".child")
  (left, right) =
    (tab.bounding_box(css(".leg.left .shoe")), tab.bounding_box(css(".leg.right .shoe")))
  expect left.x + left.width < middle.x < right.x
  expect left.y + left.height < right.y < middle.y < right.y + right.height
}

fn opacity(tab: BrowserTab) -> F64 { numbers_in(tab, ".child", "opacity")[0] }

test "she can be seen through while she waits in front of a marker, and is solid otherwise" {
  set_time_limit(120s)
  tab = aim_past_a_beanbag(each(desktop, phone))
  expect opacity(tab) == 0.45 and tab.count(css(".child ~ .marker")) == 3

  // This stops in the next lane, and she leaps the beanbag to get beside it.
  aim_at(tab, 2240, 1450)
  tab.press("space")
  expect opacity(tab) == 1.0
  finish_turn(tab)
  expect stands_on(tab, 3, 7) and opacity(tab) == 1.0
}

test "any marker that touches the square just ahead counts as hidden by her" (
  kind: Kind,
  x: u16,
  y: u16,
) {
  marker = Marker { kind, center: Point { x: 1400 + x % 700, y: 2900 + y % 700 } }
  pose = Pose { point: at(3, 5).center(), foot: :both }
  expect would_hide(pose, marker) or not marker.touches(at(3, 6))
}
