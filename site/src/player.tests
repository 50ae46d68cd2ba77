// Helpers with which page tests play the game, and read the picture back.
import test_tabs { BrowserTab, becomes_true, css, open_blank_tab }
import ./camera { Camera, Pixel }
import ./grid { Point }

// Course 7 begins like this, with lanes 0 to 4 from the left.
//
//   7  . L . L .
//   6  . . L B .
//   5  . . . B B
//   4  . . R . R
//   3  . R . . R
//   2  . B . . R
//   1  . B . L .
//   0  . . B . .
pub fn open_course_7() -> BrowserTab {
  tab = open_blank_tab()
  tab.resize(1280, 800)
  tab.set_frame_rate(20)
  tab.visit("/?course=7")
  tab
}

pub const first_camera = Camera { width: 1280.0, height: 800.0, focus: 250 }

pub fn is_aiming(tab: BrowserTab) -> Bool { tab.count(css(".aim")) == 1 }

pub fn finish_turn(tab: BrowserTab) { expect becomes_true(20s, () => is_aiming(tab)) }

// The pixel that an element's transform moves it to.
pub fn drawn_at(tab: BrowserTab, selector: Str) -> Pixel {
  transform = tab.attribute(css(selector), "transform") else panic("it has no transform")
  numbers =
    transform.cut(')').0.replace("translate(", "").words().filter_map(word => word.to_float())
  Pixel { x: numbers[0], y: numbers[1] }
}

pub fn square(lane: Int, row: Int) -> Text { ".square[data-cell='{lane},{row}']" }

pub fn stands_on(tab: BrowserTab, lane: Int, row: Int) -> Bool {
  drawn_at(tab, ".child") == drawn_at(tab, "{square(lane, row)} > g")
}

// Only for the first toss, before the camera has moved.
pub fn point_at_ground(tab: BrowserTab, x: Int, y: Int) {
  pixel = first_camera.pixel(Point { x, y })
  tab.point_at(css(".scene"), pixel.x, pixel.y)
}
