import test_tabs { BoundingBox, css, wait }
import ./camera { Camera }
import ./grid { Point }
import ./player { SteadyStart, open_course_7, toss_beanbag }
import ./sway { Sway }

with test_tabs, Sway = SteadyStart {}

test "no panel hides her in an outer lane of a window that's nearly square" {
  set_time_limit(120s)
  tab = open_course_7()
  toss_beanbag(tab, 1740, 1450)
  wait(1s)
  tab.resize(1000, 950)
  child = tab.bounding_box(css(".child"))
  expect not tab.bounding_boxes(css(".panel")).any(panel => panel.overlaps(child))
}

test "the bottle cap can be picked on a small phone that's on its side" {
  tab = open_course_7()
  tab.resize(568, 300)
  button = tab.bounding_box("Bottle cap")
  expect button.y + button.height <= 300.0
}

// A box around all five lanes, for her own row and each that she can aim at.
fn rows_in_play(width: Int, height: Int) -> List<BoundingBox> {
  camera = Camera { width: F64(width), height: F64(height), focus: 250 }
  List.filled_by(9, row => {
    near = camera.pixel(Point { x: 0, y: 500 * row })
    far = camera.pixel(Point { x: 0, y: 500 * row + 500 })
    BoundingBox { x: near.x, y: far.y, width: F64(width) - 2.0 * near.x, height: near.y - far.y }
  })
}

test "in a window of any shape, the panels fit, and cover neither each other nor a row in play" {
  set_time_limit(300s)

  // This closes the course, which has the longest news.
  tab = open_course_7()
  toss_beanbag(tab, 740, 1450)
  toss_beanbag(tab, 2040, 950)
  expect tab.count(css(".announcement em")) == 1
  for width in [360, 568, 667, 844, 979, 980, 1280] {
    for height in [300, 390, 559, 560, 640, 950, 1200] {
      if max(width, height) < 568 { continue }
      tab.resize(width, height)
      panels = tab.bounding_boxes(css(".panel"))
      for i, panel in panels {
        expect panel.x + panel.width <= F64(width) and panel.y + panel.height <= F64(height)
        expect not rows_in_play(width, height).any(row => row.overlaps(panel))
        expect not panels[..i].any(other => other.overlaps(panel))
      }
    }
  }
}
