import test_tabs { css }
import ./player { drawn_at, first_camera, open_course_7, square, toss_beanbag }

with test_tabs

test "chalk is drawn just where the rules judge it to be" {
  // These are the pixels of a square from (500, 1500) to (1000, 2000), and of one 26 mm inside it.
  outer = "M 490.3 546.9 L 590.1 546.9 L 595.1 494.8 L 505.3 494.8 Z"
  inner = "M 496.3 544.1 L 585.2 544.1 L 590.2 497.4 L 509.3 497.4 Z"
  expect open_course_7().attribute(css("{square(1, 3)} .line"), "d") == "{outer} {inner}"
}

test "a marker is drawn at the place and size that the rules judge" {
  tab = open_course_7()
  toss_beanbag(tab, 740, 550)
  center = first_camera.point_at(drawn_at(tab, ".marker"))
  expect (center.x, center.y) == (725, 816)

  // The drawing's radius is 50, and a beanbag's is 90 mm.
  expect tab.attribute(css(".marker > g"), "transform") == "scale(1.8)"
}
