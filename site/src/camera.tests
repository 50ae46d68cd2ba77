const camera = Camera { width: 1200.0, height: 1000.0, focus: 250 }

test "the focus is near the bottom, and the horizon is 7.5 meters on" {
  expect camera.pixel(Point { x: 1250, y: 250 }).pair() == "600.0 870.0"
  expect camera.pixel(Point { x: 1250, y: 7750 }).pair() == "600.0 260.0"
}

test "the course is as wide as the window's height allows, or else fits between the panels" {
  point = Point { x: 300, y: 250 }
  expect Camera { ..camera, width: 1600.0 }.pixel(point).pair() == "495.0 870.0"

  // The panels leave 700 pixels, for 2700 mm.
  expect camera.pixel(point).pair() == "353.7 870.0"
}

test "pointing at where a point is drawn finds that point" (x: u16, y: u16) {
  point = Point { x: x % 2500, y: y % 7000 }
  expect camera.point_at(camera.pixel(point)) == point
}

test "pointing at the sky finds the horizon" {
  expect camera.point_at(Pixel { x: 600.0, y: 0.0 }) == Point { x: 1250, y: 7750 }
}

// If either of these fails, layout.css has to change with the camera.
test "layout.css's --course-width is the most that the course takes, to the next whole vh" {
  height = each(560.0, 800.0, 2160.0)
  course_width = 2700.0 * Camera { width: 9000.0, height, focus: 250 }.scale(250)
  expect 0.86 * height < course_width <= 0.87 * height
}

test "layout.css's --below-her-row is what an upright window has there, to a pixel" {
  height = each(640.0, 1200.0, 1920.0)
  near_edge = Camera { width: 360.0, height, focus: 250 }.pixel(Point { x: 0, y: 0 }).y
  expect ((height - near_edge) - (171.0 - 0.046 * height)).abs() < 1.0
}
