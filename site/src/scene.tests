import test_tabs { BrowserTab, css, wait }
import ./grid { Cell }
import ./run { Run }
import ./sway { Sway }
import ./testing/page {
  SteadyStart, aim_at, drawn_at, finish_turn, first_camera, open_course_7, square, stands_on,
  toss_beanbag,
}
import ./testing/ruler { Ruler, desktop, is_at, numbers_in, phone, ruler_at }

with test_tabs, Sway = SteadyStart {}

test "chalk is drawn just where the rules judge it to be" {
  // These are the pixels of a square from (500, 1500) to (1000, 2000), and of one 26 mm inside it.
  outer = "M 490.3 546.9 L 590.1 546.9 L 595.1 494.8 L 505.3 494.8 Z"
  inner = "M 496.3 544.1 L 585.2 544.1 L 590.2 497.4 L 509.3 497.4 Z"
  expect open_course_7().attribute(css("{square(1, 3)} .line"), "d") == "{outer} {inner}"
}

test "a marker is drawn at the place and size that the rules judge" {
  tab = open_course_7()
  toss_beanbag(tab, 740, 550)
  center = first_camera.point_at(drawn_at(tab, ".marker"))
  expect (center.x, center.y) == (725, 816)

  // The drawing's radius is 50, and a beanbag's is 90 mm.
  expect tab.attribute(css(".marker > g"), "transform") == "scale(1.8)"
}

fn expect_chalk(tab: BrowserTab, ruler: Ruler, cell: Cell) {
  outline = numbers_in(tab, "{square(cell.lane, cell.row)} .line", "d")
  corners = [(0, 0), (500, 0), (500, 500), (0, 500), (26, 26), (474, 26), (474, 474), (26, 474)]
  expect outline.size == 2 * corners.size
  for i, (x, y) in corners {
    corner = ruler.ground(outline[2 * i], outline[2 * i + 1])
    expect is_at(corner, cell.lane * 500 + x, cell.row * 500 + y)
  }
}

// Follows the middle and the rim of a marker's drawing, whose radius is 50, through its transforms.
fn expect_marker(tab: BrowserTab, ruler: Ruler, kind: Str, x: Int, y: Int, radius: Int) {
  marker = ".marker[data-kind={kind}]"
  [left, top, a, b, c, d, e, f] = numbers_in(tab, marker, "transform") else panic("it isn't flat")
  [size] = numbers_in(tab, "{marker} > g", "transform") else panic("it isn't round")
  for (across, along) in [(0, 0), (1, 0), (-1, 0), (0, 1), (0, -1)] {
    (right, down) = (50.0 * size * F64(across), -50.0 * size * F64(along))
    rim = ruler.ground(left + a * right + c * down + e, top + b * right + d * down + f)
    expect is_at(rim, x + across * radius, y + along * radius)
  }
}

test "chalk and markers keep their places while the camera follows her, and once it has stopped" {
  set_time_limit(120s)
  (tab, squares) = (open_course_7(), Run(7).course.squares)
  toss_beanbag(tab, 740, 1450)
  tab.press("2")
  aim_at(tab, 1140, 1250)
  tab.press("space")
  var focuses = List<Int>()
  for _ in 0..12 {
    wait(500ms)
    ruler = ruler_at(tab, desktop, 2, 5)
    focuses.push(ruler.focus.round().to_int_clamped())
    for cell, _ in squares {
      if 4 <= cell.row <= 7 { expect_chalk(tab, ruler, cell) }
    }

    expect_marker(tab, ruler, "beanbag", 725, 1743, 90)
  }

  // She went back to the start and then on to row 5, which has brought row 20 over the horizon.
  expect Set.of(focuses).size > 5 and stands_on(tab, 3, 5)
  for lens in [desktop, phone] {
    tab.resize(lens.width, lens.height)
    for cell, foot in squares {
      if cell.row < 4 { continue }
      shown = tab.count(css("{square(cell.lane, cell.row)}.{foot.name}"))
      expect shown == if cell.row <= 20 { 1 } else { 0 }
      if cell.row <= 14 { expect_chalk(tab, Ruler { lens, focus: 2750.0 }, cell) }
    }
  }
}

test "each kind of marker is drawn where the rules had it stop, and as large as they judge it" {
  set_time_limit(120s)
  (key, kind, radius) = each(("1", "beanbag", 90), ("2", "stone", 65), ("3", "cap", 48))
  tab = open_course_7()
  tab.press(key)
  aim_at(tab, 640, 1250)
  tab.press("space")
  finish_turn(tab)

  // Luck decides the skid, but the map at the end of the run gives the result in millimeters.
  tab.press(if kind == "beanbag" { "2" } else { "1" })
  aim_at(tab, -260, 350)
  for _ in 0..3 {
    tab.press("space")
    finish_turn(tab)
  }

  on_map =
    numbers_in(tab, ".journey svg > g:first-of-type", "transform").map(it => it.to_int_clamped())
  for lens in [desktop, phone] {
    tab.resize(lens.width, lens.height)
    ruler = ruler_at(tab, lens, 1, 3)
    expect ruler.focus > 700.0
    expect_marker(tab, ruler, kind, on_map[1], on_map[0], radius)
  }
}

test "each marker's drawing fills the circle that it's scaled as" {
  // The pocket shows the same drawings, each in a box that's 108 wide.
  tab = open_course_7()
  for label in ["Beanbag", "Stone", "Bottle cap"] {
    picture = ".pocket [aria-label='{label}'] svg"
    box = tab.bounding_box(css(picture))
    (x, y) = (box.x + box.width / 2.0, box.y + box.height / 2.0)
    unit = min(box.width, box.height) / 108.0
    for i, part in tab.bounding_boxes(css("{picture} > *")) {
      // A box leaves out the stroke, which is the bottle cap's crimped rim.
      stroke =
        tab.attribute(css("{picture} > :nth-child({i + 1})"), "stroke-width")?.to_float() else 0.0
      for side in [x - part.x, y - part.y, part.x + part.width - x, part.y + part.height - y] {
        extent = (side / unit + stroke / 2.0).round().to_int_clamped()
        expect if i == 0 { extent == 50 } else { extent <= 50 }
      }
    }
  }
}
