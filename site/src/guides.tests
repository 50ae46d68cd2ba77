import test_tabs { css }
import ./testing/page { aim_past_a_beanbag, drawn_at, square }
import ./testing/ruler { Ruler, desktop, is_at, numbers_in, phone }
import ./testing/sketch { at }

test "the preview jumps over a marked square, and lands only on the one beyond" with test_tabs {
  set_time_limit(120s)
  lens = each(desktop, phone)
  (tab, ruler) = (aim_past_a_beanbag(lens), Ruler { lens, focus: 2750.0 })
  expect tab.count(css(".hop")) == 0 and tab.count(css(".landing")) == 1
  expect drawn_at(tab, ".landing") == drawn_at(tab, "{square(3, 7)} > g")
  numbers = numbers_in(tab, ".leap", "d")
  covered = List.filled_by(numbers.size / 2, i => ruler.ground(numbers[2 * i], numbers[2 * i + 1]))
  expect is_at(covered[0], 1750, 2750) and is_at(covered[covered.size - 1], 1750, 3750)
  expect covered.all(((x, y)) => (x - 1750.0).hypot(y - 3250.0) > 200.0)
}

test "a leap in any direction is drawn well clear of the middle of the space between" {
  (lanes, rows) = each((0, 2), (2, 2), (2, 0), (2, -2), (0, -2), (-2, -2), (-2, 0), (-2, 2))
  (lens, between) = (each(desktop, phone), at(each(0..5), each(4, 8)))
  (from, to) = (between.shifted(-lanes / 2, -rows / 2), between.shifted(lanes / 2, rows / 2))
  camera = Camera { width: F64(lens.width), height: F64(lens.height), focus: 1750 }
  for percent in 0..=100 {
    pixel = mid_leap(camera, from, to, F64(percent) / 100.0)
    (x, y) = Ruler { lens, focus: 1750.0 }.ground(pixel.x, pixel.y)
    expect (x - F64(between.center().x)).hypot(y - F64(between.center().y)) > 200.0
  }
}

test "the ring lies on an edge of its own, over the squares, the markers and the child"
    with test_tabs {
  set_time_limit(120s)
  tab = aim_past_a_beanbag(each(desktop, phone))
  for name in ["r", "transform"] {
    expect tab.attribute(css(".ring-edge ~ .ring"), name) == tab.attribute(css(".ring-edge"), name)
  }

  for below in [".square", ".route", ".marker", ".child"] {
    expect tab.count(css("{below} ~ .aim")) == 1 and tab.count(css(".aim ~ {below}")) == 0
  }
}
