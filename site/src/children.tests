// How a match's children are drawn.
import test_tabs { BrowserTab, css, wait }
import ./sway { Sway }
import ./testing/course_7 { a, ann_goes_in, n, p, shared_detour }
import ./testing/page {
  SteadyStart, aim_at, child_in, drawn_at, has_a_spot_on, resume_match, resume_run, square,
  take_turn, throw_to,
}
import ./testing/robots { lopsided_match }
import ./testing/ruler { desktop, numbers_in, phone, ruler_at }
import ./testing/sketch { at, beanbag_at }
import ./testing/stored { kept_match_text }

with test_tabs, Sway = SteadyStart {}

const colors: List<Text> = ["orange", "blue", "lime", "violet"]
const four: List<Text> = ["Ann", "Ben", "Cy", "Di"]

test "children who share a square stand side by side, each in her own color" {
  set_time_limit(120s)
  (count, lens) = (each(2, 3, 4), each(desktop, phone))
  tab = resume_match(List.filled(count, a), names: four[..count])
  tab.resize(lens.width, lens.height)
  expect colors[..count].all(color => has_a_spot_on(tab, color, 1, 2))
  parts = tab.bounding_boxes(css(".child .dress, .child circle.hair"))
  expect parts.size == 2 * count
  for i, part in parts { expect not parts[..i].any(other => other.overlaps(part)) }
  shades = colors[..count].filter_map(color => tab.attribute(css(child_in(color)), "style"))
  expect Set.of(shades).size == count
}

fn opacity(tab: BrowserTab, color: Str) -> F64 { numbers_in(tab, child_in(color), "opacity")[0] }

test "a waiting child is under every marker and the ring, and fades in front of either" {
  set_time_limit(120s)
  tab = resume_match([a])
  expect opacity(tab, "orange") == 0.7 and opacity(tab, "blue") == 1.0
  expect tab.count(css("{child_in("orange")} ~ .marker, {child_in("orange")} ~ .aim")) == 2

  // Ann stops in lane 3, row 1, with her marker off to her side.
  tab.store(:local, "match/7", kept_match_text([beanbag_at(2250, 1250)]))
  tab.reload()
  tab.press("1")
  aim_at(tab, 740, 950)
  expect opacity(tab, "orange") == 1.0
  aim_at(tab, 1640, 950)
  expect opacity(tab, "orange") == 0.7
}

test "only the child who tossed hops, and each of her steps is on a free square for that foot" {
  set_time_limit(120s)
  tab = resume_match(shared_detour[..3])
  throw_to(tab, at(3, 1), shared_detour[3].center)
  var steps = List<Text>()
  while tab.count(css(".announcement p")) == 0 {
    wait(50ms)
    expect has_a_spot_on(tab, "orange", 1, 2)
    if tab.count(css(".airborne")) == 1 { continue }
    pixel = drawn_at(tab, child_in("blue"))
    (x, y) = ruler_at(tab, desktop, 2, 5).ground(pixel.x, pixel.y)
    (lane, row) = (x.to_int_clamped() / 500, y.to_int_clamped() / 500)
    feet = ["left", "right"].filter(it => tab.count(css("{child_in("blue")} .{it}.down")) == 1)
    foot = if feet.size == 2 { "both" } else { feet[0] }
    expect tab.count(css("{square(lane, row)}.{foot}:not(.marked)")) == 1
    if steps.last() != "{lane},{row}" { steps.push("{lane},{row}") }
  }

  expect steps == ["3,1", "2,0", "1,1", "1,2", "1,4"]
}

test "a caught marker never marks her square, and she holds it up" {
  set_time_limit(120s)
  tab = resume_match([a])
  throw_to(tab, at(2, 0), p.center)
  while tab.count(css(".announcement p")) == 0 {
    wait(50ms)
    expect tab.count(css(".marked")) == 1
  }

  expect tab.count(css(".marker")) == 1 and tab.count(css("{child_in("orange")} .stitches")) == 1
  expect has_a_spot_on(tab, "blue", 2, 0)
}

test "a child leaves the course after her third miss, and the others stay" {
  set_time_limit(120s)
  tab = resume_match(ann_goes_in[..6])
  expect tab.count(css(".child")) == 2
  take_turn(tab, at(1, 2), n)
  expect tab.count(css(".child")) == 1 and has_a_spot_on(tab, "blue", 2, 0)
  expect resume_match(ann_goes_in).count(css(".child")) == 0
}

test "a child who's beyond the horizon isn't drawn" {
  tab = resume_run(lopsided_match())
  expect tab.count(css(".child")) == 1 and has_a_spot_on(tab, "blue", 2, 0)
}
