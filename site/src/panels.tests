import test_tabs { BoundingBox, BrowserTab, becomes_true, css, wait }
import ./camera { Camera }
import ./grid { Point }
import ./run { Run }
import ./sway { Sway }
import ./testing/course_7 { a, m, match_after, p, played_on, shared_detour }
import ./testing/page {
  SteadyStart, announcement, enter_names, open_course_7, resume_course_7, resume_match, resume_run,
  store_run, toss_beanbag, wait_for_summary,
}
import ./testing/robots { long_match, run_with_detour, thrown_away }
import ./testing/stored { kept_text }

with test_tabs, Sway = SteadyStart {}

test "only a wide window has the hopping rules, and words on New course" {
  (width, height, is_wide) = each(
    (980, 560, true),
    (1000, 999, true),
    (979, 560, false),
    (980, 559, false),
    (1000, 1000, false),
  )
  tab = open_course_7()
  tab.resize(width, height)
  expect tab.is_visible(css(".legend")) == is_wide
  expect tab.is_visible(css("[aria-label='New course'] span")) == is_wide
  expect tab.is_visible(css("[aria-label='New course'] svg"))
}

test "no panel hides her in an outer lane of a window that's nearly square" {
  set_time_limit(120s)
  tab = open_course_7()
  toss_beanbag(tab, 1740, 1450)
  wait(1s)
  tab.resize(1000, 950)
  child = tab.bounding_box(css(".child"))
  expect not tab.bounding_boxes(css(".panel")).any(panel => panel.overlaps(child))
}

test "the bottle cap can be picked on a small phone that's on its side" {
  tab = open_course_7()
  tab.resize(568, 300)
  button = tab.bounding_box("Bottle cap")
  expect button.y + button.height <= 300.0
}

// A box around all five lanes, for her own row and each that she can aim at.
fn rows_in_play(width: Int, height: Int) -> List<BoundingBox> {
  camera = Camera { width: F64(width), height: F64(height), focus: 250 }
  List.filled_by(9, row => {
    near = camera.pixel(Point { x: 0, y: 500 * row })
    far = camera.pixel(Point { x: 0, y: 500 * row + 500 })
    BoundingBox { x: near.x, y: far.y, width: F64(width) - 2.0 * near.x, height: near.y - far.y }
  })
}

test "in a window of any shape, the panels fit, and cover neither each other nor a row in play" {
  set_time_limit(300s)

  // This closes the course, which has the longest news.
  tab = open_course_7()
  toss_beanbag(tab, 740, 1450)
  toss_beanbag(tab, 2040, 950)
  expect tab.count(css(".announcement em")) == 1
  for (width, height) in windows() {
    tab.resize(width, height)
    expect_panels_to_fit(tab, ".panel", width, height)
  }
}

fn windows() -> List<(Int, Int)> {
  [360, 568, 667, 844, 979, 980, 1280]
    .flat_map(width => [300, 390, 559, 560, 640, 950, 1200].map(height => (width, height)))
    .filter(((width, height)) => max(width, height) >= 568)
}

fn expect_panels_to_fit(tab: BrowserTab, selector: Str, width: Int, height: Int) {
  panels = tab.bounding_boxes(css(selector))
  for i, panel in panels {
    expect panel.x + panel.width <= F64(width) and panel.y + panel.height <= F64(height)
    expect not rows_in_play(width, height).any(row => row.overlaps(panel))
    expect not panels[..i].any(other => other.overlaps(panel))
  }
}

// No letter is wider than these.
const long_names: List<Text> = ["WWWWWWWWWWWW", "MMMMMMMMMMMM", "WMWMWMWMWMWM", "MWMWMWMWMWMW"]

fn is_inside(inner: BoundingBox, outer: BoundingBox) -> Bool {
  outer.x <= inner.x
    and inner.x + inner.width <= outer.x + outer.width
    and outer.y <= inner.y
    and inner.y + inner.height <= outer.y + outer.height
}

test "a match's panels fit too, with four long names, and every figure can be read" {
  set_time_limit(300s)

  // The first player's third miss has the longest verdict, and the course is closed to the second.
  tab = resume_match([m, m, m, m, m, a, shared_detour[1], p, m], names: long_names)
  expect announcement(tab)[1].ends_with("dinner.") and announcement(tab)[2].ends_with("a miss.")
  expect_a_match_to_fit(tab)
}

test "they still fit when a match plays on with a score of over 100 m" {
  set_time_limit(300s)
  run = long_match(long_names, 7)
  expect run.players.any(player => player.score() > 10_000)
  tab = resume_run(played_on(run))
  expect announcement(tab)[0] == "The match plays on"
  expect_a_match_to_fit(tab)
}

fn expect_a_match_to_fit(tab: BrowserTab) {
  for (width, height) in windows() {
    tab.resize(width, height)
    expect_panels_to_fit(tab, ".panel:not(h1)", width, height)
    board = tab.bounding_box(css(".players"))
    figures = tab.bounding_boxes(css(".name, .score, .strikes, .tosses-left"))
    expect figures.size == 16 and not tab.overflows_horizontally(css(".players"))
    for i, figure in figures {
      expect is_inside(figure, board) and figure.height >= 12.0
      expect not figures[..i].any(other => other.overlaps(figure))
    }
  }
}

test "the summaries and the question fit a phone, and leave a way between a run and a match" {
  set_time_limit(120s)
  (width, height) = each((360, 640), (568, 300), (1280, 800))
  tab = resume_match(List.filled(12, m), names: long_names)
  tab.resize(width, height)
  wait_for_summary(tab, window_width: width)
  expect not tab.overflows_horizontally(css(".summary"))
  expect not tab.overflows_horizontally(css(".standings"))
  tab.store(:local, "run/7", kept_text([m, m, m]))
  tab.click("Play alone")
  expect tab.is_visible("Replay course 7")
  expect not tab.bounding_box(css(".summary")).overlaps(tab.bounding_box("Play with friends"))
  tab.click("Play with friends")
  expect not tab.overflows_horizontally(css("dialog[open]"))
  tab.click("Replace it")
  enter_names(tab, ["Ann", "Ben", "Cy", "Di"])
  expect tab.count(css(".child")) == 4
}

test "a match's three buttons are in sight without scrolling, however long its map is" {
  set_time_limit(300s)
  run = each(match_after(List.filled(12, m), names: long_names), long_match(long_names, 7))
  (width, height) = each((360, 640), (568, 300), (844, 390), (1280, 800))
  tab = resume_run(run)
  tab.resize(width, height)
  wait_for_summary(tab, window_width: width)
  summary = tab.bounding_box(css(".summary"))
  expect summary.y + summary.height <= F64(height)
    and not tab.overflows_horizontally(css(".summary"))
  labels = ["Rematch", "Try a new course", "Play on"]
  buttons = labels.map(label => tab.bounding_box(label))
  for i, button in buttons {
    expect is_inside(button, summary) and button.height >= 30.0
    expect not tab.overflows_horizontally(labels[i])
    expect not buttons[..i].any(other => other.overlaps(button))
  }

  tab.click("Play on")
  expect tab.count(css(".summary")) == 0 and announcement(tab)[0] == "The match plays on"
}

test "the shortest solo run's distance and buttons are in sight without scrolling" {
  set_time_limit(120s)
  (width, height) = each((844, 390), (568, 300), (360, 640), (1366, 650))
  tab = resume_course_7([m, m, m])
  tab.resize(width, height)
  wait_for_summary(tab, window_width: width)
  summary = tab.bounding_box(css(".summary"))
  expect summary.y + summary.height <= F64(height)
  parts = [css(".total"), "Try a new course", "Replay course 7"].map(it => tab.bounding_box(it))
  for i, part in parts {
    expect is_inside(part, summary) and not parts[..i].any(other => other.overlaps(part))
  }
}

// The page catches up with it, since the news of that makes a summary its tallest.
fn show_summary_of(run: Run) -> BrowserTab {
  tab = if run.is_match() { resume_match([a]) } else { resume_course_7([a]) }
  store_run(tab, run)
  tab.press("space")
  wait_for_summary(tab)
  tab
}

test "every summary shows its result and its buttons in any window, and scrolls to the rest" {
  set_time_limit(300s)
  tab = show_summary_of(match each((false, false), (false, true), (true, false), (true, true)) {
    (false, false) => thrown_away(Run(7))
    (false, true) => thrown_away(run_with_detour(160))
    (true, false) => match_after(List.filled(12, m), names: long_names)
    (true, true) => long_match(long_names, 7)
  })

  for (width, height) in windows() {
    tab.resize(width, height)
    summary = tab.bounding_box(css(".summary"))
    expect summary.y + summary.height <= F64(height)
    expect not tab.overflows_horizontally(css(".summary"))
    parts = tab.bounding_boxes(css(".summary :is(.elsewhere, h2, .total, footer)"))
    for i, part in parts {
      expect is_inside(part, summary) and not parts[..i].any(other => other.overlaps(part))
    }

    expect tab.bounding_boxes(css(".summary button")).all(button => is_inside(button, summary))
  }

  // At the end of the scroll, nothing is left behind the buttons or below them.
  tab.resize(568, 300)
  tab.scroll_by(css(".summary"), 0.0, 9000.0)
  expect becomes_true(60s, () => {
    footer = tab.bounding_box(css(".summary footer"))
    tab.bounding_boxes(css(".journey svg, .summary :is(dl, small, table)"))
      .all(part => part.y + part.height <= footer.y + 1.0)
  })
}
