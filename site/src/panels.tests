// That the panels and the summaries fit the window. The scripts in test/ try larger text.
import test_tabs { BoundingBox, BrowserTab, becomes_true, css, wait }
import ./camera { Camera }
import ./grid { Point }
import ./run { Run }
import ./sway { Sway }
import ./testing/course_7 { a, m, match_after, p, played_on, run_after, shared_detour }
import ./testing/page {
  SteadyStart, announcement, enter_names, open_course_7, resume_course_7, resume_match, resume_run,
  stands_on, store_run, toss_beanbag, wait_for_summary,
}
import ./testing/robots { long_match, run_with_detour, thrown_away }

with test_tabs, Sway = SteadyStart {}

// No letter is wider than these.
const long_names: List<Text> = ["WWWWWWWWWWWW", "MMMMMMMMMMMM", "WMWMWMWMWMWM", "MWMWMWMWMWMW"]

// These are 45 windows of every shape, on each side of the layout's limits, and then four more.
fn windows() -> List<(Int, Int)> {
  every_shape = [360, 568, 667, 844, 979, 980, 1280]
    .flat_map(width => [300, 390, 559, 560, 640, 950, 1200].map(height => (width, height)))
    .filter(((width, height)) => max(width, height) >= 568)
  every_shape + [(1000, 620), (1000, 950), (1280, 800), (1366, 650)]
}

fn is_inside(inner: BoundingBox, outer: BoundingBox) -> Bool {
  outer.x <= inner.x
    and inner.x + inner.width <= outer.x + outer.width
    and outer.y <= inner.y
    and inner.y + inner.height <= outer.y + outer.height
}

fn are_apart(boxes: [BoundingBox]) -> Bool {
  for i, box in boxes {
    if boxes[..i].any(other => other.overlaps(box)) { return false }
  }

  true
}

test "only a wide window has the hopping rules, and words on New course" {
  (width, height, is_wide) = each(
    (980, 560, true),
    (1000, 999, true),
    (979, 560, false),
    (980, 559, false),
    (1000, 1000, false),
  )
  tab = open_course_7()
  tab.resize(width, height)
  expect tab.is_visible(css(".legend")) == is_wide
  expect tab.is_visible(css("[aria-label='New course'] span")) == is_wide
  expect tab.is_visible(css("[aria-label='New course'] svg"))
}

// A box around all five lanes, for her own row and each that she can aim at.
fn rows_in_play(width: Int, height: Int) -> List<BoundingBox> {
  camera = Camera { width: F64(width), height: F64(height), focus: 250 }
  List.filled_by(9, row => {
    near = camera.pixel(Point { x: 0, y: 500 * row })
    far = camera.pixel(Point { x: 0, y: 500 * row + 500 })
    BoundingBox { x: near.x, y: far.y, width: F64(width) - 2.0 * near.x, height: near.y - far.y }
  })
}

type Screen = first_turn | outer_lane | closed_course | longest_verdict | longest_score

fn open_screen(screen: Screen) -> BrowserTab {
  match screen {
    :first_turn => open_course_7()
    :outer_lane => {
      tab = open_course_7()
      toss_beanbag(tab, 1740, 1450)
      wait(1s)
      expect stands_on(tab, 4, 2)
      tab
    }
    // This has a solo run's longest news.
    :closed_course => {
      tab = open_course_7()
      toss_beanbag(tab, 740, 1450)
      toss_beanbag(tab, 2040, 950)
      expect tab.count(css(".announcement em")) == 1
      tab
    }
    // The first player has made her third miss, and the course is closed to the second.
    :longest_verdict => {
      tab = resume_match([m, m, m, m, m, a, shared_detour[1], p, m], names: long_names)
      expect announcement(tab)[1].ends_with("dinner.") and announcement(tab)[2].ends_with("a miss.")
      tab
    }
    :longest_score => {
      run = long_match(long_names, 7)
      expect run.players.any(player => player.score() > 10_000)
      tab = resume_run(played_on(run))
      expect announcement(tab)[0] == "The match plays on"
      tab
    }
  }
}

test "in any window, the panels fit, and cover neither each other, the child nor a row in play" {
  set_time_limit(300s)
  screen = Screen.all[each(0..Screen.all.size)]
  (tab, is_match) = (open_screen(screen), screen is :longest_verdict | :longest_score)
  for (width, height) in windows() {
    tab.resize(width, height)

    // A match's title can step aside, and is then only for screen readers.
    panels = tab.bounding_boxes(css(if is_match { ".panel:not(h1)" } else { ".panel" }))
    child = tab.bounding_boxes(css(".child")).last() else panic("nobody is tossing")
    in_play = rows_in_play(width, height) + [child]
    expect are_apart(panels)
    for panel in panels {
      expect panel.x + panel.width <= F64(width) and panel.y + panel.height <= F64(height)
      expect not in_play.any(part => part.overlaps(panel))
    }

    if is_match { expect_four_players_to_be_readable(tab) }
  }
}

fn expect_four_players_to_be_readable(tab: BrowserTab) {
  board = tab.bounding_box(css(".players"))
  figures = tab.bounding_boxes(css(".name, .score, .strikes, .tosses-left"))
  expect figures.size == 16 and are_apart(figures)
  expect figures.all(figure => is_inside(figure, board) and figure.height >= 12.0)
  expect not tab.overflows_horizontally(css(".players"))
}

test "on the first turn, even the squares that are out of her range are clear of the panels" {
  (width, height) = each((360, 640), (844, 390), (1000, 620))
  tab = open_course_7()
  tab.resize(width, height)
  squares = tab.bounding_boxes(css(".square"))
  expect tab.bounding_boxes(css(".panel")).all(panel => not squares.any(it => it.overlaps(panel)))
}

fn shortest_match() -> Run { match_after(List.filled(12, m), names: long_names) }

// The news that the page has caught up makes a summary its tallest.
fn catch_up_with(run: Run) -> BrowserTab {
  tab = if run.is_match() { resume_match([a]) } else { resume_course_7([a]) }
  store_run(tab, run)
  tab.press("space")
  tab
}

test "every summary shows its result and its buttons in any window, and scrolls to the rest" {
  set_time_limit(480s)
  tab = match each(0..7) {
    0 => resume_course_7([m, m, m])
    1 => resume_run(shortest_match())
    2 => resume_run(long_match(long_names, 7))
    3 => catch_up_with(thrown_away(Run(7)))
    4 => catch_up_with(thrown_away(run_with_detour(160)))
    5 => catch_up_with(shortest_match())
    else => catch_up_with(long_match(long_names, 7))
  }

  wait_for_summary(tab)
  boxed = [".summary", ".standings"].filter(it => tab.count(css(it)) == 1).map(it => css(it))
  labels = tab.texts(css(".summary button"))
  for (width, height) in windows() {
    tab.resize(width, height)
    summary = tab.bounding_box(css(".summary"))
    expect summary.y + summary.height <= F64(height)
    expect not summary.overlaps(tab.bounding_box(css(".company")))
    expect not (boxed + labels).any(target => tab.overflows_horizontally(target))
    parts = tab.bounding_boxes(css(".summary :is(.elsewhere, h2, .total, footer)"))
    expect are_apart(parts) and parts.all(part => is_inside(part, summary))
    buttons = tab.bounding_boxes(css(".summary button"))
    expect are_apart(buttons) and buttons.all(it => is_inside(it, summary) and it.height >= 30.0)
  }

  // At the end of the scroll, nothing is left behind the buttons or below them.
  tab.resize(568, 300)
  tab.scroll_by(css(".summary"), 0.0, 9000.0)
  expect becomes_true(60s, () => {
    footer = tab.bounding_box(css(".summary footer"))
    tab.bounding_boxes(css(".journey svg, .summary :is(dl, small, table)"))
      .all(part => part.y + part.height <= footer.y + 1.0)
  })
}

// In Chromium a click lands on whatever is on top, so these two fail if a button is covered.
test "Play on can be pressed on a phone or a desktop, however long the map is" {
  set_time_limit(300s)
  tab = resume_run(if each(false, true) { long_match(long_names, 7) } else { shortest_match() })
  (width, height) = each((360, 640), (568, 300), (844, 390), (1280, 800))
  tab.resize(width, height)
  wait_for_summary(tab, window_width: width)
  tab.click("Play on")
  expect tab.count(css(".summary")) == 0 and announcement(tab)[0] == "The match plays on"
}

test "on a phone or a desktop, the summaries leave a way between a run and a match" {
  set_time_limit(120s)
  (width, height) = each((360, 640), (568, 300), (1280, 800))
  tab = resume_run(shortest_match())
  store_run(tab, run_after([m, m, m]))
  tab.resize(width, height)
  wait_for_summary(tab, window_width: width)
  tab.click("Play alone")
  expect tab.is_visible("Replay course 7")
  tab.click("Play with friends")
  expect not tab.overflows_horizontally(css("dialog[open]"))
  tab.click("Replace it")
  enter_names(tab, ["Ann", "Ben", "Cy", "Di"])
  expect tab.count(css(".child")) == 4
}
