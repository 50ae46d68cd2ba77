// Helpers with which page tests play the game, and read the picture back.
import test_tabs { BrowserTab, becomes_true, css, open_blank_tab }
import ../camera { Camera, Pixel }
import ../grid { Cell, Point }
import ../marker { Marker }
import ../run { Run }
import ../sway { Sway }
import ./course_7 { c, match_after, run_after, two_names }
import ./ruler { Lens, numbers_in }
import ./sketch { beanbag_at }
import ./stored { text_of }

// With this, a toss that's made at once flies just where it was pointed.
pub data SteadyStart {}

pub SteadyStart is Sway {
  fn starting_seconds(self) -> F64 { 0.0 }
}

pub fn open_course_7() -> BrowserTab {
  tab = open_blank_tab()
  tab.resize(1280, 800)
  tab.set_frame_rate(20)

  // Only Chromium can play sound, and the simulated browser is much quicker.
  tab.store(:local, "muted", "true")
  tab.visit("/?course=7")
  tab
}

pub fn store_run(tab: BrowserTab, run: Run, course: Int = 7) {
  tab.store(:local, if run.is_match() { "match/{course}" } else { "run/{course}" }, text_of(run))
}

// A tab that has opened this run or match from what's kept.
pub fn resume_run(run: Run, course: Int = 7) -> BrowserTab {
  tab = open_course_7()
  store_run(tab, run, course: course)
  tab.visit(if run.is_match() { "/?match={course}" } else { "/?course={course}" })
  tab
}

pub fn resume_course_7(markers: [Marker]) -> BrowserTab { resume_run(run_after(markers)) }

pub fn resume_match(
  markers: [Marker],
  names: List<Text> = two_names,
  played_on_after: List<Int> = [],
) -> BrowserTab {
  resume_run(match_after(markers, names: names, played_on_after: played_on_after))
}

pub const first_camera = Camera { width: 1280.0, height: 800.0, focus: 250 }

pub fn is_aiming(tab: BrowserTab) -> Bool { tab.count(css(".aim")) == 1 }

pub fn finish_turn(tab: BrowserTab) {
  expect becomes_true(20s, () => tab.count(css(".announcement p")) == 1)
}

// The pixel that an element's transform moves it to.
pub fn drawn_at(tab: BrowserTab, selector: Str) -> Pixel {
  transform = tab.attribute(css(selector), "transform") else panic("it has no transform")
  numbers =
    transform.cut(')').0.replace("translate(", "").words().filter_map(word => word.to_float())
  Pixel { x: numbers[0], y: numbers[1] }
}

pub fn square(lane: Int, row: Int) -> Text { ".square[data-cell='{lane},{row}']" }

pub fn stands_on(tab: BrowserTab, lane: Int, row: Int) -> Bool {
  drawn_at(tab, ".child") == drawn_at(tab, "{square(lane, row)} > g")
}

// The camera follows her, so y is as if she were still on the first square.
pub fn point_at_ground(tab: BrowserTab, x: Int, y: Int) {
  pixel = first_camera.pixel(Point { x, y })
  tab.point_at(css(".scene"), pixel.x, pixel.y)
}

// Aims with the keys, in steps of 100 mm from the nearest corner on the left. So x has to end in
// 40, and the distance ahead of her in 50.
pub fn aim_at(tab: BrowserTab, x: Int, ahead: Int) {
  for _ in 0..31 { tab.press("left") }
  for _ in 0..24 { tab.press("down") }
  for _ in 0..(x + 260) / 100 { tab.press("right") }
  for _ in 0..(ahead - 350) / 100 { tab.press("up") }
}

// A beanbag always slides on by 3%, so a test can work out just where it will stop.
pub fn toss_beanbag(tab: BrowserTab, x: Int, ahead: Int) {
  tab.press("1")
  aim_at(tab, x, ahead)
  tab.press("space")
  finish_turn(tab)
}

pub fn announcement(tab: BrowserTab) -> List<Text> { tab.texts(css(".announcement p > *")) }

pub fn claimed(tab: BrowserTab) -> Text { tab.texts(css(".claimed dd"))[0] }

// Whether it shows a solo run that's waiting for its first toss.
pub fn is_fresh(tab: BrowserTab) -> Bool {
  claimed(tab) == "0.00 m"
    and tab.count(css(".marker, .miss.used")) == 0
    and stands_on(tab, 2, 0)
    and is_aiming(tab)
}

pub fn best_shown(tab: BrowserTab) -> Text { tab.texts(css(".best dd"))[0] }

// Points so that a beanbag will stop exactly here, and lets it go. The turn is left to play out.
pub fn throw_to(tab: BrowserTab, from: Cell, rest: Point) {
  start = from.center()
  flown =
    [rest.x - start.x, rest.y - start.y].map(it => it.clamp(-1, 1) * (it.abs() * 100).ceil_div(103))
  tab.press("1")
  point_at_ground(tab, start.x + flown[0], 250 + flown[1])
  tab.press("space")
}

// Each player's name, score, misses and tosses left. Whoever's turn it is has a star.
pub fn scoreboard(tab: BrowserTab) -> List<Text> {
  List.filled_by(tab.count(css(".players li")), seat => {
    row = ".players li:nth-child({seat + 1})"
    star = if tab.count(css("{row}[aria-current=true]")) == 1 { "*" } else { "" }
    figures = tab.texts(css("{row} .name, {row} .score")).join(" ")
    left = tab.texts(css("{row} .tosses-left"))[0].replace(" tosses left", "")
    "{star}{figures}, {tab.count(css("{row} .miss.used"))} missed, {left} left"
  })
}

// Plays a match's turn through to when the next can be taken.
pub fn take_turn(tab: BrowserTab, from: Cell, marker: Marker) {
  throw_to(tab, from, marker.center)
  expect becomes_true(20s, () => tab.count(css(".aim, .summary")) == 1)
}

pub fn child_in(color: Str) -> Text { ".child[data-color={color}]" }

// In a match she's off to one side of the middle, but less than 200 mm.
pub fn has_a_spot_on(tab: BrowserTab, color: Str, lane: Int, row: Int) -> Bool {
  (child, middle) = (drawn_at(tab, child_in(color)), drawn_at(tab, "{square(lane, row)} > g"))
  scale = numbers_in(tab, "{square(lane, row)} > g", "transform")[2]
  child.y == middle.y and (child.x - middle.x).abs() < 200.0 * scale
}

// Answers "Who's playing?".
pub fn enter_names(tab: BrowserTab, names: [Str]) {
  tab.click("{names.size} players")
  for seat, name in names { tab.type("Player {seat + 1}'s name", name) }
  tab.click("Start the match")
}

// A summary's parts move until it has popped up to its full width, in a window that's this wide.
pub fn wait_for_summary(tab: BrowserTab, window_width: Int = 1280) {
  full_width = F64(min(window_width - 16, 704))
  expect becomes_true(60s, () => tab.bounding_box(css(".summary")).width >= full_width)
}

// A match's summary: its heading, and then each row of its ranking.
pub fn results(tab: BrowserTab) -> List<Text> {
  tab.texts(css(".summary h2")) + tab.texts(css(".summary td")).chunks(4).map(row => row.join(" "))
}

// She stands just behind a beanbag, and aims at the square for both feet that's two beyond it.
pub fn aim_past_a_beanbag(lens: Lens) -> BrowserTab {
  tab = resume_course_7([beanbag_at(1750, 1750), beanbag_at(2250, 2900), c])
  tab.resize(lens.width, lens.height)
  expect stands_on(tab, 3, 5) and claimed(tab) == "0.35 m"
  tab.press("1")
  aim_at(tab, 1740, 1450)
  tab
}
