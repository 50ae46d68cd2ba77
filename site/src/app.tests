import test_tabs { BrowserTab, becomes_true, css, open_tab, wait }
import ./run { Run }
import ./sway { Sway }
import ./testing/course_7 { three_names }
import ./testing/page {
  SteadyStart, aim_at, announcement, claimed, finish_turn, is_aiming, open_course_7, resume_match,
  square, stands_on, toss_beanbag,
}

with test_tabs, Sway = SteadyStart {}

test "every square up to the horizon is drawn for its own foot" {
  tab = open_tab("/?course=7")
  squares = Run(7).course.squares
  expect tab.count(css(".square")) == squares.count((cell, _) => cell.row <= 15)
  for cell, foot in squares {
    if cell.row > 15 { continue }
    expect tab.count(css(".square.{foot.name}[data-cell='{cell.lane},{cell.row}']")) == 1
  }
}

test "clean landings add up" {
  set_time_limit(120s)
  tab = open_course_7()
  expect claimed(tab) == "0.00 m" and announcement(tab)[0] == "Toss a marker into a square"

  // She stands 250 mm along, so this stops at 250 + 1450 * 1.03.
  toss_beanbag(tab, 740, 1450)
  expect claimed(tab) == "1.74 m" and announcement(tab) == ["+1.74 m", "A clean landing."]
  expect stands_on(tab, 1, 2)
  toss_beanbag(tab, 1240, 1550)
  expect claimed(tab) == "2.84 m" and announcement(tab)[0] == "+1.10 m"
  expect tab.count(css(".marker")) == 2 and tab.count(css(".miss.used")) == 0
  expect tab.attribute(css("progress"), "value") == "38"
}

// The square that she's drawn on, and the feet that she has on the ground.
fn footing(tab: BrowserTab) -> Text {
  drawn = Run(7).course.squares
    .keys()
    .filter(it => it.row <= 6 and tab.count(css(square(it.lane, it.row))) == 1)
  cell = drawn.first_where(it => stands_on(tab, it.lane, it.row)) else return "between squares"
  feet = ["left", "right"].filter(side => tab.count(css(".leg.{side}.down")) == 1)
  "{cell.lane},{cell.row} {feet.join("+")}"
}

test "she's drawn landing on each square of her route, with that square's foot" {
  set_time_limit(120s)
  tab = open_course_7()
  toss_beanbag(tab, 740, 1450)
  aim_at(tab, 1240, 1450)
  tab.press("space")
  var landings: List<Text> = [footing(tab)]
  while becomes_true(2s, () => tab.count(css(".airborne")) == 1) {
    while tab.count(css(".airborne")) == 1 { wait(50ms) }
    landings.push(footing(tab))
  }

  // The first beanbag has closed the left branch, so she goes back and up the right one.
  expect landings == [
    "1,2 left+right", "1,1 left+right", "2,0 left+right", "3,1 right",
    "4,2 right", "4,3 right", "4,4 right", "3,5 left+right",
  ]
  toss_beanbag(tab, 1740, 950)
  expect footing(tab) == "3,6 left"
}

test "a marker on a line scores nothing, and crosses out both squares" {
  tab = open_course_7()
  toss_beanbag(tab, 740, 1250)
  expect announcement(tab) == ["On the line", "It's touching chalk, so it scores nothing."]
  expect claimed(tab) == "0.00 m" and tab.count(css(".miss.used")) == 0
  expect tab.count(css("{square(1, 2)}.marked, {square(1, 3)}.marked")) == 2
}

test "a marker on bare sidewalk scores nothing, and is a miss only if she can't get beside it" {
  tab = open_course_7()
  toss_beanbag(tab, 1240, 950)
  expect announcement(tab)[0] == "Off the course" and tab.count(css(".miss.used")) == 0
  toss_beanbag(tab, -260, 950)
  expect announcement(tab) == ["Unreachable!", "No hopping route got there. That's miss 1 of 3."]
  expect claimed(tab) == "0.00 m" and tab.count(css(".miss.used")) == 1
}

test "Space tosses the marker that was just picked, and holding it down tosses only one" {
  tab = open_course_7()
  tab.click("Bottle cap")
  expect tab.attribute("Bottle cap", "aria-pressed") == "true"
  tab.key_down("space")

  // Picking another doesn't change the one that's in the air.
  tab.click("Beanbag")
  finish_turn(tab)
  tab.key_repeat("space")
  expect is_aiming(tab) and tab.attribute(css(".marker"), "data-kind") == "cap"
}

test "Space presses a button that has the focus, and doesn't toss" {
  tab = open_course_7()
  tab.press_in("Beanbag", "space")
  expect is_aiming(tab) and tab.attribute("Beanbag", "aria-pressed") == "true"
}

test "a marker that closes the course fades what's beyond it, and a miss earns a detour" {
  set_time_limit(120s)
  tab = open_course_7()
  toss_beanbag(tab, 740, 1450)
  expect tab.count(css("{square(3, 5)}.reachable")) == 1
  toss_beanbag(tab, 2240, 950)
  expect announcement(tab)[2] == "The way ahead is closed. A detour will cost you a miss."
  expect tab.count(css("{square(3, 5)}.cut_off")) == 1

  // This lands cleanly in a square, but she can't get there.
  toss_beanbag(tab, 1740, 1450)
  expect announcement(tab)[0] == "She was stuck!"
    and claimed(tab) == "2.22 m"
    and stands_on(tab, 4, 3)
  expect announcement(tab)[2] == "So she has chalked a detour."
  expect tab.count(css(".fresh")) == 1 and tab.count(css("{square(3, 5)}.reachable")) == 1
}

test "a marker isn't called unreachable while a route to it is drawn" {
  set_time_limit(120s)
  tab = open_course_7()
  toss_beanbag(tab, 740, 1450)
  toss_beanbag(tab, 2240, 950)
  toss_beanbag(tab, 1740, 1450)

  // She's still aiming at the marker that she missed, and her detour now leads there.
  expect tab.count(css(".route")) == 1 and tab.count(css(".miss.used")) == 1
  expect not tab.is_visible("Unreachable!")
}

test "the keys do nothing behind the rules, and work again once those are closed" {
  tab = open_course_7()
  tab.click("How to play")
  tab.press("space")
  expect tab.is_visible("Got it")
  tab.click("Got it")
  expect is_aiming(tab)
  tab.press("space")
  expect not is_aiming(tab)
}

test "with one miss left, the page doesn't promise a detour" {
  set_time_limit(120s)
  tab = open_course_7()
  for _ in 0..2 { toss_beanbag(tab, -260, 350) }
  toss_beanbag(tab, 740, 1450)
  toss_beanbag(tab, 2240, 950)
  expect announcement(tab)[2] == "The way ahead is closed. Claim what's left!"
  expect tab.texts(css(".callout")) == [announcement(tab)[0]]
}

test "random clicks and keys break nothing" {
  set_time_limit(120s)
  open_course_7().run_random_steps(60)
}

test "random clicks and keys break nothing in a match" {
  set_time_limit(120s)
  resume_match([], names: three_names).run_random_steps(60)
}

test "How to play explains a match" {
  tab = open_course_7()
  tab.click("How to play")
  expect tab.is_visible("Playing with friends") and tab.has_text(css(".help"), "ten tosses each")
  expect tab.has_text(css(".help"), "Play on")
}
