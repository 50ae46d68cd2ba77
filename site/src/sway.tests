// These have the page's own Sway, which the other page tests replace.
import test_tabs { BrowserTab, css, wait }
import ./player { drawn_at, finish_turn, first_camera, open_course_7 }

with test_tabs

test "a toss that's made at once doesn't fly just where it was pointed" {
  tab = open_course_7()
  tab.press("space")
  finish_turn(tab)

  // That was aimed along the middle of the window, and so is the next.
  expect drawn_at(tab, ".marker").x != 640.0
  expect drawn_at(tab, ".bounce").x != 640.0
}

type Beginning = page_opened | marker_reached | marker_missed | replay | new_course

// How many millimeters to the right her aim was, at a turn's first instant and at some later one.
data Look { beginning: Beginning, at_once: Int, later: Int }

fn look(tab: BrowserTab, beginning: Beginning, aim_x: Int) -> Look {
  at_once = first_camera.point_at(drawn_at(tab, ".bounce")).x - aim_x
  wait(Duration.from_ms(200 + Random.below(1400)))
  Look { beginning, at_once, later: first_camera.point_at(drawn_at(tab, ".bounce")).x - aim_x }
}

fn toss(tab: BrowserTab) {
  tab.press("space")
  finish_turn(tab)
}

// This run is quick, since she never moves. One stone stops just ahead of her, and three miss.
fn look_at_a_run(tab: BrowserTab) -> List<Look> {
  for _ in 0..9 { tab.press("down") }
  var looks: List<Look> = [look(tab, :page_opened, 1250)]
  toss(tab)
  expect tab.count(css(".miss.used")) == 0
  looks.push(look(tab, :marker_reached, 1250))
  for _ in 0..14 { tab.press("left") }
  for _ in 0..2 {
    toss(tab)
    looks.push(look(tab, :marker_missed, -150))
  }

  toss(tab)
  looks
}

test "however a turn begins, her aim is as far off at once as later, and not in a set direction" {
  set_time_limit(300s)
  tab = open_course_7()
  tab.set_frame_rate(10)
  var looks = List<Look>()
  for _ in 0..6 {
    for (button, beginning) in [
      ("Replay course 7", Beginning.replay),
      ("Try a new course", Beginning.new_course),
    ] {
      tab.visit("/?course=7")
      looks += look_at_a_run(tab)
      tab.click(button)
      looks.push(look(tab, beginning, -150))
    }
  }

  (at_once, later) = (looks.sum(it => it.at_once.abs()), looks.sum(it => it.later.abs()))
  expect 0.8 < F64(at_once) / F64(later) < 1.25
  expect looks.size / 4 < looks.count(it => it.at_once < 0) < looks.size * 3 / 4
  for beginning in Beginning.all {
    strays = looks.filter(it => it.beginning == beginning).map(it => it.at_once)
    expect Set.of(strays).size > strays.size / 2
  }
}
