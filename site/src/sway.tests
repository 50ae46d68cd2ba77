// These have the page's own Sway, which the other page tests replace.
import test_tabs { BrowserTab, css, wait }
import ./flight { launch, swayed }
import ./grid { Point }
import ./testing/page { drawn_at, finish_turn, first_camera, open_course_7, resume_run }
import ./testing/robots { perfect_run }
import ./testing/sketch { at }

with test_tabs

test "a toss that's made at once doesn't fly just where it was pointed" {
  tab = open_course_7()
  tab.press("space")
  finish_turn(tab)

  // That was aimed along the middle of the window, and so is the next.
  expect drawn_at(tab, ".marker").x != 640.0
  expect drawn_at(tab, ".bounce").x != 640.0
}

type Beginning = page_opened | marker_reached | marker_missed | replay | new_course

// How many millimeters to the right her aim was, at a turn's first instant and at some later one.
data Look { beginning: Beginning, at_once: Int, later: Int }

fn look(tab: BrowserTab, beginning: Beginning, aim_x: Int) -> Look {
  at_once = first_camera.point_at(drawn_at(tab, ".bounce")).x - aim_x
  wait(Duration.from_ms(200 + Random.below(1400)))
  Look { beginning, at_once, later: first_camera.point_at(drawn_at(tab, ".bounce")).x - aim_x }
}

fn toss(tab: BrowserTab) {
  tab.press("space")
  finish_turn(tab)
}

// This run is quick, since she never moves. One stone stops just ahead of her, and three miss.
fn look_at_a_run(tab: BrowserTab) -> List<Look> {
  for _ in 0..9 { tab.press("down") }
  var looks: List<Look> = [look(tab, :page_opened, 1250)]
  toss(tab)
  expect tab.count(css(".miss.used")) == 0
  looks.push(look(tab, :marker_reached, 1250))
  for _ in 0..14 { tab.press("left") }
  for _ in 0..2 {
    toss(tab)
    looks.push(look(tab, :marker_missed, -150))
  }

  toss(tab)
  looks
}

test "however a turn begins, her aim is as far off at once as later, and not in a set direction" {
  set_time_limit(300s)
  tab = open_course_7()
  tab.set_frame_rate(10)
  var looks = List<Look>()
  for _ in 0..6 {
    for (button, beginning) in [
      ("Replay course 7", Beginning.replay),
      ("Try a new course", Beginning.new_course),
    ] {
      tab.visit("/?course=7")
      looks += look_at_a_run(tab)
      tab.click(button)
      looks.push(look(tab, beginning, -150))
    }
  }

  (at_once, later) = (looks.sum(it => it.at_once.abs()), looks.sum(it => it.later.abs()))
  expect 0.8 < F64(at_once) / F64(later) < 1.25
  expect looks.size / 4 < looks.count(it => it.at_once < 0) < looks.size * 3 / 4
  for beginning in Beginning.all {
    strays = looks.filter(it => it.beginning == beginning).map(it => it.at_once)
    expect Set.of(strays).size > strays.size / 2
  }
}

test "once she's tired, a stone that's tossed at once strays by about 200 mm, every way" {
  (child, aim) = (at(2, 0), Point { x: 1250, y: 2250 })
  strays = List.filled_by(200, _ => {
    at_once = swayed(:stone, child, aim, 40, RandomSway {}.starting_seconds())
    bounce = launch(:stone, child, at_once, 0).landing
    (bounce.x - aim.x, bounce.y - aim.y)
  })

  expect 170 <= strays.sum(it => it.0.abs()) / 200 <= 230 and strays.all(it => it.0.abs() <= 315)
  for (across, along) in [(-1, -1), (-1, 1), (1, -1), (1, 1)] {
    expect strays.count(it => it.0 * across > 0 and it.1 * along > 0) > 25
  }
}

test "a reload neither rests her arm nor gives the same sway again" {
  set_time_limit(120s)
  tab = resume_run(perfect_run(it => it.tosses.size == 40))
  strays = List.filled_by(20, _ => {
    tab.reload()
    first_camera.point_at(drawn_at(tab, ".bounce")).x - 1250
  })

  // At first a stone is aimed 1,200 mm ahead. It sways by up to 73 mm, or 219 once she's tired.
  expect strays.any(it => it < -146) and strays.any(it => it > 146) and Set.of(strays).size > 10
}
