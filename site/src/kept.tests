import test_tabs { css, wait }
import ./sway { Sway }
import ./testing/course_7 { a, c, d, m, r, solo_detour }
import ./testing/page {
  SteadyStart, aim_at, announcement, best_shown, claimed, finish_turn, is_aiming, is_fresh,
  open_course_7, resume_course_7, resume_run, square, stands_on, take_turn, throw_to, toss_beanbag,
}
import ./testing/robots { run_with_detour }
import ./testing/sketch { at, beanbag_at }
import ./testing/stored { forged_text, kept_text }
import ./wording { meters }

with test_tabs, Sway = SteadyStart {}

test "a reload brings a run back, detour and all, and it plays on" {
  set_time_limit(240s)
  tab = open_course_7()
  for (from, marker) in [(at(2, 0), a), (at(1, 2), r), (at(4, 3), c)] {
    throw_to(tab, from, marker.center)
    finish_turn(tab)
  }

  expect tab.stored(:local, "run/7") == kept_text(solo_detour)
  tab.reload()
  expect tab.browser_messages().is_empty() and is_aiming(tab)
  expect claimed(tab) == "2.25 m" and tab.count(css(".miss.used")) == 1
  expect tab.count(css(".marker[data-kind=beanbag]")) == 3
    and tab.attribute(css("progress"), "value") == "37"
  expect announcement(tab)[0] == "She was stuck!" and tab.count(css("{square(1, 4)}.both")) == 1
  expect stands_on(tab, 4, 3)
    and tab.count(css(".leg.down")) == 1
    and tab.count(css(".leg.right.down")) == 1

  throw_to(tab, at(4, 3), d.center)
  var hops = 0, was_airborne = false
  while not is_aiming(tab) {
    wait(50ms)
    is_airborne = tab.count(css(".airborne")) == 1
    if is_airborne and not was_airborne { hops += 1 }
    was_airborne = is_airborne
  }

  expect hops == 7 and stands_on(tab, 2, 5)
  expect announcement(tab)[0] == "+0.50 m" and claimed(tab) == "2.75 m"
  tab.reload()
  expect claimed(tab) == "2.75 m" and tab.count(css("{square(1, 4)}.both")) == 1
}

test "a reload during a toss's flight shows that turn finished, and it counts toward the best" {
  set_time_limit(120s)
  tab = open_course_7()
  throw_to(tab, at(2, 0), a.center)
  wait(200ms)
  expect not is_aiming(tab) and best_shown(tab) == "0.00 m"
  tab.reload()
  expect stands_on(tab, 1, 2) and claimed(tab) == "1.75 m" and best_shown(tab) == "1.75 m"
  throw_to(tab, at(1, 2), r.center)
  finish_turn(tab)
  throw_to(tab, at(4, 3), c.center)
  tab.reload()
  expect tab.count(css(".miss.used")) == 1 and tab.browser_messages().is_empty()
}

test "a reload while she hops gives the same result as waiting, whatever luck the skid had" {
  set_time_limit(120s)
  (tab, other) = (open_course_7(), open_course_7())
  tab.press("3")
  aim_at(tab, 840, 1250)
  tab.press("space")
  while tab.count(css(".airborne")) == 0 { wait(50ms) }
  other.reload()
  shown = other.texts(css(".scoreboard, .announcement"))
  finish_turn(tab)
  expect tab.texts(css(".scoreboard, .announcement")) == shown
}

test "a finished run comes back as its summary, until either of its buttons forgets it" {
  set_time_limit(120s)
  tab = open_course_7()
  for _ in 0..3 {
    throw_to(tab, at(2, 0), m.center)
    finish_turn(tab)
  }

  tab.reload()
  expect tab.texts(css(".total, .standing")) == ["0.00 m", "Your best is 0.00 m."]
  tab.press_in(each("Replay course 7", "Try a new course"), "enter")
  tab.visit("/?course=7")
  expect is_fresh(tab)
}

test "three misses are kept as a run that's over, and that hasn't beaten the best" {
  set_time_limit(120s)
  tab = open_course_7()
  for _ in 0..3 { take_turn(tab, at(2, 0), m) }
  markers = List.filled(3, `{"kind":"beanbag","center":{"x":-260,"y":1750}}`).join(",")
  stored = `{"markers":[` + markers + `],"has_beaten_best":false,"is_over":true}`
  expect tab.stored(:local, "run/7") == stored and kept_text([m, m, m]) == stored
  expect tab.stored(:local, "tossed_on") == `["run/7"]`
}

test "a run that beat the best is still a new best after reloads" {
  set_time_limit(120s)
  tab = open_course_7()
  toss_beanbag(tab, 740, 1450)
  for _ in 0..3 {
    tab.reload()
    toss_beanbag(tab, -260, 350)
  }

  tab.reload()
  expect tab.texts(css(".total, .standing")) == ["1.74 m", "A new best!"]
}

test "a kept run that can't be read or played is dropped, and the best stays" {
  set_time_limit(120s)
  whole = kept_text(solo_detour)
  damaged = each(
    "{whole.first_bytes(whole.size / 2)}",
    forged_text([m, m, m, a]),
    forged_text([beanbag_at(1250, 250)]),
    forged_text([beanbag_at(1250, 100_250)]),
    forged_text([a, r, beanbag_at(Int.min_value(), Int.max_value())]),
    whole.replace("beanbag", "brick"),
  )
  tab = open_course_7()
  tab.store(:local, "best", `{"centimeters":120}`)
  tab.store(:local, "run/7", damaged)
  tab.reload()
  expect is_fresh(tab) and best_shown(tab) == "1.20 m" and tab.stored(:local, "run/7") is none
}

test "the browser asks while the last toss isn't saved, and the next save has the whole run" {
  set_time_limit(120s)
  recovers = each(false, true)
  tab = resume_course_7([a])
  tab.set_storage_full(true)
  toss_beanbag(tab, -260, 350)
  tab.set_storage_full(false)
  if recovers { tab.press("space") }
  tab.reload()
  expect tab.browser_messages().is_empty() == recovers
  expect tab.count(css(".marker")) == if recovers { 3 } else { 1 }
}

test "of two tabs on one course, the one that's behind loses nothing by tossing or leaving" {
  set_time_limit(120s)
  (tab, other) = (open_course_7(), open_course_7())
  toss_beanbag(tab, 740, 950)
  aim_at(other, -260, 350)
  other.press("space")
  toss_beanbag(tab, 740, 950)
  finish_turn(other)
  expect other.count(css(".marker")) == 1 and other.count(css(".miss.used")) == 0
  shown = tab.texts(css(".scoreboard, .announcement"))
  other.click("New course")
  other.click("Leave it")
  other.visit("/?course=7")
  expect other.count(css(".marker")) == 2
    and other.texts(css(".scoreboard, .announcement")) == shown
}

test "New course forgets a toss that's in the air, and no other course's run" {
  tab = open_course_7()
  tab.store(:local, "run/8", kept_text([a]))
  tab.press("space")
  tab.click("New course")
  tab.visit("/?course=7")
  expect is_fresh(tab) and tab.stored(:local, "run/8") == kept_text([a])
}

test "an address with no course opens the run last tossed in, until New course forgets it" {
  set_time_limit(120s)
  tab = open_course_7()
  throw_to(tab, at(2, 0), a.center)
  finish_turn(tab)
  tab.visit("/?course=8")
  expect is_fresh(tab)
  tab.visit("/")
  expect tab.address() == "/?course=7" and claimed(tab) == "1.75 m"
  tab.click("New course")
  tab.click("Leave it")
  tab.visit("/?course=7")
  expect is_fresh(tab) and best_shown(tab) == "1.75 m" and tab.browser_messages().is_empty()
}

test "an address with no course passes over runs that are finished, forgotten or damaged" {
  set_time_limit(120s)
  (tab, address) = (open_course_7(), each("/", "/?course=chalk"))
  for number in [5, 9, 3, 5, 6, 8] {
    tab.visit("/?course={number}")
    tab.press("space")
  }

  for _ in 0..3 {
    tab.visit("/?course=7")
    aim_at(tab, -260, 350)
    tab.press("space")
  }

  tab.visit(address)
  expect tab.address() == "/?course=8"
  tab.click("New course")
  tab.click("Leave it")
  tab.store(:local, "run/6", forged_text([beanbag_at(1250, 250)]))
  tab.visit(address)
  expect tab.address() == "/?course=5" and tab.attribute(css("progress"), "value") == "38"
}

test "an address with no course finds a run if the order is lost, but never a finished one" {
  tab = resume_course_7([a])
  tab.store(:local, "tossed_on", "[7")
  tab.visit("/")
  expect tab.address() == "/?course=7"
  tab.store(:local, "run/7", each(kept_text([m, m, m]), forged_text([m, m, m])))
  tab.visit("/")
  expect tab.address() != "/?course=7" and is_fresh(tab)
}

test "a run of over 160 tosses and 300 m comes back with its detour, ready for a toss" {
  set_time_limit(240s)
  run = run_with_detour(160)
  tab = resume_run(run)
  expect claimed(tab) == meters(run.player().score()) and tab.count(css(".miss.used")) == 1
  expect stands_on(tab, run.player().child.lane, run.player().child.row)
    and tab.count(css(".fresh")) == run.detour.size
  for cell, foot in run.course.squares {
    if not (0 <= cell.row - run.player().child.row <= 15) { continue }
    drawn = "{square(cell.lane, cell.row)}.{foot.name}"
    expect tab.count(
      css(if run.course.is_free(cell) { "{drawn}:not(.marked)" } else { "{drawn}.marked" })
    ) == 1
  }

  tab.press("space")
  stored = json.decode<Stored>(tab.stored(:local, "run/7") else "")
  expect stored.markers[..stored.markers.size - 1] == run.course.markers
}
