import test_tabs { BrowserTab, css, wait }
import ./sway { Sway }
import ./testing/course_7 {
  a, ann_carries_on, ann_goes_in, both_go_in, five_rounds, m, p, q, shared_detour, ten_rounds,
  two_names,
}
import ./testing/page {
  SteadyStart, announcement, best_shown, claimed, enter_names, has_a_spot_on, is_aiming,
  open_course_7, resume_match, scoreboard, take_turn, throw_to, toss_beanbag,
}
import ./testing/sketch { at, beanbag_at }
import ./testing/stored { forged_text, kept_match_text, kept_text }

with test_tabs, Sway = SteadyStart {}

test "a match is kept at each toss, a caught one too, and apart from the solo run and the best" {
  tab = resume_match([a])
  tab.store(:local, "run/7", kept_text([p]))
  throw_to(tab, at(2, 0), p.center)
  expect tab.stored(:local, "match/7") == kept_match_text([a, p])
  tab.reload()
  expect tab.address() == "/?match=7" and tab.count(css(".marker")) == 1
  expect tab.browser_messages().is_empty() and tab.stored(:local, "best") is none
  tab.visit("/?course=7")
  expect best_shown(tab) == "1.25 m" and tab.stored(:local, "run/7") == kept_text([p])
}

test "an address with no course opens whichever unfinished run or match was last tossed in" {
  set_time_limit(120s)
  (tab, no_course) = (resume_match([a]), each("/", "/?match=chalk"))
  for address in ["/?match=7", "/?course=7", "/?course=8", "/?match=7"] {
    tab.visit(address)
    tab.press("space")
    tab.visit(no_course)
    expect tab.address() == address
  }

  finished = each(kept_match_text(ann_goes_in), forged_text(ann_goes_in, names: two_names))
  tab.store(:local, "match/7", finished)
  tab.visit("/")
  expect tab.address() == "/?course=8"
}

test "runs that were kept before there were matches stay in their order" {
  tab = resume_match([a])
  for number in [5, 6, 9] { tab.store(:local, "run/{number}", kept_text([a])) }
  tab.store(:local, "tossed_on", "[9,5,6]")
  tab.visit("/")
  expect tab.address() == "/?course=6"
  tab.visit("/?match=7")
  tab.press("space")
  expect tab.stored(:local, "tossed_on") == `["run/9","run/5","run/6","match/7"]`
}

fn is_after_the_shared_detour(tab: BrowserTab) -> Bool {
  scoreboard(tab) == ["*Ann 1.75 m, 1 missed, 8 left", "Ben 2.25 m, 0 missed, 8 left"]
    and announcement(tab)[0] == "Ben's toss: +1.00 m"
    and has_a_spot_on(tab, "orange", 1, 2)
    and has_a_spot_on(tab, "blue", 1, 4)
    and tab.count(css(".marker")) == 4
    and is_aiming(tab)
}

test "a match outlasts a reload in mid-toss, and a visit to the solo run" {
  set_time_limit(240s)
  tab = open_course_7()
  take_turn(tab, at(2, 0), beanbag_at(2250, 1250))
  tab.click("Play with friends")
  enter_names(tab, ["Ann", "Ben"])
  expect tab.count(css(".marker")) == 0
  for i, from in [at(2, 0), at(2, 0), at(1, 2)] { take_turn(tab, from, shared_detour[i]) }
  throw_to(tab, at(3, 1), shared_detour[3].center)
  wait(200ms)
  tab.reload()
  expect tab.browser_messages().is_empty() and is_after_the_shared_detour(tab)
  tab.visit("/")
  expect tab.address() == "/?match=7" and is_after_the_shared_detour(tab)
  tab.click("Play alone")
  expect claimed(tab) == "1.25 m" and best_shown(tab) == "1.25 m"
  expect tab.count(css(".marker")) == 1 and tab.address() == "/?course=7"
  tab.click("Play with friends")
  expect tab.is_visible("Ann has 1.75 m. Ben has 2.25 m.")
  tab.click("Continue it")
  expect tab.address() == "/?match=7" and is_after_the_shared_detour(tab)
}

test "a kept match that can't be read or played is dropped, and the solo run and the best stay" {
  set_time_limit(120s)
  whole = kept_match_text(shared_detour)
  damaged = each(
    "{whole.first_bytes(whole.size / 2)}",
    kept_match_text([a], names: ["Ann", "Ben", "Cy", "Di"])
      .replace(`"violet"}`, `"violet"},{"name":"Eve","color":"blue"}`),
    forged_text(ann_goes_in + [m], names: two_names),
    forged_text([a, beanbag_at(1250, 2750)], names: two_names),
    forged_text([a], names: two_names, played_on_after: [1]),
    forged_text(ten_rounds(m, q) + five_rounds + [a], names: two_names, played_on_after: [20]),
    forged_text([a], names: some(["Ann"])),
    forged_text([], names: some([])),
    forged_text([a], names: some(["Ann", "ann"])),
    kept_text([a]),
  )
  tab = open_course_7()
  tab.store(:local, "best", `{"centimeters":120}`)
  tab.store(:local, "run/7", kept_text([p]))
  tab.store(:local, "match/7", damaged)
  tab.visit("/?match=7")
  expect tab.is_visible("Who's playing?") and tab.stored(:local, "match/7") is none
  expect tab.stored(:local, "run/7") == kept_text([p]) and best_shown(tab) == "1.20 m"
}

test "a match that has played on comes back, and is kept with that at each toss" {
  tab = resume_match(both_go_in + ann_carries_on[..2], played_on_after: [7])
  expect scoreboard(tab) == ["*Ann 1.75 m, 0 missed, 4 left", "Ben 0.00 m, 0 missed, 4 left"]
  throw_to(tab, at(1, 2), ann_carries_on[2].center)
  expect tab.stored(:local, "match/7")
    == kept_match_text(both_go_in + ann_carries_on, played_on_after: [7])
}

test "a kept solo run that played on is dropped" {
  tab = open_course_7()
  tab.store(:local, "run/7", forged_text([m, m, m], played_on_after: [3]))
  tab.reload()
  expect tab.stored(:local, "run/7") is none and tab.count(css(".marker")) == 0
}

test "going between a run and a match asks first, only if the last toss couldn't be saved" {
  set_time_limit(120s)
  tab = open_course_7()
  tab.set_storage_full(true)
  toss_beanbag(tab, 740, 1450)
  tab.click("Play with friends")
  tab.click("Leave it")
  tab.click("Cancel")
  expect claimed(tab) == "1.74 m" and tab.browser_messages().is_empty()
  tab.click("Play with friends")
  tab.click("Leave it")
  enter_names(tab, ["Ann", "Ben"])
  expect tab.address() == "/?match=7" and tab.browser_messages().is_empty()
  tab.press("space")
  tab.click("Play alone")
  expect tab.is_visible("Leave this match?")
  tab.click("Keep hopping")
  tab.reload()
  expect tab.browser_messages() == ["Leave site?"]
}
