import test_tabs { css }
import ./matches { a, ann_goes_in, p }
import ./player {
  SteadyStart, best_shown, kept_match_text, kept_text, open_course_7, resume_match, throw_to,
}
import ./sketch { at }
import ./sway { Sway }

with test_tabs, Sway = SteadyStart {}

test "a match is kept at each toss, a caught one too, and apart from the solo run and the best" {
  tab = resume_match([a])
  tab.store(:local, "run/7", kept_text([p]))
  throw_to(tab, at(2, 0), p.center)
  expect tab.stored(:local, "match/7") == kept_match_text([a, p])
  tab.reload()
  expect tab.address() == "/?match=7" and tab.count(css(".marker")) == 1
  expect tab.browser_messages().is_empty() and tab.stored(:local, "best") is none
  tab.visit("/?course=7")
  expect best_shown(tab) == "1.25 m" and tab.stored(:local, "run/7") == kept_text([p])
}

test "an address with no course opens whichever unfinished run or match was last tossed in" {
  set_time_limit(120s)
  (tab, no_course) = (resume_match([a]), each("/", "/?match=chalk"))
  for address in ["/?match=7", "/?course=7", "/?course=8", "/?match=7"] {
    tab.visit(address)
    tab.press("space")
    tab.visit(no_course)
    expect tab.address() == address
  }

  tab.store(:local, "match/7", kept_match_text(ann_goes_in))
  tab.visit("/")
  expect tab.address() == "/?course=8"
}

test "runs that were kept before there were matches stay in their order" {
  tab = resume_match([a])
  for number in [5, 6, 9] { tab.store(:local, "run/{number}", kept_text([a])) }
  tab.store(:local, "tossed_on", "[9,5,6]")
  tab.visit("/")
  expect tab.address() == "/?course=6"
  tab.visit("/?match=7")
  tab.press("space")
  expect tab.stored(:local, "tossed_on") == `["run/9","run/5","run/6","match/7"]`
}
