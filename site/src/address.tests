// Which run or match an address opens, and what the address then becomes.
import test_tabs { open_tab }
import ./sway { Sway }
import ./testing/course_7 { a, p, run_after }
import ./testing/page { SteadyStart, claimed, is_aiming, is_fresh, resume_course_7, store_run }

with test_tabs, Sway = SteadyStart {}

test "a page with no course or a garbled one picks its own, and puts it in the address" {
  tab = open_tab(each("/", "/?course=chalk"))
  expect tab.address().strip_prefix("/?course=")?.to_int() is not none and is_aiming(tab)
}

test "an address that names a kept course in another way opens it, and is then put plainly" {
  set_time_limit(120s)
  tab = resume_course_7([a])

  // An address that was taken to have no course would open this one.
  if each(false, true) {
    store_run(tab, run_after([p]), course: 8)
    tab.store(:local, "tossed_on", `["run/7","run/8"]`)
  }

  tab.visit(each("/?course=007", "/?match=chalk&course=7"))
  expect claimed(tab) == "1.75 m" and tab.address() == "/?course=7"
}

test "a course's number can be zero or negative" {
  (tab, address) = (resume_course_7([a]), each("/?course=0", "/?course=-3"))
  tab.visit(address)
  expect tab.address() == address and is_fresh(tab)
}

test "an address with both a course and a match is the match's" {
  tab = resume_course_7([a])
  tab.visit("/?course=7&match=9")
  expect tab.is_visible("Who's playing?")
  tab.click("Cancel")
  expect tab.address() == "/?course=9" and is_fresh(tab)
}
