import test_tabs { css, role, wait }
import ./sway { Sway }
import ./testing/course_7 { a, both_go_in, shared_detour }
import ./testing/page {
  SteadyStart, claimed, enter_names, is_aiming, open_course_7, results, resume_course_7,
  resume_match, scoreboard,
}
import ./testing/stored { kept_match_text }

with test_tabs, Sway = SteadyStart {}

test "a match starts afresh on the current course, with the names as they're tidied" {
  tab = resume_course_7([a])
  tab.click("Play with friends")
  enter_names(tab, [" Ann ", "", "Cy"])
  expect scoreboard(tab) == [
    "*Ann 0.00 m, 0 missed, 10 left",
    "Player 2 0.00 m, 0 missed, 10 left",
    "Cy 0.00 m, 0 missed, 10 left",
  ]
  expect tab.address() == "/?match=7" and tab.count(css(".marker")) == 0 and is_aiming(tab)
  tab.press("space")
  expect not is_aiming(tab)
}

test "names that are refused get a reason, and can be put right" {
  (first, second, reason) = each(
    ("Ann", "ann", "Two players are called Ann. Give each her own name."),
    ("Player 2", "", "Two players are called Player 2. Give each her own name."),
    ("Ann", "Bartholomew J", "Player 2's name is too long. It can have up to 12 characters."),
  )
  tab = open_course_7()
  tab.click("Play with friends")
  enter_names(tab, [first, second])
  expect tab.texts(role(:alert)) == [reason] and scoreboard(tab).is_empty()
  tab.type("Player 2's name", "Ben")
  tab.press("enter")
  expect scoreboard(tab).size == 2
}

test "a name whose field was taken away doesn't play, and keys in a field don't toss" {
  tab = open_course_7()
  tab.click("Play with friends")
  tab.click("3 players")
  tab.type("Player 3's name", "Ann")
  tab.press_in("Player 3's name", "space")
  enter_names(tab, ["Ann", "Ben"])
  expect scoreboard(tab).size == 2 and tab.stored(:local, "run/7") is none
}

test "a match's address asks who's playing until it's answered, and else gives the solo run" {
  tab = resume_course_7([a])
  tab.visit("/?match=7")
  tab.reload()
  expect tab.is_visible("Who's playing?") and tab.address() == "/?match=7"
  tab.press("escape")
  expect claimed(tab) == "1.75 m" and tab.address() == "/?course=7"
}

test "a kept match is only replaced once the new one starts" {
  tab = resume_match(shared_detour)
  tab.click("Play alone")
  tab.click("Play with friends")
  tab.click("Replace it")
  tab.click("Cancel")
  expect tab.stored(:local, "match/7") == kept_match_text(shared_detour)
  tab.click("Play with friends")
  tab.click("Replace it")
  enter_names(tab, ["Cy", "Di"])
  expect scoreboard(tab)[0] == "*Cy 0.00 m, 0 missed, 10 left"
  expect tab.stored(:local, "match/7") is none
}

test "Play alone keeps a toss that's in the air, and none of that turn plays on in the solo run" {
  tab = resume_match([])
  tab.press("space")
  tab.click("Play alone")
  wait(5s)
  expect claimed(tab) == "0.00 m" and tab.count(css(".marker")) == 0 and is_aiming(tab)
  tab.visit("/?match=7")
  expect scoreboard(tab)[0].ends_with("9 left") and scoreboard(tab)[1].starts_with("*Ben")
}

test "a kept match that has ended is called finished, and continues as its summary" {
  tab = resume_match(both_go_in)
  for button in ["Play alone", "Play with friends"] { tab.click(button) }
  expect tab.texts(css(".who-plays :is(h2, p)"))
    == ["Course 7 has a finished match", "Ann has 1.75 m. Ben has 0.00 m."]
  tab.click("Continue it")
  expect tab.address() == "/?match=7" and results(tab)[0] == "Ann wins!"
  expect tab.texts(css(".summary button")) == ["Rematch", "Try a new course", "Play on"]
}
