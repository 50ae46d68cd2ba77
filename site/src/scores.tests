import test_tabs { css }
import ./testing/course_7 { ann_goes_in, shared_detour }
import ./testing/page { announcement, resume_match, scoreboard }

with test_tabs

test "the scoreboard has everyone's figures and whose turn it is, and the verdict says whose toss" {
  tab = resume_match(shared_detour[..3])
  expect scoreboard(tab) == ["Ann 1.75 m, 1 missed, 8 left", "*Ben 1.25 m, 0 missed, 9 left"]
  expect announcement(tab)[0] == "Ann's toss: She was stuck!"
    and announcement(tab)[2] == "Ben's turn."
  expect tab.count(css(".scoreboard")) == 0
}

test "a player who has gone in has no tosses left, and at the end it's nobody's turn" {
  expect scoreboard(resume_match(ann_goes_in[..8]))
    == ["Ann 1.75 m, 3 missed, 0 left", "*Ben 1.25 m, 0 missed, 6 left"]
  expect scoreboard(resume_match(ann_goes_in))
    == ["Ann 1.75 m, 3 missed, 0 left", "Ben 1.25 m, 3 missed, 0 left"]
}
