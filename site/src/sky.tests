import test_tabs { BrowserTab, css }
import ./testing/other_courses { match_on_346 }
import ./testing/page { resume_run, scoreboard }

with test_tabs

fn is_at_hour(tab: BrowserTab, hour: Hour) -> Bool { tab.count(css("main.{hour.name}")) == 1 }

test "the sky goes by the farthest marker that any child has reached, whether or not it scored" {
  expect is_at_hour(resume_run(match_on_346(tosses: 15), course: 346), :noon)

  // Ben's next toss stops 14.00 m along.
  later = resume_run(match_on_346(tosses: 16), course: 346)
  expect is_at_hour(later, :afternoon) and scoreboard(later)[1].contains("Ben 1.99 m")

  ended = resume_run(match_on_346(), course: 346)
  ended.click("Play on")
  expect is_at_hour(ended, :afternoon) and scoreboard(ended)[0].starts_with("*Ann")
}
