import test_tabs { BrowserTab, css }
import ./testing/course_7 { m, run_after }
import ./testing/other_courses { match_on_346, run_on_1006 }
import ./testing/page { results, resume_run }
import ./testing/robots { run_with_detour, thrown_away }
import ./testing/ruler { numbers_in }
import ./testing/sketch { beanbag_at }

with test_tabs

// The strips have to follow on from each other, from the start. This is where the last one ends.
fn length_of_map(tab: BrowserTab) -> F64 {
  var end = 0.0
  for strip in 1..=tab.count(css(".journey svg")) {
    box = numbers_in(tab, ".journey svg:nth-child({strip})", "viewBox")
    expect box[0] == end
    end += box[2]
  }

  end
}

test "the map has the whole trail and dot of a child who ends beyond every marker" {
  tab = resume_run(match_on_346(), course: 346)
  expect results(tab)[0] == "Ben wins!" and results(tab)[1].starts_with("1 Ben 1.99 m")

  // He's in lane 3, row 33, and his dot's radius is 145 with its edge.
  expect tab.attribute(css(".trail:last-child circle"), "transform") == "translate(16750,1868)"
  expect length_of_map(tab) >= 16750.0 + 145.0
  trail = numbers_in(tab, ".trail:last-child polyline", "points").chunks(2).map(point => point[0])
  expect trail.all(along => along + 40.0 <= length_of_map(tab))
}

test "a solo run's map has all of a route that passes its marker and doubles back" {
  tab = resume_run(run_on_1006(), course: 1006)
  trail = numbers_in(tab, ".journey polyline", "points").chunks(2).map(point => point[0])
  expect trail.has(16250.0) and trail.all(along => along + 40.0 <= length_of_map(tab))
}

test "every marker is inside the map with its ring, at either verge and on a map of many strips" {
  set_time_limit(240s)
  run = if each(false, true) {
    thrown_away(run_with_detour(160))
  } else {
    run_after([beanbag_at(2760, 1750), m, m, m])
  }

  tab = resume_run(run)
  (strip, length, ring) = (".journey svg:last-child", length_of_map(tab), 376.0)
  box = numbers_in(tab, strip, "viewBox")
  expect tab.count(css("{strip} > g")) == run.tosses.size
  for i in 1..=run.tosses.size {
    place = numbers_in(tab, "{strip} > g:nth-of-type({i})", "transform")
    expect ring <= place[0] <= length - ring and box[1] + ring <= place[1] <= box[1] + box[3] - ring
  }
}
