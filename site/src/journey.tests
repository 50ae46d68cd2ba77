import test_tabs { BrowserTab, css }
import ./marker { Kind, Marker }
import ./player { kept_match_text, open_course_7 }
import ./ruler { numbers_in }
import ./summary { results }

with test_tabs

// Ben's last toss is reached from the far side, so he ends up beyond every marker.
const course_346: List<(Kind, Int, Int)> = [
  (:stone, 980, 2076), (:stone, 1756, 3000), (:cap, 353, 3943), (:stone, 1780, 4842),
  (:stone, 1000, 5725), (:cap, 1817, 5456), (:stone, 57, 7492), (:stone, 2200, 6935),
  (:stone, 1540, 7753), (:stone, -170, 6443), (:cap, 2009, 9247), (:stone, 1901, 8595),
  (:cap, 2625, 12211), (:cap, 2475, 9761), (:stone, 1743, 11751), (:stone, 2425, 14000),
  (:cap, 2311, 15989),
]

// The strips have to follow on from each other, from the start. This is where the last one ends.
fn length_of_map(tab: BrowserTab) -> F64 {
  var end = 0.0
  for strip in 1..=tab.count(css(".journey svg")) {
    box = numbers_in(tab, ".journey svg:nth-child({strip})", "viewBox")
    expect box[0] == end
    end += box[2]
  }

  end
}

test "the map has the whole trail and dot of a child who ends beyond every marker" {
  markers = course_346.map(((kind, x, y)) => Marker { kind, center: Point { x, y } })
  tab = open_course_7()
  tab.store(:local, "match/346", kept_match_text(markers))
  tab.visit("/?match=346")
  expect results(tab)[0] == "Ben wins!" and results(tab)[1].starts_with("1 Ben 1.99 m")

  // He's in lane 3, row 33, and his dot's radius is 145 with its edge.
  expect tab.attribute(css(".trail:last-child circle"), "transform") == "translate(16750,1868)"
  expect length_of_map(tab) >= 16750.0 + 145.0
  trail = numbers_in(tab, ".trail:last-child polyline", "points").chunks(2).map(point => point[0])
  expect trail.all(along => along + 40.0 <= length_of_map(tab))
}
