import test_tabs { BrowserTab, css }
import ./marker { Kind, Marker }
import ./testing/page { kept_match_text, kept_text, open_course_7, results, resume_course_7 }
import ./testing/robots { run_with_detour, thrown_away }
import ./testing/ruler { numbers_in }
import ./testing/sketch { beanbag_at }

with test_tabs

// Ben's last toss is reached from the far side, so he ends up beyond every marker.
const course_346: List<(Kind, Int, Int)> = [
  (:stone, 980, 2076), (:stone, 1756, 3000), (:cap, 353, 3943), (:stone, 1780, 4842),
  (:stone, 1000, 5725), (:cap, 1817, 5456), (:stone, 57, 7492), (:stone, 2200, 6935),
  (:stone, 1540, 7753), (:stone, -170, 6443), (:cap, 2009, 9247), (:stone, 1901, 8595),
  (:cap, 2625, 12211), (:cap, 2475, 9761), (:stone, 1743, 11751), (:stone, 2425, 14000),
  (:cap, 2311, 15989),
]

// Her route to the ninth goes out to row 32 and back to row 29, where she then misses three times.
const course_1006: List<(Kind, Int, Int)> = [
  (:cap, 2760, 1965), (:beanbag, 2226, 1610), (:cap, 1256, 4116), (:beanbag, 1285, 5478),
  (:cap, 575, 9155), (:stone, 2046, 11522), (:stone, 2023, 13348), (:beanbag, 1757, 13110),
  (:beanbag, 349, 14389), (:beanbag, -260, 15265), (:beanbag, -260, 15265), (:beanbag, -260, 15265),
]

fn markers_at(tosses: [(Kind, Int, Int)]) -> List<Marker> {
  tosses.map(((kind, x, y)) => Marker { kind, center: Point { x, y } })
}

// The strips have to follow on from each other, from the start. This is where the last one ends.
fn length_of_map(tab: BrowserTab) -> F64 {
  var end = 0.0
  for strip in 1..=tab.count(css(".journey svg")) {
    box = numbers_in(tab, ".journey svg:nth-child({strip})", "viewBox")
    expect box[0] == end
    end += box[2]
  }

  end
}

test "the map has the whole trail and dot of a child who ends beyond every marker" {
  tab = open_course_7()
  tab.store(:local, "match/346", kept_match_text(markers_at(course_346)))
  tab.visit("/?match=346")
  expect results(tab)[0] == "Ben wins!" and results(tab)[1].starts_with("1 Ben 1.99 m")

  // He's in lane 3, row 33, and his dot's radius is 145 with its edge.
  expect tab.attribute(css(".trail:last-child circle"), "transform") == "translate(16750,1868)"
  expect length_of_map(tab) >= 16750.0 + 145.0
  trail = numbers_in(tab, ".trail:last-child polyline", "points").chunks(2).map(point => point[0])
  expect trail.all(along => along + 40.0 <= length_of_map(tab))
}

test "a solo run's map has all of a route that passes its marker and doubles back" {
  tab = open_course_7()
  tab.store(:local, "run/1006", kept_text(markers_at(course_1006)))
  tab.visit("/?course=1006")
  trail = numbers_in(tab, ".journey polyline", "points").chunks(2).map(point => point[0])
  expect trail.has(16250.0) and trail.all(along => along + 40.0 <= length_of_map(tab))
}

test "every marker is inside the map with its ring, at either verge and on a map of many strips" {
  set_time_limit(240s)
  markers = if each(false, true) {
    thrown_away(run_with_detour(160)).tossed()
  } else {
    [2760, -260, -260, -260].map(x => beanbag_at(x, 1750))
  }

  tab = resume_course_7(markers)
  (strip, length, ring) = (".journey svg:last-child", length_of_map(tab), 376.0)
  box = numbers_in(tab, strip, "viewBox")
  expect tab.count(css("{strip} > g")) == markers.size
  for i in 1..=markers.size {
    place = numbers_in(tab, "{strip} > g:nth-of-type({i})", "transform")
    expect ring <= place[0] <= length - ring and box[1] + ring <= place[1] <= box[1] + box[3] - ring
  }
}
