// A match and a run that were found on other courses, where a route passes its marker.
import ../grid { Point }
import ../lineup { line_up }
import ../marker { Kind, Marker }
import ../run { Run }
import ./course_7 { after_tosses, two_names }

// Ben's last toss is reached from the far side, so he ends up beyond every marker.
const course_346: List<(Kind, Int, Int)> = [
  (:stone, 980, 2076), (:stone, 1756, 3000), (:cap, 353, 3943), (:stone, 1780, 4842),
  (:stone, 1000, 5725), (:cap, 1817, 5456), (:stone, 57, 7492), (:stone, 2200, 6935),
  (:stone, 1540, 7753), (:stone, -170, 6443), (:cap, 2009, 9247), (:stone, 1901, 8595),
  (:cap, 2625, 12211), (:cap, 2475, 9761), (:stone, 1743, 11751), (:stone, 2425, 14000),
  (:cap, 2311, 15989),
]

// Her route to the ninth goes out to row 32 and back to row 29, where she then misses three times.
const course_1006: List<(Kind, Int, Int)> = [
  (:cap, 2760, 1965), (:beanbag, 2226, 1610), (:cap, 1256, 4116), (:beanbag, 1285, 5478),
  (:cap, 575, 9155), (:stone, 2046, 11522), (:stone, 2023, 13348), (:beanbag, 1757, 13110),
  (:beanbag, 349, 14389), (:beanbag, -260, 15265), (:beanbag, -260, 15265), (:beanbag, -260, 15265),
]

// Ann and Ben's match, after this many of its tosses.
pub fn match_on_346(tosses: Int = course_346.size) -> Run {
  after_tosses(Run(346, friends: line_up(two_names)), markers_at(course_346[..tosses]))
}

pub fn run_on_1006() -> Run { after_tosses(Run(1006), markers_at(course_1006)) }

fn markers_at(tosses: [(Kind, Int, Int)]) -> List<Marker> {
  tosses.map(((kind, x, y)) => Marker { kind, center: Point { x, y } })
}
