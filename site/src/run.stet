// One run of the game: its tosses, its score, and its end.
import ./chalker { Chalker, home, stays_joined }
import ./course {
  Course, Lie, is_inside_a_square, is_open, misses_every_square, only_adds_squares, touches_chalk,
}
import ./detour { can_reopen, plan_detour }
import ./grid { Cell }
import ./marker { Marker, marks }
import ./route { Step, find_route, is_closed, leads_to }

pub const misses_allowed = 3

// The course is drawn far enough ahead to reach the horizon even after the longest toss.
const rows_ahead = 30

pub type Refusal = run_is_over | lands_on_child

// A toss with no route was unreachable. Its score is in centimeters.
pub data Toss { marker: Marker, lie: Lie, route: List<Step>?, score: Int }

pub fn Toss.is_miss(self) -> Bool { @route is none }

pub fn Toss.hops(self) -> Int { @route.map(route => route.size - 1) else 0 }

pub type Run {
  pub readonly course: Course,
  pub readonly child: Cell = home,
  pub readonly tosses: List<Toss> = [],
  // Centimeters from the start to the farthest marker that she has reached.
  pub readonly frontier: Int = 0,
  // The squares that she chalked after the last toss.
  pub readonly detour: List<Cell> = [],
  pub readonly chalker: Chalker,
}
  // She's always on a square that no marker touches, and every marker stays where it fell.
  claim is_open(@course, @child)
  claim @course.markers == @tosses.map(toss => toss.marker)
  claim @tosses.count(toss => toss.route is none) <= 3
  // Wherever she stands, the course runs unbroken from the start to well ahead of her.
  claim @chalker.has_drawn(@course) and @chalker.last_row() >= @child.row + rows_ahead
  // A detour has six squares at most. Each is for both feet, and none is under a marker.
  claim @detour.size <= 6
  claim every cell in @detour {
    @course.squares.get(cell) == :both and is_open(@course, cell)
  }
  // Only a detour can have opened a route to a marker that she has just missed.
  claim if @tosses.last() is some(last) and last.route is none and @detour.is_empty() {
    every route: List<Step> { not leads_to(@course, @child, route, last.marker) }
  }
  // No stretch of sidewalk is scored twice.
  claim @tosses.sum(toss => toss.score) <= @frontier and @frontier >= 0
  // No toss costs her ground, and one that's said to score nothing didn't score.
  claim every toss in @tosses {
    toss.score == 0 or (toss.score > 0 and toss.lie == :clean and toss.route is not none)
  }

pub fn Run.new(seed: Int) -> Run {
  claim terminates
  claim never panics
  claim result.child == home and result.tosses.is_empty() and result.frontier == 0

  var course = Course(), chalker = Chalker(seed)
  course.chalk(home, :both)
  chalker.draw_to(edit course, rows_ahead)
  Run { course, chalker }
}

pub fn Run.last_row(self) -> Int { @chalker.last_row() }

pub fn Run.score(self) -> Int {
  claim result <= @frontier and (result == 0 or not @tosses.is_empty())

  @tosses.sum(toss => toss.score)
}

pub fn Run.misses(self) -> Int { @tosses.count(toss => toss.route is none) }

pub fn Run.is_over(self) -> Bool {
  claim result == (@tosses.count(toss => toss.route is none) == 3)

  @misses() >= misses_allowed
}

// Says what would come of a marker that stopped here, without changing the run.
pub fn Run.judge(self, marker: Marker) -> Toss {
  spec marked = @course.with_marker(marker)
  claim terminates
  claim never panics
  claim fails == (@is_over() or marks(marker, @child))
  claim if succeeds { result.marker == marker }

  // She never steps on a marked square, this marker's included, or uses the wrong foot.
  claim if succeeds and result.route is some(route) { leads_to(marked, @child, route, marker) }

  // A toss is unreachable only if there's no legal route at all.
  claim if succeeds and result.route is none {
    every route: List<Step> { not leads_to(marked, @child, route, marker) }
  }

  // Its lie is the truth about where it stopped, whether or not she can get there.
  claim if succeeds { (result.lie == :on_chalk) == touches_chalk(@course, marker) }
  claim if succeeds {
    (result.lie == :clean) == is_inside_a_square(@course, marker)
  }

  claim if succeeds {
    (result.lie == :off_course) == misses_every_square(@course, marker)
  }

  // A marker that touches chalk scores nothing, and nor does one that's unreachable.
  claim if succeeds and (touches_chalk(@course, marker) or result.route is none) {
    result.score == 0
  }

  // Any other scores the new ground that it gained, if it's in a square.
  claim if succeeds and not touches_chalk(@course, marker) and result.route is not none {
    is_in_square = @course.squares.has(marker.center.cell())
    result.score == if is_in_square { max(marker.center.y / 10 - @frontier, 0) } else { 0 }
  }

  if @is_over() { fail Refusal.run_is_over }
  if marker.touches(@child) { fail Refusal.lands_on_child }
  lie = @course.lie_of(marker)
  route = find_route(@course.with_marker(marker), @child, marker)
  gain = max(centimeters_to(marker), @frontier) - @frontier
  Toss { marker, lie, route, score: if lie == :clean and route is not none { gain } else { 0 } }
}

pub fn Run.route_to(self, marker: Marker) -> List<Step>? {
  toss = @judge(marker) catch Refusal(_) { return none }
  toss.route
}

// Whether another miss would earn a detour that opens the course, if its marker kept out of the
// way.
pub fn Run.would_miss_reopen(self) -> Bool {
  @misses() + 1 < misses_allowed and can_reopen(@course, @child, @last_row())
}

// Leaves the marker on the course, and moves the child out to it if she can get there.
pub fn Run.play(edit self, marker: Marker) -> Toss {
  claim terminates
  claim never panics
  claim fails == (old @is_over() or marks(marker, old @child))
  claim if fails { identical(self, old self) }
  claim if succeeds {
    result == (old self).judge(marker) and @tosses == old @tosses + [result]
  }

  claim if succeeds {
    @child == if result.route is some(route) { route[route.size - 1].cell } else { old @child }
  }

  claim if succeeds {
    @frontier
      == if result.route is none { old @frontier } else { max(old @frontier, marker.center.y / 10) }
  }

  // The scoreboard's figures move by just what this toss earned.
  claim if succeeds {
    @score() == old @score() + result.score
      and @misses() == old @misses() + (if result.route is none { 1 } else { 0 })
  }

  // A square that has been drawn never changes.
  claim every cell, foot in old @course.squares { @course.squares.get(cell) == foot }

  // Any new square is part of a detour, or else extends the course after she has hopped on.
  claim if succeeds {
    every cell, _ in @course.squares {
      (old @course).squares.has(cell)
        or @detour.has(cell)
        or (result.route is not none and cell.row > old @last_row())
    }
  }

  // A detour comes only after the first or second miss, and only if the course was closed.
  claim if succeeds and not @detour.is_empty() {
    result.route is none
      and 1 <= @tosses.count(toss => toss.route is none) <= 2
      and is_closed((old @course).with_marker(marker), @child, old @last_row())
  }

  // Each of its squares is a new one.
  claim if succeeds {
    every cell in @detour { not (old @course).squares.has(cell) }
  }

  toss = @judge(marker)
  @tosses.push(toss)
  @course.markers.push(marker)
  if toss.route is some(route) {
    @child = route[route.size - 1].cell
    @frontier = max(@frontier, centimeters_to(marker))
  }

  proof stays_joined(old @course, @course, @chalker.last_fork)
  @chalker.draw_to(edit @course, @child.row + rows_ahead)
  @detour = []
  if toss.is_miss() and not @is_over() { @chalk_detour() }
  toss
}

fn Run.chalk_detour(edit self) {
  proved require @detour.is_empty()
  claim only_adds_squares(old @course, @course) and @tosses == old @tosses and @child == old @child
  claim @frontier == old @frontier
  claim every cell: Cell {
    @detour.has(cell) == (@course.squares.has(cell) and not (old @course).squares.has(cell))
  }

  claim @detour.is_empty() or is_closed(old @course, @child, old @last_row())

  @detour = plan_detour(@course, @child, @last_row())
  for cell in @detour {
    invariant if @detour.is_empty() { identical(@course, old @course) }

    @course.chalk(cell, :both)
  }

  proof stays_joined(old @course, @course, @chalker.last_fork)
}

fn centimeters_to(marker: Marker) -> Int { marker.center.y / 10 }
