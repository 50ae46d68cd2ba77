// The chalk course, and the rules for hopping on it.
import ./grid { Cell, is_on_grid }
import ./marker { Marker, crosses_line, is_enclosed, is_in_or_out, marks }

pub type Foot = left | right | both

// How a marker lies. Only a clean one can score.
pub type Lie = clean | on_chalk | off_course

pub type Course { pub readonly squares: Map<Cell, Foot> = Map(), pub markers: List<Marker> = [] }
  // She can't be sent over a square that the player doesn't see.
  claim every cell, _ in @squares { is_on_grid(cell) }

pub fn Course.new() -> Course { Course {} }

// Draws a square, unless the cell has one already.
pub fn Course.chalk(edit self, cell: Cell, foot: Foot) {
  proved require is_on_grid(cell)
  claim only_adds_squares(old self, self) and @squares.has(cell)
  claim @squares.size == old @squares.size + (if (old @squares).has(cell) { 0 } else { 1 })
  claim every other, drawn_for in @squares {
    (old @squares).has(other) or (other == cell and drawn_for == foot)
  }

  if not @squares.has(cell) { @squares[cell] = foot }
}

pub fn Course.with_marker(self, marker: Marker) -> Course {
  claim never panics
  claim identical(result.squares, @squares) and result.markers == @markers + [marker]

  Course { squares: @squares, markers: @markers + [marker] }
}

// Whether this cell has a square that no marker touches.
pub fn Course.is_free(self, cell: Cell) -> Bool {
  claim result == is_open(self, cell)

  @squares.has(cell) and not @markers.any(marker => marker.touches(cell))
}

pub fn Course.lie_of(self, marker: Marker) -> Lie {
  claim (result == :on_chalk) == touches_chalk(self, marker)
  claim (result == :clean) == is_inside_a_square(self, marker)
  claim (result == :off_course) == misses_every_square(self, marker)

  proof is_in_or_out(marker)
  if @squares.any((cell, _) => marker.touches_line(cell)) { return :on_chalk }
  if @squares.has(marker.center.cell()) { :clean } else { :off_course }
}

// Whether the squares' places and feet allow a hop between them, leaving markers aside.
pub fn Course.links(self, from: Cell, to: Cell) -> Bool {
  claim result == are_linked(self, from, to)

  takeoff = @squares.get(from) else return false
  landing = @squares.get(to) else return false
  match ((to.lane - from.lane).abs(), (to.row - from.row).abs()) {
    (0, 1) | (1, 0) | (1, 1) => takeoff == landing or takeoff == :both or landing == :both
    (0, 2) | (2, 0) | (2, 2) => takeoff == :both and landing == :both
    else => false
  }
}

// What follows states the rules for the claims, apart from the code that keeps them.

pub spec fn is_open(course: Course, cell: Cell) -> Bool {
  course.squares.has(cell) and every marker in course.markers { not marks(marker, cell) }
}

// Whether a square could be chalked here, and be one that she can use.
pub spec fn is_bare(course: Course, cell: Cell) -> Bool {
  is_on_grid(cell)
    and not course.squares.has(cell)
    and every marker in course.markers { not marks(marker, cell) }
}

pub spec fn only_adds_squares(before: Course, after: Course) -> Bool {
  after.markers == before.markers and keeps_squares(before, after)
}

pub spec fn keeps_squares(before: Course, after: Course) -> Bool {
  every cell, foot in before.squares { after.squares.get(cell) == foot }
}

pub spec fn touches_chalk(course: Course, marker: Marker) -> Bool {
  any cell, _ in course.squares { crosses_line(marker, cell) }
}

pub spec fn is_inside_a_square(course: Course, marker: Marker) -> Bool {
  any cell, _ in course.squares { is_enclosed(marker, cell) }
}

pub spec fn misses_every_square(course: Course, marker: Marker) -> Bool {
  every cell, _ in course.squares { not marks(marker, cell) }
}

// A hop goes to a square that shares a side or a corner, and never from one foot to the other. A
// leap clears one cell in a straight line, and takes both feet at each end.
pub spec fn are_linked(course: Course, from: Cell, to: Cell) -> Bool {
  takeoff = course.squares.get(from) else return false
  landing = course.squares.get(to) else return false
  (lanes, rows) = ((to.lane - from.lane).abs(), (to.row - from.row).abs())
  swaps_feet = (takeoff == :left and landing == :right) or (takeoff == :right and landing == :left)
  is_hop = max(lanes, rows) == 1 and not swaps_feet
  is_straight = lanes != 1 and rows != 1
  is_leap = max(lanes, rows) == 2 and is_straight and takeoff == :both and landing == :both
  is_hop or is_leap
}

// She can always go back the way she came, so no choice of route can strand her.
pub proof fn hops_can_be_retraced(course: Course, from: Cell, to: Cell) {
  claim are_linked(course, from, to) == are_linked(course, to, from)
}
