// How an aim turns into a marker on the ground: her arm's sway, the flight, and the skid.
import ./grid { Cell, Point, is_on_grid, lane_count, square_size }
import ./marker { Kind, Marker, clears_cells_behind, marks }

// The sidewalk is this much wider than the grid on each side. The grass stops any skid.
pub const verge = 260
const left_limit = -verge
const right_limit = lane_count * square_size + verge

// Her arm gets no worse after this many tosses.
pub const tosses_until_tired = 40

// Her sway never lengthens a toss by more than this many millimeters.
const most_sway = 400

// No marker stops more than this many millimeters ahead of her.
pub const longest_toss = 5050

// How the sidewalk happens to take a skid, from its roughest to its smoothest.
pub type Luck = Int where -100 <= it <= 100

data Handling {
  range: Int,   // The longest flight, in millimeters.
  slide: Int,   // How far it skids onward, as a percentage of the flight.
  curl: Int,    // How far it skids to the right, as a percentage of the flight.
  spread: Int,  // The percentage by which luck can lengthen or shorten the skid.
  sway: F64,    // How much her arm sways with it.
}

table handling(kind: Kind) -> Handling {
  :beanbag => Handling { range: 1650, slide: 3, curl: 0, spread: 0, sway: 0.6 }
  :stone   => Handling { range: 2200, slide: 25, curl: 0, spread: 16, sway: 1.0 }
  :cap     => Handling { range: 2650, slide: 55, curl: 22, spread: 18, sway: 1.1 }
}

// A marker flies to its landing, and skids from there to where it rests.
pub data Flight { start: Point, landing: Point, marker: Marker }

// The nearest point to the target that she can aim this kind of marker at.
pub fn within_range(kind: Kind, child: Cell, target: Point) -> Point {
  farthest = child.center().y + handling(kind).range
  ahead_of(child, Point { x: target.x, y: min(target.y, farthest) })
}

// A toss always lands on the sidewalk, and clear of her own row.
fn ahead_of(child: Cell, target: Point) -> Point {
  nearest = (child.row + 1) * square_size + 100
  Point { x: target.x.clamp(left_limit, right_limit), y: max(target.y, nearest) }
}

// Where her arm is really pointing. It sways more for a long toss, and more as she tires.
pub fn swayed(kind: Kind, child: Cell, aim: Point, tosses_made: Int, seconds: F64) -> Point {
  claim if 0 <= aim.y - child.center().y <= handling(kind).range and tosses_made >= 0 {
    result.y <= aim.y + most_sway
  }

  size = sway_size(kind, aim.y - child.center().y, tosses_made)
  angle = seconds * (2.2 + 2.0 * tiredness(tosses_made))
  Point { x: aim.x + swing(size, angle), y: aim.y + swing(0.8 * size, 1.41 * angle) }
}

fn tiredness(tosses_made: Int) -> F64 {
  claim if tosses_made >= 0 { 0.0 <= result <= 1.01 }

  F64(min(tosses_made, tosses_until_tired)) / F64(tosses_until_tired)
}

fn sway_size(kind: Kind, distance: Int, tosses_made: Int) -> F64 {
  claim if 0 <= distance <= handling(kind).range and tosses_made >= 0 { 1.0 <= result <= 490.0 }

  size_when_fresh = handling(kind).sway * (25.0 + 0.04 * F64(distance))
  size_when_fresh * (1.0 + 2.0 * tiredness(tosses_made))
}

fn swing(size: F64, angle: F64) -> Int {
  claim if 0.0 <= size <= F64(most_sway - 1) { result <= most_sway }

  // The clamp changes nothing, but the prover doesn't know how large a sine can be.
  (size * angle.sin().clamp(-1.0, 1.0)).to_int_clamped()
}

pub fn launch(kind: Kind, child: Cell, aim: Point, luck: Luck) -> Flight {
  claim result.marker.kind == kind and result.marker.center.y >= result.landing.y

  // However she aims, no marker ends up on the square that she's standing on.
  claim not marks(result.marker, child)

  (start, landing) = (child.center(), ahead_of(child, aim))
  (across, along) = (landing.x - start.x, landing.y - start.y)
  Handling { slide, curl, spread, .. } = handling(kind)
  smoothness = 100 + spread * luck / 100
  x = landing.x + (across * slide + along * curl) * smoothness / 10_000
  y = landing.y + along * slide * smoothness / 10_000
  marker = Marker { kind, center: Point { x: x.clamp(left_limit, right_limit), y } }
  proof clears_cells_behind(marker, child)
  Flight { start, landing, marker }
}

pub proof fn tosses_have_a_limit(
  kind: Kind,
  child: Cell,
  target: Point,
  tosses_made: Size,
  seconds: F64,
  luck: Luck,
) {
  require is_on_grid(child)

  spec aim = swayed(kind, child, within_range(kind, child, target), tosses_made, seconds)
  claim launch(kind, child, aim, luck).marker.center.y <= child.center().y + longest_toss
}

// The point that's this share of the way through the skid, which curls more as it slows.
pub fn Flight.skid_point(self, share: F64) -> Point {
  straight = @landing.toward(@marker.center, share)
  curl = F64((@landing.y - @start.y) * handling(@marker.kind).curl) / 100.0
  Point { ..straight, x: straight.x - (curl * share * (1.0 - share)).to_int_clamped() }
}
