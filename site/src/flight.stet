// How an aim turns into a marker on the ground: her arm's sway, the flight, and the skid.
import ./chalker { home }
import ./grid { Cell, Point, is_on_grid, lane_count, square_size }
import ./marker { Kind, Marker, clears_cells_behind, marks }

part proofs/flight

// The sidewalk is this much wider than the grid on each side. The grass stops any skid.
pub const verge = 260
const left_limit = -verge
const right_limit = lane_count * square_size + verge

// Her arm gets no worse after this many tosses.
pub const tosses_until_tired = 40

// Her sway never lengthens a toss by more than this many millimeters.
const most_sway = 400

// No marker stops more than this many millimeters ahead of her.
pub const longest_toss = 5050

// How the sidewalk happens to take a skid, from its roughest to its smoothest.
pub type Luck = Int where -100 <= it <= 100

data Handling {
  range: Int,   // The longest flight, in millimeters.
  slide: Int,   // How far it skids onward, as a percentage of the flight.
  curl: Int,    // How far it skids to the right, as a percentage of the flight.
  spread: Int,  // The percentage by which luck can lengthen or shorten the skid.
  sway: F64,    // How much her arm sways with it.
}

table handling(kind: Kind) -> Handling {
  :beanbag => Handling { range: 1650, slide: 3, curl: 0, spread: 0, sway: 0.6 }
  :stone   => Handling { range: 2200, slide: 25, curl: 0, spread: 16, sway: 1.0 }
  :cap     => Handling { range: 2650, slide: 55, curl: 22, spread: 18, sway: 1.1 }
}

// A marker flies to its landing, and skids from there to where it rests.
pub data Flight { start: Point, landing: Point, marker: Marker }

// The nearest point to the target that she can aim this kind of marker at.
pub fn within_range(kind: Kind, child: Cell, target: Point) -> Point {
  farthest = child.center().y + handling(kind).range
  ahead_of(child, Point { x: target.x, y: min(target.y, farthest) })
}

// A toss always lands on the sidewalk, and clear of her own row.
fn ahead_of(child: Cell, target: Point) -> Point {
  nearest = (child.row + 1) * square_size + 100
  Point { x: target.x.clamp(left_limit, right_limit), y: max(target.y, nearest) }
}

// Where her arm is really pointing. It sways more for a long toss, and more as she tires.
pub fn swayed(kind: Kind, child: Cell, aim: Point, tosses_made: Int, seconds: F64) -> Point {
  claim if 0 <= aim.y - child.center().y <= handling(kind).range and tosses_made >= 0 {
    result.y <= aim.y + most_sway
  }

  size = sway_size(kind, aim.y - child.center().y, tosses_made)
  angle = seconds * (2.2 + 2.0 * tiredness(tosses_made))
  Point { x: aim.x + swing(size, angle), y: aim.y + swing(0.8 * size, 1.41 * angle) }
}

fn tiredness(tosses_made: Int) -> F64 {
  claim if tosses_made >= 0 { 0.0 <= result <= 1.01 }

  F64(min(tosses_made, tosses_until_tired)) / F64(tosses_until_tired)
}

fn sway_size(kind: Kind, distance: Int, tosses_made: Int) -> F64 {
  claim if 0 <= distance <= handling(kind).range and tosses_made >= 0 { 1.0 <= result <= 490.0 }

  size_when_fresh = handling(kind).sway * (25.0 + 0.04 * F64(distance))
  size_when_fresh * (1.0 + 2.0 * tiredness(tosses_made))
}

fn swing(size: F64, angle: F64) -> Int {
  claim if 0.0 <= size <= F64(most_sway - 1) { F64(result) <= size + 0.01 }

  // The clamp changes nothing, but the prover doesn't know how large a sine can be.
  offset = size * angle.sin().clamp(-1.0, 1.0)
  prove if 0.0 <= size <= F64(most_sway - 1) { offset.is_nan() or -400.0 <= offset <= size + 0.01 }
  offset.to_int_clamped()
}

pub fn launch(kind: Kind, child: Cell, aim: Point, luck: Luck) -> Flight {
  claim result.marker.kind == kind and result.marker.center.y >= result.landing.y

  // However she aims, no marker ends up on the square that she's standing on, or on the first.
  claim not marks(result.marker, child)
  claim if child.row >= 0 { not marks(result.marker, home) }

  (start, landing) = (child.center(), ahead_of(child, aim))
  (across, along) = (landing.x - start.x, landing.y - start.y)
  Handling { slide, curl, .. } = handling(kind)
  smoothness = skid_percentage(kind, luck)
  x = landing.x + (across * slide + along * curl) * smoothness / 10_000
  y = landing.y + along * slide * smoothness / 10_000
  marker = Marker { kind, center: Point { x: x.clamp(left_limit, right_limit), y } }
  proof clears_cells_behind(marker, child)
  prove if child.row >= 0 { not marks(marker, home) } by {
    if child.row >= 0 { clears_cells_behind(marker, home) }
  }

  Flight { start, landing, marker }
}

fn skid_percentage(kind: Kind, luck: Luck) -> Int {
  claim 82 <= result <= 118

  100 + handling(kind).spread * luck / 100
}

// How far ahead of her a marker first bounces, at the most that her range and her sway allow. This
// is rounded to the nearest millimeter.
fn longest_flight(kind: Kind, tosses_made: Size) -> Int {
  claim handling(kind).range <= result <= handling(kind).range + most_sway

  range = handling(kind).range
  range + (0.8 * sway_size(kind, range, tosses_made) + 0.5).to_int_clamped()
}

// Whether any aim, with any sway and any luck, would leave the marker just where it is.
pub fn could_toss(marker: Marker, child: Cell, tosses_made: Size) -> Bool {
  proved require is_on_grid(child)
  claim terminates
  claim never panics
  claim result
    == (is_on_sidewalk_ahead(marker.center, child)
      and any luck in -100..=100 { could_toss_with(marker, child, tosses_made, luck) })

  claim if result { not marks(marker, home) }

  // No marker gets onto the course from farther than she can throw, or where no skid would end.
  claim if result {
    any aim: Point {
      any luck: Luck {
        aim.y <= child.center().y + longest_flight(marker.kind, tosses_made)
          and launch(marker.kind, child, aim, luck).marker == marker
      }
    }
  }

  if not is_on_sidewalk_ahead(marker.center, child) { return false }
  for luck in -100..=100 {
    if could_toss_with(marker, child, tosses_made, luck) { return true }
  }

  false
}

fn is_on_sidewalk_ahead(point: Point, child: Cell) -> Bool {
  start = child.center()
  left_limit <= point.x <= right_limit and start.y < point.y <= start.y + longest_toss
}

// Works back along the skid to where it must have begun, and tries the toss from there.
fn could_toss_with(marker: Marker, child: Cell, tosses_made: Size, luck: Luck) -> Bool {
  proved require is_on_grid(child) and is_on_sidewalk_ahead(marker.center, child)
  claim never panics

  landing = skid_start(marker, child, luck)
  if landing.y - child.center().y > longest_flight(marker.kind, tosses_made) { return false }
  launch(marker.kind, child, landing, luck).marker == marker
    or launch(marker.kind, child, Point { ..landing, x: landing.x + 1 }, luck).marker == marker
}

// A skid is rounded, so it may have begun a millimeter to the right of this.
fn skid_start(marker: Marker, child: Cell, luck: Luck) -> Point {
  (start, rest) = (child.center(), marker.center)
  Handling { slide, curl, .. } = handling(marker.kind)
  smoothness = skid_percentage(marker.kind, luck)
  stretch = 10_000 + slide * smoothness
  along = ((rest.y - start.y) * 10_000).ceil_div(stretch)
  across = ((rest.x - start.x) * 10_000 - along * curl * smoothness).floor_div(stretch)
  Point { x: start.x + across, y: start.y + along }
}

pub proof fn tosses_have_a_limit(
  kind: Kind,
  child: Cell,
  target: Point,
  tosses_made: Size,
  seconds: F64,
  luck: Luck,
) {
  require is_on_grid(child)

  spec aim = swayed(kind, child, within_range(kind, child, target), tosses_made, seconds)
  claim launch(kind, child, aim, luck).marker.center.y <= child.center().y + longest_toss
  claim could_toss(launch(kind, child, aim, luck).marker, child, tosses_made)

  sway_stays_in_range(kind, child, within_range(kind, child, target), tosses_made, seconds)
  skids_can_be_retraced(kind, child, aim, tosses_made, luck)
}

// The point that's this share of the way through the skid, which curls more as it slows.
pub fn Flight.skid_point(self, share: F64) -> Point {
  straight = @landing.toward(@marker.center, share)
  curl = F64((@landing.y - @start.y) * handling(@marker.kind).curl) / 100.0
  Point { ..straight, x: straight.x - (curl * share * (1.0 - share)).to_int_clamped() }
}
