// Where the child, a tossed marker and the view are, at each moment of a turn.
import ./course { Foot }
import ./flight { Flight }
import ./grid { Point, line_width, square_size }
import ./route { Step }

// Heights are in millimeters. In the air, her foot is the one that she's about to land on.
pub data Pose { point: Point, foot: Foot, height: F64 = 0.0 }
pub data Tumble { point: Point, height: F64 = 0.0, degrees: F64 = 0.0 }

// The share of each hop that she spends on the ground before she springs.
const crouch = 0.3

pub fn standing(step: Step) -> Pose { Pose { point: step.cell.center(), foot: step.foot } }

pub fn mid_hop(from: Step, to: Step, share: F64) -> Pose {
  if share <= crouch { return standing(from) }
  if share >= 1.0 { return standing(to) }
  flown = (share - crouch) / (1.0 - crouch)
  length = max((to.cell.lane - from.cell.lane).abs(), (to.cell.row - from.cell.row).abs())
  point = from.cell.center().toward(to.cell.center(), flown)
  Pose { point, foot: to.foot, height: 130.0 * F64(length) * arch(flown) }
}

// Each child keeps to her own strip of every square, so that any of them can share one.
pub fn own_spot(middle: Point, seat: Int, seats: Int) -> Point {
  strip = (square_size - line_width) / seats
  Point { ..middle, x: middle.x + strip * (2 * seat + 1 - seats) / 2 }
}

// She hurries over a long route.
pub fn hop_seconds(route: [Step]) -> F64 { (3.0 / F64(route.size)).clamp(0.2, 0.36) }

pub fn mid_air(flight: Flight, share: F64) -> Tumble {
  peak = 250.0 + 0.12 * F64(flight.landing.y - flight.start.y)
  Tumble {
    point: flight.start.toward(flight.landing, share),
    height: 250.0 * (1.0 - share) + peak * arch(share),
    degrees: 360.0 * share,
  }
}

pub fn mid_skid(flight: Flight, share: F64) -> Tumble {
  Tumble { point: flight.skid_point(1.0 - (1.0 - share).powi(2)) }
}

pub fn skid_seconds(flight: Flight) -> F64 {
  F64(flight.marker.center.y - flight.landing.y).sqrt() / 40.0
}

// The view takes longer over a long way, but never more than two seconds.
pub fn pan_seconds(from: Int, to: Int) -> F64 {
  (F64((to - from).abs()).sqrt() / 80.0).clamp(0.1, 2.0)
}

// It starts and stops gently.
pub fn mid_pan(from: Int, to: Int, share: F64) -> Int {
  from + (F64(to - from) * share * share * (3.0 - 2.0 * share)).to_int_clamped()
}

// Rises from 0 to 1, and falls back.
pub fn arch(share: F64) -> F64 { 4.0 * share * (1.0 - share) }
