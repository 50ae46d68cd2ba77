// Draws the guides that help the player to aim, and to see what came of a toss.
import ./camera { Camera, Pixel }
import ./flight { Flight }
import ./grid { Cell, Point, middle_lane, square_size }
import ./marker { Marker }
import ./motion { Tumble, arch, mid_air }
import ./players { Outcome }
import ./wording { Verdict }

const curve_pieces = 16

// The top of a leap's arch is this many millimeters up, and this many to the side.
const leap_height = 260.0
const leap_lean = 350.0

const child_height = 390.0

// A callout is centered at least this many pixels from the side, so that it isn't cut off.
const callout_margin = 100.0

// The marker's arc through the air, its first bounce, its skid, and where it should stop.
pub view AimGuide(camera: Camera, flight: Flight) {
  live at_rest = camera.lying_at(flight.marker.center)

  <g class="aim">
    <path class="arc" d={curve(share => in_air(camera, mid_air(flight, share)))}/>
    <path class="skid" d={curve(share => camera.pixel(flight.skid_point(share)))}/>
    <circle class="ring-edge" r={flight.marker.kind.radius} transform={@at_rest}/>
    <circle class="bounce" r="26" transform={camera.lying_at(flight.landing)}/>
    <circle class="ring" r={flight.marker.kind.radius} transform={@at_rest}/>
  </g>
}

// The way that she'd hop to a marker in the goal, or a warning that there's none.
pub view RouteGuide(camera: Camera, goal: Cell, outcome: Outcome) {
  if outcome is :reached(steps) {
    <g class="route">
      for i in 1..steps.size {
        <Move camera={camera} from={steps[i - 1].cell} to={steps[i].cell}/>
      }
      for i in 1..steps.size {
        <circle class="landing" r="52" transform={camera.lying_at(steps[i].cell.center())}/>
      }
    </g>
  }
  <path class="goal" class.hopeless={outcome is :unreachable} d={camera.cell_patch(goal)}/>
  if outcome is :unreachable {
    top = camera.pixel(Point { ..goal.center(), y: (goal.row + 1) * square_size })
    <text class="no-route" x={top.x} y={top.y - 7.0}>"No route"</text>
  }
}

// This goes above the child who stands in the goal.
pub view CatchGuide(camera: Camera, goal: Cell, catcher: Str) {
  live pixel = in_air(camera, Tumble { point: goal.center(), height: child_height })
  live x = clear_of_the_sides(camera, @pixel.x)

  <text class="catch tone-poor" y={@pixel.y - 24.0}>
    <tspan x={@x}>"{catcher} "</tspan>
    <tspan x={@x} dy="17">"would catch it"</tspan>
  </text>
}

view Move(camera: Camera, from: Cell, to: Cell) {
  if (to.lane - from.lane).abs() == 2 or (to.row - from.row).abs() == 2 {
    path = curve(share => mid_leap(camera, from, to, share))
    <path class="leap-edge" d={path}/>
    <path class="leap" d={path}/>
  } else {
    <path
      class="hop"
      d="M {camera.pixel(from.center()).pair()} L {camera.pixel(to.center()).pair()}"
    />
  }
}

// Seen from behind, an arch along the sidewalk would be a straight line. So it leans to one side.
fn mid_leap(camera: Camera, from: Cell, to: Cell, share: F64) -> Pixel {
  point = from.center().toward(to.center(), share)
  sideways = (leap_lean * F64(upper_side(from, to)) * arch(share)).to_int_clamped()
  in_air(camera, Tumble {
    point: Point { ..point, x: point.x + sideways },
    height: leap_height * arch(share),
  })
}

// The side of a leap's line that's higher on the screen, which is -1 for the left and 1 for the
// right.
fn upper_side(from: Cell, to: Cell) -> Int {
  if from.lane == to.lane {
    return if from.lane < middle_lane { -1 } else { 1 }
  }

  ((from.lane - to.lane) * (to.row - from.row)).clamp(-1, 1)
}

// The verdict floats up from the marker too, since that's where the player is looking.
pub view Callout(camera: Camera, marker: Marker, verdict: Verdict) {
  live pixel = camera.pixel(marker.center)

  <text
    class="callout tone-{verdict.tone.name}"
    x={clear_of_the_sides(camera, @pixel.x)}
    y={@pixel.y - 16.0}
    aria-hidden="true"
  >
    {verdict.headline}
  </text>
}

fn clear_of_the_sides(camera: Camera, x: F64) -> F64 {
  max(min(x, camera.width - callout_margin), callout_margin)
}

fn in_air(camera: Camera, tumble: Tumble) -> Pixel {
  ground = camera.pixel(tumble.point)
  Pixel { ..ground, y: ground.y - tumble.height * camera.scale(tumble.point.y) }
}

fn curve(pixel_at: fn(F64) -> Pixel) -> Text {
  pairs = List.filled_by(curve_pieces + 1, i => pixel_at(F64(i) / F64(curve_pieces)).pair())
  "M {pairs.join(" L ")}"
}
