// Draws the guides that help the player to aim, and to see what came of a toss.
import ./camera { Camera, Pixel }
import ./flight { Flight }
import ./grid { Cell, Point, square_size }
import ./marker { Marker }
import ./motion { mid_air }
import ./route { Step }
import ./wording { Verdict }

const curve_pieces = 16

// A callout is centered at least this many pixels from the side, so that it isn't cut off.
const callout_margin = 100.0

// The marker's arc through the air, its first bounce, its skid, and where it should stop.
pub view AimGuide(camera: Camera, flight: Flight) {
  <g class="aim">
    <path class="arc" d={curve(share => in_air(camera, flight, share))}/>
    <path class="skid" d={curve(share => camera.pixel(flight.skid_point(share)))}/>
    <circle class="bounce" r="26" transform={camera.lying_at(flight.landing)}/>
    <circle
      class="ring"
      r={flight.marker.kind.radius}
      transform={camera.lying_at(flight.marker.center)}
    />
  </g>
}

// The way that she'd hop to a marker in the goal, or a warning that there's none.
pub view RouteGuide(camera: Camera, goal: Cell, route: List<Step>?) {
  if route is some(steps) {
    <polyline
      class="route"
      points={steps.map(step => camera.pixel(step.cell.center()).pair()).join(", ")}
    />
  }
  <path class="goal" class.hopeless={route is none} d={camera.cell_patch(goal)}/>
  if route is none {
    top = camera.pixel(Point { ..goal.center(), y: (goal.row + 1) * square_size })
    <text class="no-route" x={top.x} y={top.y - 7.0}>"No route"</text>
  }
}

// The verdict floats up from the marker too, since that's where the player is looking.
pub view Callout(camera: Camera, marker: Marker, verdict: Verdict) {
  live pixel = camera.pixel(marker.center)

  <text
    class="callout tone-{verdict.tone.name}"
    x={max(min(@pixel.x, camera.width - callout_margin), callout_margin)}
    y={@pixel.y - 16.0}
    aria-hidden="true"
  >
    {verdict.headline}
  </text>
}

fn in_air(camera: Camera, flight: Flight, share: F64) -> Pixel {
  tumble = mid_air(flight, share)
  ground = camera.pixel(tumble.point)
  Pixel { ..ground, y: ground.y - tumble.height * camera.scale(tumble.point.y) }
}

fn curve(pixel_at: fn(F64) -> Pixel) -> Text {
  pairs = List.filled_by(curve_pieces + 1, i => pixel_at(F64(i) / F64(curve_pieces)).pair())
  "M {pairs.join(" L ")}"
}
