// Draws the guides that help the player to aim.
import ./camera { Camera, Pixel }
import ./flight { Flight }
import ./motion { mid_air }

const curve_pieces = 16

// The marker's arc through the air, its first bounce, its skid, and where it should stop.
pub view AimGuide(camera: Camera, flight: Flight) {
  <g class="aim">
    <path class="arc" d={curve(share => in_air(camera, flight, share))}/>
    <path class="skid" d={curve(share => camera.pixel(flight.skid_point(share)))}/>
    <circle class="bounce" r="26" transform={camera.lying_at(flight.landing)}/>
    <circle
      class="ring"
      r={flight.marker.kind.radius}
      transform={camera.lying_at(flight.marker.center)}
    />
  </g>
}

fn in_air(camera: Camera, flight: Flight, share: F64) -> Pixel {
  tumble = mid_air(flight, share)
  ground = camera.pixel(tumble.point)
  Pixel { ..ground, y: ground.y - tumble.height * camera.scale(tumble.point.y) }
}

fn curve(pixel_at: fn(F64) -> Pixel) -> Text {
  pairs = List.filled_by(curve_pieces + 1, i => pixel_at(F64(i) / F64(curve_pieces)).pair())
  "M {pairs.join(" L ")}"
}
