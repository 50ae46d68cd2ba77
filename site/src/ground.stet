// Draws the lawn and the sidewalk.
import random
import ./camera { Camera }
import ./flight { verge }
import ./grid { lane_count, square_size }

const left_edge = -verge
const right_edge = lane_count * square_size + verge
const slab_length = 1500
const curb_width = 70

pub view Ground(camera: Camera) {
  live first_slab = camera.nearest_y().floor_div(slab_length)
  live last_slab = camera.farthest_y().floor_div(slab_length)

  <rect class="lawn" y={camera.horizon()} width={camera.width} height={camera.height}/>
  for slab in @first_slab..=@last_slab {
    y = slab * slab_length
    <path class="stripe" d={camera.patch(-40_000, y, 40_000, y + slab_length / 2)}/>
  }
  <path class="curb" d={sidewalk(camera, curb_width)}/>
  <path class="sidewalk" d={sidewalk(camera, 0)}/>
  for slab in @first_slab..=@last_slab {
    y = slab * slab_length
    <path class="joint" d={camera.patch(left_edge, y - 8, right_edge, y + 8)}/>
  }
}

// Specks of the sidewalk's color, which go over the chalk to make it look rough.
pub view Grain(camera: Camera) {
  <pattern id="grain" width="90" height="90" patternUnits="userSpaceOnUse">
    <path class="specks" d={specks}/>
  </pattern>
  <path fill="url(#grain)" d={sidewalk(camera, 0)}/>
}

const specks: Text = scatter_specks()

fn scatter_specks() -> Text {
  var rng = random.new(1), path = ""
  for _ in 0..700 {
    path.add("M{rng.below(90)} {rng.below(90)}l{rng.between(1, 2)} -1")
  }

  path
}

fn sidewalk(camera: Camera, margin: Int) -> Text {
  camera.patch(
    left_edge - margin,
    camera.nearest_y() - 10,
    right_edge + margin,
    camera.farthest_y(),
  )
}
