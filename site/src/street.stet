// Draws the gardens on both sides of the sidewalk.
import random
import ./camera { Camera }
import ./grid { Point, lane_count, square_size }

type Prop = flowers | bush | lamp | tree | pine | house

data Placed { key id: Int, prop: Prop, point: Point, paint: Int }

// Each band runs beside the sidewalk, this many millimeters from its middle.
data Band { offset: Int, spacing: Int, props: List<Prop> }

const bands: List<Band> = [
  Band { offset: 1750, spacing: 1300, props: [:flowers, :flowers, :flowers, :lamp] },
  Band { offset: 2600, spacing: 1900, props: [:tree, :bush, :bush, :flowers] },
  Band { offset: 4300, spacing: 3400, props: [:house] },
  Band { offset: 6600, spacing: 2300, props: [:tree, :pine] },
  Band { offset: 9000, spacing: 2900, props: [:tree, :pine, :house] },
]

// A prop's top shows for this many millimeters past the horizon.
pub const overhang = 6000

// The same stretch of street always has the same props. The farthest come first.
fn props_between(near: Int, far: Int) -> List<Placed> {
  var placed = List<Placed>()
  for i in 0..bands.size * 2 {
    (band, side) = (bands[i / 2], i % 2 * 2 - 1)
    for plot in near.floor_div(band.spacing)..=far.floor_div(band.spacing) {
      item = place(plot * bands.size * 2 + i, band, side, plot)
      if near <= item.point.y < far { placed.push(item) }
    }
  }

  placed.sorted_by(item => -item.point.y)
}

fn place(id: Int, band: Band, side: Int, plot: Int) -> Placed {
  var rng = random.new(id)
  x = lane_count * square_size / 2 + side * (band.offset + rng.below(band.offset / 6))
  y = plot * band.spacing + rng.below(band.spacing / 2)
  Placed {
    id,
    prop: band.props[rng.below(band.props.size)],
    point: Point { x, y },
    paint: rng.below(4),
  }
}

pub view Gardens(camera: Camera, near: Int, far: Int) {
  for item in props_between(near, far) {
    <g class="paint-{item.paint}" transform={camera.standing_at(item.point)}>
      match item.prop {
        :flowers => <Flowers/>
        :bush => <Bush/>
        :lamp => <Lamp/>
        :tree => <Tree/>
        :pine => <Pine/>
        :house => <House/>
      }
    </g>
  }
}

view Flowers() {
  <path class="stems" d="M -10 0 Q -20 -50 -55 -85 M 0 0 V -125 M 10 0 Q 24 -40 56 -70"/>
  <path class="petals" d="M -55 -85 h 1 M 0 -125 h 1 M 56 -70 h 1"/>
  <path class="pollen" d="M -55 -85 h 1 M 0 -125 h 1 M 56 -70 h 1"/>
}

view Bush() {
  <ellipse class="shadow" rx="300" ry="45"/>
  <path
    class="leaves"
    d="M -220 0 a 110 110 0 0 1 50 -200 a 140 140 0 0 1 270 -20 a 120 120 0 0 1 120 220 Z"
  />
  <path class="petals" d="M -150 -100 h 1 M -40 -220 h 1 M 30 -90 h 1 M 160 -130 h 1"/>
}

view Lamp() {
  <circle class="glow" cy="-830" r="210"/>
  <path
    class="iron"
    d="M -45 0 L -16 -110 V -760 H 16 V -110 L 45 0 Z M -85 -890 L 0 -960 L 85 -890 Z"
  />
  <path class="glass" d="M -38 -760 L -62 -890 H 62 L 38 -760 Z"/>
}

view Tree() {
  <ellipse class="shadow" rx="400" ry="65"/>
  <path class="wood" d="M -65 0 L -40 -650 H 40 L 65 0 Z"/>
  <path
    class="leaves"
    d="M -260 -520 a 230 230 0 0 1 -70 -440 a 335 335 0 0 1 660 0 a 230 230 0 0 1 -70 440 Z"
  />
  <circle class="sunlit" cx="-70" cy="-970" r="190"/>
}

view Pine() {
  <path class="wood" d="M -50 0 V -300 H 50 V 0 Z"/>
  <path
    class="needles"
    d="M -430 -220 L -190 -640 H -310 L -110 -1020 H -210 L 0 -1450 L 210 -1020 H 110 L 310 -640 H 190 L 430 -220 Z"
  />
}

view House() {
  <path class="wood" d="M 330 -900 V -1300 H 480 V -900 Z"/>
  <path class="wall" d="M -700 0 V -760 H 700 V 0 Z"/>
  <path class="roof" d="M -810 -720 L -520 -1170 H 520 L 810 -720 Z"/>
  <path class="wood" d="M -115 0 V -420 a 115 115 0 0 1 230 0 V 0 Z"/>
  <path
    class="glass window"
    d="M -540 -550 h 270 v 270 h -270 Z m 135 0 v 270 M 270 -550 h 270 v 270 h -270 Z m 135 0 v 270"
  />
  <path class="fence" d="M -1000 -50 H -180 M 1000 -50 H 180"/>
}
