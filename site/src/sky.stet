// Draws the sky. The day wears on as she hops, and then another one dawns.
import random
import ./camera { Camera }

pub type Hour = noon | afternoon | sunset | night | dawn

const centimeters_an_hour = 1400

pub fn hour_at(centimeters: Int) -> Hour {
  Hour.all[(centimeters / centimeters_an_hour).floor_mod(Hour.all.size)]
}

expect [1399, 1400, 4200, 7000].map(hour_at) == [:noon, :afternoon, :night, :noon]

pub view Sky(camera: Camera) {
  <linearGradient id="sky" x2="0" y2="1">
    <stop class="high" offset="0"/>
    <stop class="low" offset="1"/>
  </linearGradient>
  <rect fill="url(#sky)" width={camera.width} height={camera.horizon() + 1.0}/>

  // From here, the origin is where the sidewalk meets the horizon, and the sky is 200 high.
  <g transform="translate({camera.width / 2.0} {camera.horizon() + 1.0}) scale({camera.horizon() / 200.0})">
    <path class="stars" d={stars}/>
    <g class="sun">
      <circle r="92" opacity="0.14"/>
      <circle r="68" opacity="0.24"/>
      <circle r="46"/>
    </g>
    for i, place in ["-560 -84", "-300 -104", "310 -118", "520 -78", "820 -130"] key i {
      <path
        class="cloud"
        transform="translate({place})"
        d="M -48 0 a 15 15 0 0 1 6 -28 a 26 26 0 0 1 48 -8 a 19 19 0 0 1 32 10 a 13 13 0 0 1 4 26 Z"
      />
    }
    <path class="far-hills" d={hills(-2420, 440, 96)}/>
    <path class="near-hills" d={hills(-2480, 620, 62)}/>
  </g>
}

fn hills(start: Int, width: Int, height: Int) -> Text {
  "M {start} 0 {"q {width / 2} {-height} {width} 0 ".repeat(12)}Z"
}

const stars: Text = scatter_stars()

fn scatter_stars() -> Text {
  var rng = random.new(2), path = ""
  for _ in 0..150 {
    path.add("M{rng.between(-950, 950)} {rng.between(-198, -40)}h0.1")
  }

  path
}
