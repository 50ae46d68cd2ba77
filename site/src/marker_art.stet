// Draws the beanbag, the stone and the bottle cap.
import ./camera { Camera }
import ./marker { Kind }
import ./motion { Tumble }

// On the ground, a marker covers just the disc that the rules give it.
pub view PlacedMarker(camera: Camera, kind: Kind, tumble: Tumble) {
  live size = F64(kind.radius) / 50.0

  <g class="marker" data-kind={kind.name} transform={camera.lying_at(tumble.point)}>
    if tumble.height > 0.0 {
      <circle class="shadow" r={kind.radius}/>
    } else {
      <g transform="scale({@size})"><MarkerArt kind={kind}/></g>
    }
  </g>
  if tumble.height > 0.0 {
    <g transform="{camera.standing_at(tumble.point)} translate(0 {-tumble.height})">
      <g transform="scale({@size} {@size * 0.8}) rotate({tumble.degrees})">
        <MarkerArt kind={kind}/>
      </g>
    </g>
  }
}

// A marker from above, with a radius of 50.
pub view MarkerArt(kind: Kind) {
  match kind {
    :beanbag => {
      <circle r="50" fill="#1f8a5b"/>
      <circle r="44" cy="-5" fill="#4fd694"/>
      <circle r="34" cy="-5" class="stitches"/>
      <path
        d="M 0 -25 L 6 -11 L 20 -10 L 9 0 L 12 14 L 0 6 L -12 14 L -9 0 L -20 -10 L -6 -11 Z"
        fill="#fffbe8"
      />
    }
    :stone => {
      <path
        d="M -50 2 C -50 -30 -22 -51 6 -50 C 36 -46 51 -20 50 6 C 46 36 20 51 -6 50 C -32 47 -48 28 -50 2"
        fill="#a59682"
      />
      <path
        d="M -46 -6 C -42 -34 -18 -49 6 -48 C 32 -44 47 -22 45 -4 C 36 34 -38 38 -46 -6"
        fill="#ece2d0"
      />
      <path d="M -30 6 Q -2 -4 22 -30" class="vein"/>
    }
    :cap => {
      <circle r="44" stroke-width="12" class="crimp"/>
      <circle r="39" fill="#ff4d3d"/>
      <circle r="20" fill="white"/>
      <circle r="10" fill="#ff4d3d"/>
    }
  }
}
