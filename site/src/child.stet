// Draws the child from behind, so her left foot is on the left. Each shoe has its squares' color.
import ./camera { Camera }
import ./course { Foot }
import ./grid { square_size }
import ./lineup { Color }
import ./marker { Kind, Marker }
import ./marker_art { MarkerArt }
import ./motion { Pose }

// On one foot, she leans over it and puts her arms out.
table lean(foot: Foot) -> Int {
  :left  => -5
  :right => 5
  :both  => 0
}

// Three or four children are drawn smaller, so that they fit side by side in a square.
table size(seats: Int) -> F64 {
  3    => 0.9
  4    => 0.8
  else => 1.0
}

// In a match she fades less, so that her color still tells her from the others.
fn faded_opacity(seats: Int) -> F64 {
  if seats == 1 { 0.45 } else { 0.7 }
}

// On the screen she covers the next row and the edge of the one after. In an outer lane her arm
// gets to the next lane's line, so this is a little wider than her own lane.
pub fn would_hide(pose: Pose, marker: Marker) -> Bool {
  (across, along) = (marker.center.x - pose.point.x, marker.center.y - pose.point.y)
  across.abs() - marker.kind.radius < square_size / 2 + 100 and 0 < along <= 2 * square_size
}

pub view Child(
  camera: Camera,
  pose: Pose,
  color: Color,
  seats: Int,
  holding: Kind?,
  is_see_through: Bool,
) {
  live bounce = min(pose.height / 130.0, 1.0)
  live arm_degrees = (if pose.foot == :both { 18.0 } else { 62.0 }) + 45.0 * @bounce

  <g
    class="child"
    data-color={color.name}
    style.--paint={color.paint}
    opacity={if is_see_through { faded_opacity(seats) } else { 1.0 }}
    class.airborne={pose.height > 0.0}
    transform="{camera.standing_at(pose.point)} scale({size(seats)})"
  >
    <ellipse class="shadow" rx={90.0 - 25.0 * @bounce} ry="30"/>
    <g transform="translate(0 {-pose.height}) rotate({lean(pose.foot)})">
      <Leg side={:left} is_down={pose.foot != :right}/>
      <g transform="scale(-1 1)"><Leg side={:right} is_down={pose.foot != :left}/></g>
      <Arm degrees={@arm_degrees} holding={none}/>
      <g transform="scale(-1 1)">
        <Arm degrees={if holding is none { @arm_degrees } else { 115.0 }} holding={holding}/>
      </g>
      <Dress/>
      <Pigtail bounce={@bounce}/>
      <g transform="scale(-1 1)"><Pigtail bounce={@bounce}/></g>
      <Head/>
    </g>
  </g>
}

pub view Puzzlement(camera: Camera, pose: Pose) {
  <g transform="{camera.standing_at(pose.point)} translate(130 -480)">
    <path class="bubble" d="M -66 44 A 80 80 0 1 1 -36 71 L -86 92 Z"/>
    <path class="question" d="M -24 -22 C -22 -58 34 -54 26 -18 C 22 -2 0 0 0 18 M 0 46 v 1"/>
  </g>
}

// Each limb is drawn for her left side, and mirrored for her right.
view Leg(side: Foot, is_down: Bool) {
  live ankle = if is_down { "-30 -22" } else { "-66 -98" }

  <g class="leg {side.name}" class.down={is_down}>
    <path class="limb" d="M -24 -150 L -28 -82 L {@ankle}"/>
    <g transform="translate({@ankle}) rotate({if is_down { 0 } else { 105 }})">
      <rect class="sock" x="-14" y="-22" width="28" height="28" rx="6"/>
      <rect class="shoe" x="-23" y="-4" width="46" height="30" rx="14"/>
      <rect class="sock" x="-24" y="19" width="48" height="10" rx="5"/>
    </g>
  </g>
}

view Arm(degrees: F64, holding: Kind?) {
  <g transform="translate(-38 -258) rotate({degrees})">
    if holding is some(kind) {
      <g transform="translate(0 122) scale(0.6)"><MarkerArt kind={kind}/></g>
    }
    <path class="limb" d="M 0 0 V 96"/>
    <path class="sleeve" d="M 0 0 V 24"/>
  </g>
}

view Dress() {
  <rect class="shirt" x="-44" y="-280" width="88" height="90" rx="24"/>
  <path class="dress" d="M -42 -218 H 42 L 72 -128 Q 0 -106 -72 -128 Z"/>
  <path class="straps" d="M -26 -274 L 20 -216 M 26 -274 L -20 -216"/>
}

view Pigtail(bounce: F64) {
  <g transform="translate(-48 -358) rotate({40.0 * bounce})">
    <path class="hair" d="M 4 0 C -30 -34 -70 0 -54 56 C -26 50 -8 28 4 0"/>
    <circle class="bobble" cx="-5" cy="-2" r="10"/>
  </g>
}

view Head() {
  <path class="limb" d="M 0 -284 V -300 M -50 -322 H 50"/>
  <circle class="hair" cy="-335" r="54"/>
  <path class="parting" d="M 0 -386 V -292"/>
}
