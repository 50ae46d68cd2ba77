// What she's about to toss, and where the player is aiming it.
import ./camera { Pixel }
import ./flight { Flight, Luck, launch, swayed, within_range }
import ./frames { each_frame }
import ./game
import ./grid { Point }
import ./marker { Kind, Marker }
import ./session
import ./sway { Sway }
import ./turn
import ./viewpoint

// A finger aims this many pixels above itself, so that it doesn't hide the spot.
const finger_clearance = 56.0

// An arrow key moves the aim this many millimeters.
const nudge_size = 100

const double_click_time = 500ms

pub var kind = Kind.stone

// The target's y is measured from the child, so that it stays under the pointer as she hops on.
var target = Point { x: 1250, y: 1200 }
var seconds_swaying = 0.0
var pressed_pointer: Int? = none

live aim = within_range(@kind, game.player.child, Point {
  ..@target,
  y: game.player.child.center().y + @target.y,
})

live swaying_aim = swayed(@kind, game.player.child, @aim, game.player.tosses.size, @seconds_swaying)

// What a toss would do right now, with middling luck.
pub live expected = flight_with(0)

// The cell that she's trying for, leaving the sway aside, and what would come of a marker in its
// middle.
pub live goal = launch(@kind, game.player.child, @aim, 0).marker.center.cell()
pub live preview = game.run.preview(Marker { kind: @kind, center: @goal.center() })

// It's drawn from where she stands, which in a match is off the middle that it's judged from.
fn flight_with(luck: Luck) -> Flight {
  Flight { ..launch(@kind, game.player.child, @swaying_aim, luck), start: turn.pose.point }
}

task sway {
  run while turn.can_toss
  restart on game.course_number, game.is_match

  @seconds_swaying = Sway.starting_seconds()
  await each_frame(seconds => {
    @seconds_swaying += seconds
    true
  })
}

// A dialog or the summary goes at the first half of a double click, so the second hits the street.
task watch_for_double_clicks {
  loop {
    await Window.wait_for_press_outside(".scene, .pocket, .toolbar")
    wait_out_double_click()
  }
}

action wait_out_double_click() {
  restart if running

  await sleep(double_click_time)
}

// The focus goes back to the course, so that Space tosses what was just picked.
pub fn pick(choice: Kind) {
  @kind = choice
  Window.focus("scene")
}

pub fn nudge(across: Int, along: Int) {
  @target = Point {
    x: @aim.x + across * nudge_size,
    y: @aim.y - game.player.child.center().y + along * nudge_size,
  }
}

pub fn toss() {
  if not turn.can_toss { return }
  session.toss(flight_with(Random.below(201) - 100))
}

pub fn press(event: PointerEvent) {
  if event.button != 0 or is_second_pointer(event) or wait_out_double_click.running { return }
  @pressed_pointer = event.id
  follow(event)
}

pub fn follow(event: PointerEvent) {
  if is_second_pointer(event) { return }
  point = viewpoint.camera.point_at(Pixel {
    x: event.x,
    y: event.y - (if event.touch { finger_clearance } else { 0.0 }),
  })

  @target = Point { ..point, y: point.y - viewpoint.camera.focus }
}

// Letting go over the sky is the way to change your mind.
pub fn release(event: PointerEvent) {
  if @pressed_pointer != event.id { return }
  @pressed_pointer = none
  if event.y > viewpoint.camera.horizon() { toss() }
}

pub fn cancel(event: PointerEvent) {
  if @pressed_pointer == event.id { @pressed_pointer = none }
}

fn is_second_pointer(event: PointerEvent) -> Bool {
  @pressed_pointer is some(id) and id != event.id
}
