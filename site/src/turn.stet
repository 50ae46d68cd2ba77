// Acts out a turn whose result is already settled: the flight, her hops, and the move to the next
// child. Nothing here touches a kept run.
import ./best
import ./flight { Flight }
import ./frames { animate, each_frame }
import ./game
import ./kept { Attempt }
import ./marker { Kind, Marker }
import ./motion { Pose, Tumble }
import ./players { Toss }
import ./route { Step, reachable_squares, step_on }
import ./sound
import ./viewpoint
import ./wording { verdict_on_last_toss }

// In a match, the view lingers on the result of a toss, and then moves on to the next child.
pub type Phase = waiting | flying(Kind, Tumble) | hopping(Pose) | stumped | lingering | moving_on

const flight_seconds = 0.6
const lingering_time = 1500ms

pub var phase = Phase.waiting

// The run only takes in a toss when the turn ends, but its marker is drawn as soon as it stops.
var just_landed: Marker? = none

pub live can_toss = @phase is :waiting and not game.run.is_over()
pub live is_between_tosses = @phase is :waiting | :lingering | :moving_on
pub live shows_summary = @phase is :waiting and game.run.is_over()

pub live course = if @just_landed is some(marker) {
  game.run.course.with_marker(marker)
} else {
  game.run.course
}

pub live reachable = reachable_squares(@course, game.run.player().child)
pub live is_walled_in = not @reachable.any(cell => cell.row >= game.run.last_row())

// This is the child whose turn it is.
pub live pose = if @phase is :hopping(moving) {
  in_own_spot(game.run.turn, moving)
} else {
  waiting_pose(game.run.turn)
}

pub fn waiting_pose(seat: Int) -> Pose {
  in_own_spot(seat, motion.standing(step_on(game.run.course, game.run.players[seat].child)))
}

fn in_own_spot(seat: Int, pose: Pose) -> Pose {
  Pose { ..pose, point: motion.own_spot(pose.point, seat, game.run.players.size) }
}

live followed_y = if @phase is :lingering and game.run.tosses.last() is some(toss) {
  game.run.players[toss.by].child.center().y
} else {
  @pose.point.y
}

task follow_child {
  run while viewpoint.focus != @followed_y and @phase is not :moving_on

  await each_frame(seconds => {
    viewpoint.drift_toward(@followed_y, seconds)
    true
  })
}

// Shows this at once, and gives up any turn that's being acted out.
pub fn skip_to(take next: Attempt) {
  act_out.stop()
  come_to_rest_at(next)
  viewpoint.jump_to(game.player.child.center().y)
  Window.focus(if @shows_summary { "summary" } else { "scene" })
}

// `next` is the attempt as this toss leaves it.
pub action act_out(flight: Flight, toss: Toss, take next: Attempt) {
  skip if running

  sound.wake()
  await fly(flight)
  if toss.stays() { @just_landed = flight.marker }
  match toss.outcome {
    :reached(route) => await hop_along(route)
    :unreachable => await look_for_a_way()
    :caught(_) => {}
  }

  come_to_rest_at(next)
  sound.play_verdict(verdict_on_last_toss(game.run).tone)
  best.count(game.run)
  if game.is_match { await hand_over() }
}

fn come_to_rest_at(take next: Attempt) {
  game.set_attempt(next)
  @just_landed = none
  @phase = :waiting
}

fn fly(flight: Flight) {
  kind = flight.marker.kind
  await animate(flight_seconds, share => @phase = :flying(kind, motion.mid_air(flight, share)))
  sound.play_landing(kind)
  skid_seconds = motion.skid_seconds(flight)
  await animate(skid_seconds, share => @phase = :flying(kind, motion.mid_skid(flight, share)))
}

fn hop_along(route: [Step]) {
  seconds = motion.hop_seconds(route)
  for i in 1..route.size {
    (from, to) = (route[i - 1], route[i])
    await animate(seconds, share => @phase = :hopping(motion.mid_hop(from, to, share)))
    sound.play_step(to.foot)
  }
}

// This gives the player time to see the course as it was judged, before any detour changes it.
fn look_for_a_way() {
  @phase = :stumped
  await sleep(1100ms)
}

fn hand_over() {
  @phase = :lingering
  await sleep(lingering_time)
  @phase = :moving_on
  await viewpoint.pan_to(game.player.child.center().y)
  @phase = :waiting
}
