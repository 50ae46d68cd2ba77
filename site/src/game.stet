// The run that's being played, and the turn that plays out after each toss.
import router
import ./address
import ./best
import ./bookmark { Bookmark }
import ./camera { Camera }
import ./flight { Flight }
import ./frames { animate, each_frame }
import ./kept { Attempt }
import ./lineup { Friend, first_moved_to_last }
import ./marker { Kind, Marker }
import ./motion { Pose, Tumble }
import ./route { Step, reachable_squares, step_on }
import ./sound
import ./wording { verdict_on_last_toss }

// In a match, the view lingers on the result of a toss, and then moves on to the next child.
pub type Phase = waiting | flying(Kind, Tumble) | hopping(Pose) | stumped | lingering | moving_on

const flight_seconds = 0.6
const lingering_time = 1500ms

var attempt = address.attempt_asked_for()
pub live course_number = @attempt.course_number
pub live run = @attempt.run
pub live player = @run.player()
pub live is_match = @run.is_match()
pub var phase = Phase.waiting

// The run only takes in a toss when the turn ends, but its marker is drawn as soon as it stops.
var just_landed: Marker? = none

var bookmark = Bookmark(@attempt.slot(), @attempt)
pub live went_on_elsewhere = @bookmark.went_on_elsewhere

// While a match's address asks who's playing, the course's solo run waits behind the question.
pub var is_choosing_players = address.asks_for_a_match() and not @is_match

var window_size = Window.size()
var focus = @player.child.center().y

pub live can_toss = @phase is :waiting and not @run.is_over()
pub live is_between_tosses = @phase is :waiting | :lingering | :moving_on
pub live has_ended = @phase is :waiting and @run.is_over()
pub live is_under_way = not @run.tosses.is_empty() and not @run.is_over()
pub live could_be_lost = @bookmark.is_unsaved and not @run.is_over()
pub live is_new_best = @attempt.has_beaten_best and @player.score() >= best.centimeters

pub live leaving_question: Text = if @is_match { "Leave this match?" } else { "Leave this run?" }

pub live course = if @just_landed is some(marker) {
  @run.course.with_marker(marker)
} else {
  @run.course
}

pub live reachable = reachable_squares(@course, @run.player().child)
pub live is_walled_in = not @reachable.any(cell => cell.row >= @run.last_row())

// This is the child whose turn it is.
pub live pose = if @phase is :hopping(moving) {
  in_own_spot(@run.turn, moving)
} else {
  waiting_pose(@run.turn)
}

live followed_y = if @phase is :lingering and @run.tosses.last() is some(toss) {
  @run.players[toss.by].child.center().y
} else {
  @pose.point.y
}

pub live camera = Camera { width: F64(@window_size.0), height: F64(@window_size.1), focus: @focus }

pub fn waiting_pose(seat: Int) -> Pose {
  in_own_spot(seat, motion.standing(step_on(@run.course, @run.players[seat].child)))
}

fn in_own_spot(seat: Int, pose: Pose) -> Pose {
  Pose { ..pose, point: motion.own_spot(pose.point, seat, @run.players.size) }
}

pub fn start_another_course() { leave_for_another_course(@bookmark) }

// The page may catch up behind the question, and the answer isn't about those tosses.
pub fn start_another_course_if(agrees: fn() -> Bool) {
  asked_about = copy @bookmark
  if await agrees() { leave_for_another_course(asked_about) }
}

fn leave_for_another_course(leaving: Bookmark) {
  leaving.forget()

  // Another course may have a kept run, which a new one would replace.
  if not @is_match { return open(kept.solo_run_on(kept.any_course())) }

  // These players mustn't be given another match, or replace it.
  number = kept.course_free_for_a_match(kept.any_course(), kept.slots_in_use() + [@attempt.slot()])
  open(Attempt(number, friends: @run.friends()))
}

// This is a replay, or a rematch.
pub fn start_afresh() {
  if catch_up() { return }
  @bookmark.forget()
  open(Attempt(@course_number, friends: first_moved_to_last(@run.friends())))
}

pub fn play_on() {
  if catch_up() { return }
  var next = @attempt
  next.run.play_on()
  @bookmark.keep(next)
  show(next)
}

pub fn toss(flight: Flight) {
  if catch_up() { return }
  @bookmark.drop_news()
  play_turn(flight)
}

pub fn choose_players() { @is_choosing_players = true }

pub fn stop_choosing_players() {
  @is_choosing_players = false
  Window.focus("scene")
}

pub fn start_match(friends: List<Friend>) { open(Attempt(@course_number, friends: friends)) }

pub fn play_alone() { open(kept.solo_run_on(@course_number)) }

// This forgets nothing, since even a toss that's in the air has been kept.
pub fn open(take next: Attempt) {
  @is_choosing_players = false
  @bookmark = Bookmark(next.slot(), next)
  show(next)
}

// Returns whether this page was behind. If so, it now shows what's kept.
fn catch_up() -> Bool {
  show(@bookmark.catch_up() else return false)
  best.count(@run)
  true
}

fn show(take next: Attempt) {
  play_turn.stop()
  @attempt = next
  @phase = :waiting
  @just_landed = none
  @focus = @player.child.center().y
  Window.focus(if @has_ended { "summary" } else { "scene" })
}

// A solo run that only waits behind the question of who's playing hasn't been opened yet.
task note_what_is_open {
  run while not @is_choosing_players
  restart on @course_number, @is_match

  address.point_to(@attempt.slot())

  // The page may have gone before a turn ended, so a run that comes back may not have counted yet.
  best.count(@run)
}

// A page that Back returns to has been frozen, and heard nothing of what was kept meanwhile.
task catch_up_in_view {
  loop {
    await Window.wait_for(["visibilitychange", "pageshow"])
    if Window.is_visible() { _ = catch_up() }
  }
}

task ask_before_losing_run {
  run while @could_be_lost

  await router.ask_before_leaving(@leaving_question)
}

task follow_window_size {
  loop {
    await Window.wait_for(["resize"])
    @window_size = Window.size()
  }
}

// The camera trails her a little, so that the street glides by and doesn't jerk with each hop.
task follow_child {
  run while @focus != @followed_y and @phase is not :moving_on

  await each_frame(seconds => {
    gap = @followed_y - @focus
    @focus = @followed_y - (F64(gap) * (-7.0 * seconds).exp()).to_int_clamped()
    true
  })
}

// The whole turn is settled and kept at once, and the rest of this only shows it.
action play_turn(flight: Flight) {
  skip if running

  var next = @attempt
  toss = next.run.play(flight.marker)
  if best.is_beaten_by(next.run) { next.has_beaten_best = true }
  @bookmark.keep(next)
  sound.wake()
  await fly(flight)
  if toss.stays() { @just_landed = flight.marker }
  match toss.outcome {
    :reached(route) => await hop_along(route)
    :unreachable => await look_for_a_way()
    :caught(_) => {}
  }

  end_turn(next)
  if @is_match { await hand_over() }
}

fn fly(flight: Flight) {
  kind = flight.marker.kind
  await animate(flight_seconds, share => @phase = :flying(kind, motion.mid_air(flight, share)))
  sound.play_landing(kind)
  skid_seconds = motion.skid_seconds(flight)
  await animate(skid_seconds, share => @phase = :flying(kind, motion.mid_skid(flight, share)))
}

fn hop_along(route: [Step]) {
  seconds = motion.hop_seconds(route)
  for i in 1..route.size {
    (from, to) = (route[i - 1], route[i])
    await animate(seconds, share => @phase = :hopping(motion.mid_hop(from, to, share)))
    sound.play_step(to.foot)
  }
}

// This gives the player time to see the course as it was judged, before any detour changes it.
fn look_for_a_way() {
  @phase = :stumped
  await sleep(1100ms)
}

fn end_turn(take next: Attempt) {
  @attempt = next
  @just_landed = none
  @phase = :waiting
  sound.play_verdict(verdict_on_last_toss(@run).tone)
  best.count(@run)
}

fn hand_over() {
  @phase = :lingering
  await sleep(lingering_time)
  @phase = :moving_on
  (from, to) = (@focus, @player.child.center().y)
  await animate(motion.pan_seconds(from, to), share => @focus = motion.mid_pan(from, to, share))
  @phase = :waiting
}
