// What the player can ask for, and how each request stays in step with what the browser keeps.
//
// The bookmark says whether this page is behind. A request that would add to the run or restart it
// first catches up, and isn't carried out if there was anything to catch up with.
import router
import ./address
import ./best
import ./bookmark { Bookmark }
import ./flight { Flight }
import ./game
import ./kept { Attempt }
import ./lineup { Friend, first_moved_to_last }
import ./turn

var bookmark = Bookmark(game.attempt.slot(), game.attempt)

pub live went_on_elsewhere = @bookmark.went_on_elsewhere
pub live could_be_lost = @bookmark.is_unsaved and not game.run.is_over()

pub live leaving_question: Text = if game.is_match {
  "Leave this match?"
} else {
  "Leave this run?"
}

// While a match's address asks who's playing, the course's solo run waits behind the question.
pub var is_choosing_players = address.asks_for_a_match() and not game.is_match

// Returns whether this page was behind. If so, it now shows what's kept.
fn catch_up() -> Bool {
  turn.skip_to(@bookmark.catch_up() else return false)
  best.count(game.run)
  true
}

// A page that Back returns to has been frozen, and heard nothing of what was kept meanwhile.
task catch_up_in_view {
  loop {
    await Window.wait_for(["visibilitychange", "pageshow"])
    if Window.is_visible() { _ = catch_up() }
  }
}

// The whole turn is settled and kept at once, before any of it is shown.
pub fn toss(flight: Flight) {
  if not turn.can_toss or catch_up() { return }
  var next = game.attempt
  judged = next.run.play(flight.marker)
  if best.is_beaten_by(next.run) { next.has_beaten_best = true }
  @bookmark.drop_news()
  @bookmark.keep(next)
  turn.act_out(flight, judged, next)
}

pub fn play_on() {
  if catch_up() { return }
  var next = game.attempt
  next.run.play_on()
  @bookmark.keep(next)
  turn.skip_to(next)
}

// This is a replay, or a rematch.
pub fn start_afresh() {
  if catch_up() { return }
  @bookmark.forget()
  open(Attempt(game.course_number, friends: first_moved_to_last(game.run.friends())))
}

pub fn start_another_course() { leave_for_another_course(@bookmark) }

// The page may catch up behind the question, and the answer isn't about those tosses.
pub fn start_another_course_if(agrees: fn() -> Bool) {
  asked_about = copy @bookmark
  if await agrees() { leave_for_another_course(asked_about) }
}

fn leave_for_another_course(leaving: Bookmark) {
  leaving.forget()

  // Another course may have a kept run, which a new one would replace.
  if not game.is_match { return open(kept.solo_run_on(kept.any_course())) }

  // These players mustn't be given another match, or replace it.
  taken = kept.slots_in_use() + [game.attempt.slot()]
  number = kept.course_free_for_a_match(kept.any_course(), taken)
  open(Attempt(number, friends: game.run.friends()))
}

pub fn choose_players() { @is_choosing_players = true }

pub fn stop_choosing_players() {
  @is_choosing_players = false
  Window.focus("scene")
}

pub fn start_match(friends: List<Friend>) { open(Attempt(game.course_number, friends: friends)) }

pub fn play_alone() { open(kept.solo_run_on(game.course_number)) }

// Goes to another run or match. This forgets nothing, since even a toss in the air has been kept.
pub fn open(take next: Attempt) {
  @is_choosing_players = false
  @bookmark = Bookmark(next.slot(), next)
  turn.skip_to(next)
}

// A solo run that only waits behind the question of who's playing hasn't been opened yet.
task note_what_is_open {
  run while not @is_choosing_players
  restart on game.course_number, game.is_match

  address.point_to(game.attempt.slot())

  // The page may have gone before a turn ended, so a run that comes back may not have counted yet.
  best.count(game.run)
}

task ask_before_losing_run {
  run while @could_be_lost

  await router.ask_before_leaving(@leaving_question)
}
