// The run or the match that the page shows. session.stet chooses it, and turn.stet brings it up to
// date as each turn ends.
import ./address
import ./best
import ./kept { Attempt }

pub var attempt = address.attempt_asked_for()
pub live course_number = @attempt.course_number
pub live run = @attempt.run
pub live player = @run.player()
pub live is_match = @run.is_match()
pub live is_under_way = not @run.tosses.is_empty() and not @run.is_over()
pub live is_new_best = @attempt.has_beaten_best and @player.score() >= best.centimeters

pub fn set_attempt(take next: Attempt) { @attempt = next }
