// What the page says about a run.
import ./players { misses_allowed, place_among }
import ./route { Step, leads_to }
import ./run { Run }

pub type Tone = plain | good | poor | bad

pub data Verdict { tone: Tone, headline: Text, detail: Text }

pub fn meters(centimeters: Int) -> Text {
  "{centimeters / 100}.{(centimeters % 100).zero_pad(2)} m"
}

expect [0, 7, 1205].map(meters) == ["0.00 m", "0.07 m", "12.05 m"]

pub const news_from_elsewhere = "The game went on elsewhere."

const invitation = Verdict {
  tone: :plain,
  headline: "Toss a marker into a square",
  detail: "She can never step there again, so leave her a way past.",
}

const playing_on = Verdict {
  tone: :plain,
  headline: "The match plays on",
  detail: "Everyone has five tosses, and no misses.",
}

pub fn verdict_on_last_toss(run: Run) -> Verdict {
  claim if run.latest_toss() is some(last) {
    is_reached = last.outcome is :reached(_)
    is_miss = last.outcome is :unreachable
    (result.headline == "Unreachable!") == (is_miss and run.detour.is_empty())
      and (result.headline == "She was stuck!") == (is_miss and not run.detour.is_empty())
      and (result.headline == "Caught!") == (last.outcome is :caught(_))
      and (result.headline == "On the line") == (is_reached and last.lie == :on_chalk)
      and (result.headline == "Off the course") == (is_reached and last.lie == :off_course)
      and (result.headline == "No new ground")
        == (is_reached and last.lie == :clean and last.score == 0)
  }

  claim (result.headline == "The match plays on") == run.has_just_played_on()

  // The verdict is shown with the course as it is now, which may have gained a detour.
  claim if run.latest_toss() is some(last) and result.headline == "Unreachable!" {
    every route: List<Step> {
      not leads_to(run.course, run.players[last.by].child, route, last.marker)
    }
  }

  // The player is congratulated for each toss that scored, and for no other.
  claim (result.tone == :good) == (run.latest_toss() is some(last) and last.score > 0)
  claim if run.latest_toss() is some(last) and last.score > 0 {
    result.headline == "+{meters(last.score)}"
  }

  if run.has_just_played_on() { return playing_on }
  toss = run.latest_toss() else return invitation
  if toss.outcome is :caught(catcher) {
    detail = "{run.name_of(catcher)} caught it, so it doesn't stay."
    return Verdict { tone: :poor, headline: "Caught!", detail }
  }

  if toss.is_miss() {
    // A detour often leads to the marker, so it may not be unreachable any more.
    headline = if run.detour.is_empty() { "Unreachable!" } else { "She was stuck!" }
    detail =
      "No hopping route got there. That's miss {run.players[toss.by].misses()} of {misses_allowed}."
    return Verdict { tone: :bad, headline, detail: detail + after_a_miss(run, toss.by) }
  }

  match toss.lie {
    :clean if toss.score > 0 => Verdict {
      tone: :good,
      headline: "+{meters(toss.score)}",
      detail: "A clean landing.",
    }
    :clean => no_score("No new ground", "She has already reached a marker this far out")
    :on_chalk => no_score("On the line", "It's touching chalk")
    :off_course => no_score("Off the course", "It isn't in a square")
  }
}

// A match's news is for the next player, so the verdict has to say what became of this one.
fn after_a_miss(run: Run, seat: Int) -> Str {
  if not run.is_match() { return "" }
  if run.players[seat].is_out() { return " She goes in for dinner." }
  if run.detour.is_empty() { "" } else { " She chalked a detour." }
}

pub fn whose_toss_it_was(run: Run) -> Text? {
  if not run.is_match() { return none }
  "{run.name_of((try run.latest_toss()).by)}'s toss: "
}

fn no_score(headline: Str, reason: Str) -> Verdict {
  Verdict { tone: :poor, headline, detail: "{reason}, so it scores nothing." }
}

pub fn news_of_the_way_ahead(run: Run, is_walled_in: Bool) -> Text? {
  if run.is_over() { return none }
  if run.is_match() {
    turn = "{run.name_of(run.turn)}'s turn."
    return if is_walled_in { "{turn} {news_of_a_closed_way(run)}" } else { turn }
  }

  has_detour = not run.detour.is_empty()
  if not is_walled_in {
    return if has_detour { "So she has chalked a detour." } else { none }
  }

  if has_detour {
    return "She has chalked a detour, but the way is still closed."
  }

  if run.tosses.last() is some(toss) and toss.is_miss() { return "She has no room for a detour." }
  news_of_a_closed_way(run)
}

fn news_of_a_closed_way(run: Run) -> Str {
  if run.would_miss_reopen() {
    return "The way ahead is closed. A detour will cost you a miss."
  }

  "The way ahead is closed. Claim what's left!"
}

pub fn who_won(run: Run) -> Text {
  winners = run.players.filter(player => place_among(run.players, player) == 1)
  var names = winners.map(player => player.friend.name)
  last = names.pop() else panic("somebody is always first")
  if names.is_empty() { "{last} wins!" } else { "{names.join(", ")} and {last} share the win!" }
}
