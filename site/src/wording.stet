// What the page says about a run.
import ./players { misses_allowed, place_among }
import ./route { Step, leads_to }
import ./run { Run }

pub type Tone = plain | good | poor | bad

pub data Verdict { tone: Tone, headline: Text, detail: Text }

pub fn meters(centimeters: Int) -> Text {
  "{centimeters / 100}.{(centimeters % 100).zero_pad(2)} m"
}

expect [0, 7, 1205].map(meters) == ["0.00 m", "0.07 m", "12.05 m"]

pub const news_from_elsewhere = "The game went on elsewhere."

const invitation = Verdict {
  tone: :plain,
  headline: "Toss a marker into a square",
  detail: "She can never step there again, so leave her a way past.",
}

const playing_on = Verdict {
  tone: :plain,
  headline: "The match plays on",
  detail: "Everyone has five tosses, and no misses.",
}

pub fn verdict_on_last_toss(run: Run) -> Verdict {
  claim if run.latest_toss() is some(last) {
    is_reached = last.outcome is :reached(_)
    is_miss = last.outcome is :unreachable
    (result.headline == "Unreachable!") == (is_miss and run.detour.is_empty())
      and (result.headline == "She was stuck!") == (is_miss and not run.detour.is_empty())
      and (result.headline == "Caught!") == (last.outcome is :caught(_))
      and (result.headline == "On the line") == (is_reached and last.lie == :on_chalk)
      and (result.headline == "Off the course") == (is_reached and last.lie == :off_course)
      and (result.headline == "No new ground")
        == (is_reached and last.lie == :clean and last.score == 0)
  }

  claim (result.headline == "The match plays on") == run.has_just_played_on()

  // The verdict is shown with the course as it is now, which may have gained a detour.
  claim if run.latest_toss() is some(last) and result.headline == "Unreachable!" {
    every route: List<Step> {
      not leads_to(run.course, run.players[last.by].child, route, last.marker)
    }
  }

  // The player is congratulated for each toss that scored, and for no other.
  claim (result.tone == :good) == (run.latest_toss() is some(last) and last.score > 0)
  claim if run.latest_toss() is some(last) and last.score > 0 {
    result.headline == "+{meters(last.score)}"
  }

  if run.has_just_played_on() { return playing_on }
  toss = run.latest_toss() else return invitation
  if toss.outcome is :caught(catcher) {
    detail = "{run.name_of(catcher)} caught it, so it doesn't stay."
    return Verdict { tone: :poor, headline: "Caught!", detail }
  }

  if toss.is_miss() {
    // A detour often leads to the marker, so it may not be unreachable any more.
    headline = if run.detour.is_empty() { "Unreachable!" } else { "She was stuck!" }
    detail =
      "No hopping route got there. That's miss {run.players[toss.by].misses()} of {misses_allowed}."
    return Verdict { tone: :bad, headline, detail }
  }

  match toss.lie {
    :clean if toss.score > 0 => Verdict {
      tone: :good,
      headline: "+{meters(toss.score)}",
      detail: "A clean landing.",
    }
    :clean => no_score("No new ground", "She has already reached a marker this far out")
    :on_chalk => no_score("On the line", "It's touching chalk")
    :off_course => no_score("Off the course", "It isn't in a square")
  }
}

fn no_score(headline: Str, reason: Str) -> Verdict {
  Verdict { tone: :poor, headline, detail: "{reason}, so it scores nothing." }
}

// All that's said between tosses. The way ahead is that of the child who's about to toss.
pub data News { whose_toss: Text? = none, verdict: Verdict, way_ahead: Text? }

pub fn news_of(run: Run, is_walled_in: Bool) -> News {
  claim result.verdict.headline == verdict_on_last_toss(run).headline
    and result.verdict.tone == verdict_on_last_toss(run).tone

  var verdict = verdict_on_last_toss(run)
  sequel = sequel_to_a_miss(run, is_walled_in)
  if not run.is_match() {
    return News { verdict, way_ahead: sequel else closed_way(run, is_walled_in) }
  }

  // The way ahead is another child's, so what became of this one goes with the verdict.
  if sequel is some(sentence) { verdict.detail += " {sentence}" }
  var turn = "{run.name_of(run.turn)}'s turn."
  if closed_way(run, is_walled_in) is some(warning) { turn += " {warning}" }
  News {
    whose_toss: run.latest_toss().map(toss => "{run.name_of(toss.by)}'s toss: "),
    verdict,
    way_ahead: if run.is_over() { none } else { turn },
  }
}

// What became of the child who tossed last, if she missed.
fn sequel_to_a_miss(run: Run, is_walled_in: Bool) -> Text? {
  toss = try run.latest_toss()
  if not toss.is_miss() { return none }
  sequel_for(run.is_match(), run.players[toss.by].is_out(), not run.detour.is_empty(), is_walled_in)
}

table sequel_for(is_match: Bool, is_out: Bool, has_detour: Bool, is_walled_in: Bool) -> Text? {
  true  | true  | _     | _     => "She goes in for dinner."
  true  | false | true  | _     => "She chalked a detour."
  false | false | true  | false => "So she has chalked a detour."
  false | false | true  | true  => "She has chalked a detour, but the way is still closed."
  false | false | false | true  => "She has no room for a detour."
  _     | _     | _     | _     => none
}

fn closed_way(run: Run, is_walled_in: Bool) -> Text? {
  if run.is_over() or not is_walled_in { return none }
  if run.would_miss_reopen() {
    return "The way ahead is closed. A detour will cost you a miss."
  }

  "The way ahead is closed. Claim what's left!"
}

pub fn who_won(run: Run) -> Text {
  winners = run.players.filter(player => place_among(run.players, player) == 1)
  var names = winners.map(player => player.friend.name)
  last = names.pop() else panic("somebody is always first")
  if names.is_empty() { "{last} wins!" } else { "{names.join(", ")} and {last} share the win!" }
}
