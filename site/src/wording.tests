import random
import ./route { reachable_squares }
import ./testing/course_7 {
  a, ann_goes_in, both_go_in, m, match_after, p, played_on, q, r, run_after, shared_detour,
  solo_detour, ten_rounds,
}
import ./testing/robots { random_match_toss, unnamed_match }
import ./testing/sketch { stone_at, stone_on }

// testing/course_7.tests has a map of course 7.
test "each kind of toss gets its own verdict" {
  var run = Run(7)
  tosses = [
    (stone_on(1, 3), Tone.good, "+1.75 m"),
    (stone_on(4, 2), Tone.poor, "No new ground"),
    (stone_at(2091, 1750), Tone.bad, "She was stuck!"),
    (stone_at(435, 1750), Tone.poor, "On the line"),
    (stone_at(434, 1750), Tone.poor, "Off the course"),
    (stone_at(-260, 1750), Tone.bad, "Unreachable!"),
  ]
  for (marker, tone, headline) in tosses {
    _ = run.play(marker)
    verdict = verdict_on_last_toss(run)
    expect verdict.tone == tone and verdict.headline == headline
  }
}

test "a miss behind two whole rows of markers gets no detour, and says so" {
  var run = Run(7)

  // Each of these lies on a corner, and so touches two lanes of rows 1 and 2.
  for x in [500, 1500, 2000] { expect not run.play(stone_at(x, 1000)).is_miss() }
  expect run.play(stone_on(2, 5)).is_miss()
  expect news_of(run, is_walled_in: true).way_ahead == "She has no room for a detour."
}

test "a solo run tells of a detour apart from the verdict, and whether it opened the way" {
  run = run_after(solo_detour)
  expect news_of(run, is_walled_in: false).verdict.detail.ends_with("That's miss 1 of 3.")
  expect news_of(run, is_walled_in: false).way_ahead == "So she has chalked a detour."
  expect news_of(run, is_walled_in: true).way_ahead
    == "She has chalked a detour, but the way is still closed."
  expect news_of(run_after([a, r, m, m, m]), is_walled_in: true).way_ahead is none
}

test "the page doesn't offer a detour that she has no room for" {
  var run = Run(7)
  for x in [500, 1500, 2000] { _ = run.play(stone_at(x, 1000)) }
  news = news_of(run, is_walled_in: true).way_ahead
  expect news == "The way ahead is closed. Claim what's left!"
}

fn is_shut(run: Run) -> Bool {
  reachable_squares(run.course, run.player().child).all(cell => cell.row < run.last_row())
}

test "the news is true of the way ahead, and of what a miss would buy" (seed: u32) {
  var run = Run(seed), rng = random.new(seed)
  for _ in 0..12 {
    // Stones on the corners just ahead of her soon wall her in.
    _ = run.play(
      stone_at(500 * rng.between(1, 4), 500 * (run.player().child.row + rng.between(2, 4)))
    )
    if run.is_over() { break }
    news = news_of(run, is_shut(run)).way_ahead else ""
    expect (news.contains("closed") or news.contains("no room")) == is_shut(run)
    if not news.starts_with("The way ahead is closed") { continue }

    var after_a_miss = copy run
    expect after_a_miss.play(stone_at(-2000, 0)).is_miss()
    expect news.contains("A detour will cost you a miss") == not is_shut(after_a_miss)
  }
}

fn all_that_is_said(run: Run) -> List<Text> {
  News { whose_toss, verdict, way_ahead } = news_of(run, is_shut(run))
  [(whose_toss else "") + verdict.headline, verdict.detail, way_ahead else ""]
}

test "in a match, the verdict is on the last player's toss, and the news is for the next" {
  expect all_that_is_said(match_after([]))[2] == "Ann's turn."
  expect all_that_is_said(match_after([a, p]))
    == ["Ben's toss: Caught!", "Ann caught it, so it doesn't stay.", "Ann's turn."]
  expect all_that_is_said(match_after(shared_detour[..2])) == [
    "Ben's toss: +1.25 m",
    "A clean landing.",
    "Ann's turn. The way ahead is closed. A detour will cost you a miss.",
  ]
  expect all_that_is_said(match_after(shared_detour[..3])) == [
    "Ann's toss: She was stuck!",
    "No hopping route got there. That's miss 1 of 3. She chalked a detour.",
    "Ben's turn.",
  ]
  expect all_that_is_said(match_after(ann_goes_in[..7])) == [
    "Ann's toss: Unreachable!",
    "No hopping route got there. That's miss 3 of 3. She goes in for dinner.",
    "Ben's turn.",
  ]
  expect all_that_is_said(match_after(ann_goes_in))[2].is_empty()
}

test "a detour isn't offered to a player who'd have no toss left to use it" {
  rounds = shared_detour[..2] + List.filled(8, [a, p]).flat_map(it => it)
  expect all_that_is_said(match_after(rounds[..16]))[2].ends_with("will cost you a miss.")
  expect all_that_is_said(match_after(rounds))[2].ends_with("Claim what's left!")
}

test "playing on takes the last verdict's place, until the next toss" {
  expect all_that_is_said(played_on(match_after(both_go_in)))
    == ["The match plays on", "Everyone has five tosses, and no misses.", "Ann's turn."]
  expect all_that_is_said(played_on(match_after(both_go_in), then: [a]))[0]
    == "Ann's toss: No new ground"
  expect all_that_is_said(played_on(match_after(both_go_in), then: [a, m]))[1]
    .ends_with("miss 1 of 3.")
}

test "after playing on, a detour is offered until her last toss" {
  ended = match_after(ten_rounds(m, q))
  expect all_that_is_said(played_on(ended, then: [a, q, a, q, a, q]))[2].ends_with("a miss.")
  expect all_that_is_said(played_on(ended, then: [a, q, a, q, a, q, a, q]))[2].ends_with("left!")
}

test "a match's news is true of the child who's about to toss" (seed: u32) {
  var run = unnamed_match(seed), rng = random.new(seed)
  while not run.is_over() {
    news = all_that_is_said(run)[2]
    expect news.starts_with("Player {run.turn + 1}'s turn.")
    expect news.contains("closed") == is_shut(run)
    if news.contains("detour") {
      var missed = copy run
      child = missed.players[missed.play(stone_at(-2000, 0)).by].child
      expect reachable_squares(missed.course, child).any(cell => cell.row >= run.last_row())
    }

    _ = run.play(random_match_toss(run, edit rng))
  }
}
