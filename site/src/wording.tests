import random
import ./route { reachable_squares }
import ./sketch { stone_at, stone_on }

// player.tests has a map of course 7.
test "each kind of toss gets its own verdict" {
  var run = Run(7)
  tosses = [
    (stone_on(1, 3), Tone.good, "+1.75 m"),
    (stone_on(4, 2), Tone.poor, "No new ground"),
    (stone_at(2091, 1750), Tone.bad, "She was stuck!"),
    (stone_at(435, 1750), Tone.poor, "On the line"),
    (stone_at(434, 1750), Tone.poor, "Off the course"),
    (stone_at(-260, 1750), Tone.bad, "Unreachable!"),
  ]
  for (marker, tone, headline) in tosses {
    _ = run.play(marker)
    verdict = verdict_on_last_toss(run)
    expect verdict.tone == tone and verdict.headline == headline
  }
}

test "a miss behind two whole rows of markers gets no detour, and says so" {
  var run = Run(7)

  // Each of these lies on a corner, and so touches two lanes of rows 1 and 2.
  for x in [500, 1500, 2000] { expect not run.play(stone_at(x, 1000)).is_miss() }
  expect run.play(stone_on(2, 5)).is_miss()
  expect news_of_the_way_ahead(run, is_walled_in: true) == "She has no room for a detour."
}

test "the page doesn't offer a detour that she has no room for" {
  var run = Run(7)
  for x in [500, 1500, 2000] { _ = run.play(stone_at(x, 1000)) }
  news = news_of_the_way_ahead(run, is_walled_in: true)
  expect news == "The way ahead is closed. Claim what's left!"
}

fn is_shut(run: Run) -> Bool {
  reachable_squares(run.course, run.player().child).all(cell => cell.row < run.last_row())
}

test "the news is true of the way ahead, and of what a miss would buy" (seed: u32) {
  var run = Run(seed), rng = random.new(seed)
  for _ in 0..12 {
    // Stones on the corners just ahead of her soon wall her in.
    _ = run.play(
      stone_at(500 * rng.between(1, 4), 500 * (run.player().child.row + rng.between(2, 4)))
    )
    if run.is_over() { break }
    news = news_of_the_way_ahead(run, is_shut(run)) else ""
    expect (news.contains("closed") or news.contains("no room")) == is_shut(run)
    if not news.starts_with("The way ahead is closed") { continue }

    var after_a_miss = copy run
    expect after_a_miss.play(stone_at(-2000, 0)).is_miss()
    expect news.contains("A detour will cost you a miss") == not is_shut(after_a_miss)
  }
}
