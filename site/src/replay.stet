// Brings a run back from its course's number and its moves. The rules judge each move again, so
// nothing that was stored can get around them.
import ./flight { Luck, could_toss, launch, swayed, tosses_have_a_limit, within_range }
import ./grid { Point }
import ./marker { Kind, Marker, marks }
import ./run { Moves, Refusal, Run }

// Returns none if there's a toss that its player couldn't have made, or if it played on anywhere
// but at the end of a match.
pub fn replay(course_number: Int, moves: Moves) -> Run? {
  require not moves.friends.is_empty()
  spec start = Run(course_number, friends: moves.friends)
  claim terminates
  claim never panics
  claim identical(result, brought_back(start, moves.markers, moves.played_on_after))
  claim if result is some(run) {
    run.tossed() == moves.markers and run.played_on_after == moves.played_on_after
  }

  Moves { friends, markers, played_on_after } = moves
  var run = Run(course_number, friends: friends)
  for i, marker in markers {
    invariant identical(some(run), played(start, markers[..i], played_on_after))

    proof stays_refused(start, markers, played_on_after, i + 1)
    run = try after_toss(run, marker)
    if played_on_after.has(i + 1) { run = try after_playing_on(run) }
  }

  // This refuses a count that's repeated, out of order, or not that of any toss.
  if run.played_on_after == played_on_after { run } else { none }
}

fn after_toss(take run: Run, marker: Marker) -> Run? {
  claim terminates
  claim never panics
  claim (result is none)
    == (run.is_over()
      or marks(marker, run.player().child)
      or not could_toss(marker, run.player().child, run.player().tosses.size))
  claim if result is some(next) { next.tossed() == run.tossed() + [marker] }

  if not could_toss(marker, run.player().child, run.player().tosses.size) { return none }
  with_toss(run, marker)
}

fn with_toss(take run: Run, marker: Marker) -> Run? {
  _ = run.play(marker) catch Refusal(_) { return none }
  run
}

fn after_playing_on(take run: Run) -> Run? {
  run.play_on() catch Refusal(_) { return none }
  run
}

// What a run comes to after these tosses, if each could have been made in its turn, and it could
// play on after each of those that are counted.
spec fn played(start: Run, markers: [Marker], played_on_after: [Int]) -> Run? {
  claim if result is some(run) { run.tossed() == start.tossed() + markers }

  last = markers.last() else return start
  run = try after_toss(try played(start, markers[..markers.size - 1], played_on_after), last)
  if played_on_after.has(markers.size) { after_playing_on(run) } else { run }
}

pub spec fn brought_back(start: Run, markers: [Marker], played_on_after: [Int]) -> Run? {
  run = try played(start, markers, played_on_after)
  if run.played_on_after == played_on_after { run } else { none }
}

proof fn stays_refused(start: Run, markers: [Marker], played_on_after: [Int], count: Int) {
  require 0 <= count <= markers.size
  claim if played(start, markers[..count], played_on_after) is none {
    played(start, markers, played_on_after) is none
  }

  if count < markers.size {
    stays_refused(start, markers[..markers.size - 1], played_on_after, count)
  }
}

// Whether what's kept of this run brings back exactly this run, with all that decides how it goes
// on.
pub spec fn comes_back(start: Run, run: Run) -> Bool {
  identical(brought_back(start, run.tossed(), run.played_on_after), some(run))
}

pub proof fn a_new_run_comes_back(start: Run) {
  require start.tosses.is_empty()
  claim comes_back(start, start)
}

// This is for any toss that she can make, however it's aimed, timed or skids.
pub proof fn a_run_still_comes_back_after_a_toss(
  start: Run,
  run: Run,
  kind: Kind,
  target: Point,
  seconds: F64,
  luck: Luck,
) {
  require comes_back(start, run) and not run.is_over()

  spec child = run.player().child
  spec tosses_made = run.player().tosses.size
  spec aim = swayed(kind, child, within_range(kind, child, target), tosses_made, seconds)
  spec marker = launch(kind, child, aim, luck).marker
  claim with_toss(run, marker) is some(next) and comes_back(start, next)

  tosses_have_a_limit(kind, child, target, tosses_made, seconds, luck)
  plays_one_more(start, run, marker)
}

proof fn plays_one_more(start: Run, run: Run, marker: Marker) {
  require comes_back(start, run) and not run.is_over()
  require could_toss(marker, run.player().child, run.player().tosses.size)
    and not marks(marker, run.player().child)
  claim with_toss(run, marker) is some(next) and comes_back(start, next)

  if with_toss(run, marker) is some(next) {
    prove next.tossed()[..next.tossed().size - 1] == run.tossed()
    prove not run.played_on_after.has(next.tossed().size)
    prove identical(played(start, next.tossed(), run.played_on_after), some(next))
  }
}

pub proof fn a_match_still_comes_back_after_playing_on(start: Run, run: Run) {
  require comes_back(start, run) and run.is_match() and run.is_over()
  claim after_playing_on(run) is some(next) and comes_back(start, next)

  if after_playing_on(run) is some(next) {
    markers = run.tossed()
    ignores_later_counts(start, markers[..markers.size - 1], run.played_on_after, markers.size)
  }
}

proof fn ignores_later_counts(start: Run, markers: [Marker], played_on_after: [Int], count: Int) {
  require count > markers.size
  claim identical(
    played(start, markers, played_on_after + [count]),
    played(start, markers, played_on_after),
  )

  if markers.size > 0 {
    ignores_later_counts(start, markers[..markers.size - 1], played_on_after, count)
  }
}
