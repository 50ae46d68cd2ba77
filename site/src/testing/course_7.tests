// The markers, runs and matches that most tests use, which are all on course 7.
//
// It begins like this, with lanes 0 to 4 from the left.
//
//  12  . R R . .
//  11  B B . . .
//  10  . R L . .
//   9  . R . L .
//   8  . R . B .
//   7  . R . B .
//   6  . . R L .
//   5  . . B B .
//   4  . . R . R
//   3  . R . . R
//   2  . B . . R
//   1  . B . R .
//   0  . . B . .
import ../lineup { line_up }
import ../marker { Marker }
import ../players { place_among, ranked }
import ../run { Run }
import ./sketch { beanbag_at }

// Each of these is in the middle of a square.
pub const a = beanbag_at(750, 1750)   // Lane 1, row 3
pub const b = beanbag_at(1250, 2250)  // Lane 2, row 4
pub const c = beanbag_at(1750, 3250)  // Lane 3, row 6
pub const d = beanbag_at(1750, 2750)  // Lane 3, row 5
pub const p = beanbag_at(750, 1250)   // Lane 1, row 2
pub const q = beanbag_at(2250, 1750)  // Lane 4, row 3
pub const r = beanbag_at(2250, 2250)  // Lane 4, row 4

// These two are at the sidewalk's left edge, where they miss.
pub const m = beanbag_at(-260, 1750)
pub const n = beanbag_at(-260, 2750)

pub const two_names: List<Text> = ["Ann", "Ben"]
pub const three_names: List<Text> = ["Ann", "Ben", "Cy"]

// In a solo run, A and R close both branches, and C is then a miss that earns a detour.
pub const solo_detour: List<Marker> = [a, r, c]

// Ben's first marker makes Ann miss, and he then uses her detour.
pub const shared_detour: List<Marker> = [a, beanbag_at(2250, 1250), beanbag_at(1250, 2750), b]

// Ann goes in after her fourth toss, and Ben then has the course to himself.
pub const ann_goes_in: List<Marker> = [a, p, n, p, n, p, n, p, m, m, m]

// Ann tosses A ten times, and Ben tosses P between his first and his last.
pub fn ten_rounds(first: Marker, last: Marker) -> List<Marker> {
  ([first] + List.filled(8, p) + [last]).flat_map(marker => [a, marker])
}

// Ann tosses A and then N three times, while Ben tosses M three times.
pub const both_go_in: List<Marker> = [a, m, n, m, n, m, n]

// Once they've played on, Ann gets no new ground, catches Ben's toss, and then scores.
pub const ann_carries_on: List<Marker> = [a, p, b]

pub const five_rounds: List<Marker> = [a, q, a, q, a, q, a, q, a, q]

pub fn run_after(markers: [Marker]) -> Run { after_tosses(Run(7), markers) }

pub fn match_after(
  markers: [Marker],
  names: List<Text> = two_names,
  played_on_after: List<Int> = [],
) -> Run {
  var run = Run(7, friends: line_up(names))
  for marker in markers {
    _ = run.play(marker)
    if played_on_after.has(run.tosses.size) { run.play_on() }
  }

  run
}

pub fn played_on(take run: Run, then: [Marker] = []) -> Run {
  run.play_on()
  after_tosses(run, then)
}

pub fn after_tosses(take run: Run, markers: [Marker]) -> Run {
  for marker in markers { _ = run.play(marker) }
  run
}

// Each player's lane and row, score, misses, and tosses made and left.
pub fn cards(run: Run) -> List<Text> {
  run.players.map(it => {
    left = it.tosses_left() else panic("only a match has cards")
    tosses = "{it.tosses.size} made, {left} left"
    "{it.child.lane},{it.child.row} {it.score()} cm, {it.misses()} missed, {tosses}"
  })
}

// Each player's place, name and score, the winner first.
pub fn standings(run: Run) -> List<Text> {
  expect run.is_over()
  ranked(run.players).map(it => "{place_among(run.players, it)} {it.friend.name} {it.score()}")
}
