// The runs that the browser keeps. A course has one slot for a solo run, and another for a match.
import json { Json }
import ./lineup { Friend, could_play, loner }
import ./marker { Marker }
import ./replay { replay }
import ./run { Run }

pub type Slot = solo(course_number: Int) | shared(course_number: Int)

pub data Attempt { course_number: Int, run: Run, has_beaten_best: Bool = false }

pub fn Attempt.new(course_number: Int, friends: List<Friend> = [loner]) -> Attempt {
  Attempt { course_number, run: Run(course_number, friends: friends) }
}

pub fn Attempt.slot(self) -> Slot {
  if @run.is_match() { :shared(@course_number) } else { :solo(@course_number) }
}

// All that has been done in a run, and in a match who did it. It tells one page's from another's.
pub data Moves { players: List<Friend>?, markers: List<Marker>, played_on_after: List<Int> }

pub fn Attempt.moves(self) -> Moves {
  Moves {
    players: players_to_store(@run),
    markers: @run.tossed(),
    played_on_after: @run.played_on_after,
  }
}

// A run is stored whole at each toss, so two tabs on one course can't mix their tosses.
data Stored {
  // Only a match has these.
  players: List<Friend>? = none,
  markers: List<Marker>,
  // Only a match that has played on has this.
  played_on_after: List<Int>? = none,
  has_beaten_best: Bool,
  // This only saves replaying each finished run in the search for an unfinished one.
  is_over: Bool,
}

Stored is Json { is_saved = true }

fn Stored.moves(self, slot: Slot) -> Moves {
  Moves {
    players: if slot is :shared(_) { @players } else { none },
    markers: @markers,
    played_on_after: @played_on_after else [],
  }
}

fn players_to_store(run: Run) -> List<Friend>? {
  if run.is_match() { run.friends() } else { none }
}

// The keys of the slots that have been tossed in, the latest last.
const order_key = "tossed_on"

fn key_of(slot: Slot) -> Text {
  match slot {
    :solo(number) => "run/{number}"
    :shared(number) => "match/{number}"
  }
}

fn slot_with_key(key: Str) -> Slot? {
  match key.cut('/') {
    ("run", some(number)) => :solo(try number.to_int())
    ("match", some(number)) => :shared(try number.to_int())
    else => none
  }
}

fn read_stored(slot: Slot) -> Stored? {
  json.try_decode<Stored>(try Storage.get(:local, key_of(slot)))
}

fn erase(slot: Slot) { _ = Storage.set(:local, key_of(slot), none) }

fn read_order() -> List<Text> {
  text = Storage.get(:local, order_key) else return []

  // Before there were matches, this was a list of courses' numbers.
  if json.try_decode<List<Int>>(text) is some(numbers) {
    return numbers.map(number => key_of(:solo(number)))
  }

  json.try_decode<List<Text>>(text) else []
}

// `seen` is what this page last kept or brought back. Returns false if it wasn't stored.
pub fn keep(attempt: Attempt, seen: Moves) -> Bool {
  spec slot = attempt.slot()

  // It only ever replaces nothing, what this page has seen, or what can't be brought back.
  claim before Storage.set(_, _, _) {
    last read_stored(slot) returned found
      and (found is none
        or (found is some(stored) and stored.moves(slot) == seen)
        or last play_back(slot) returned none)
  }

  if unseen(attempt.slot(), seen) is not none { return false }
  (run, key) = (attempt.run, key_of(attempt.slot()))
  stored = Stored {
    players: players_to_store(run),
    markers: run.tossed(),
    played_on_after: if run.played_on_after.is_empty() { none } else { run.played_on_after },
    has_beaten_best: attempt.has_beaten_best,
    is_over: run.is_over(),
  }

  is_kept = Storage.set(:local, key, json.encode(stored))
  order = read_order().filter(other => other != key) + [key]
  _ = Storage.set(:local, order_key, json.encode(order))
  is_kept
}

// Whatever is stored in this slot is dropped, if it isn't a run that could have been played there.
pub fn resume(slot: Slot) -> Attempt? {
  attempt = play_back(slot)
  if attempt is none { erase(slot) }
  attempt
}

fn play_back(slot: Slot) -> Attempt? {
  stored = try read_stored(slot)
  Moves { players, markers, played_on_after } = stored.moves(slot)
  match slot {
    :solo(course_number) => Attempt {
      course_number,
      run: try replay(course_number, markers, played_on_after: played_on_after),
      has_beaten_best: stored.has_beaten_best,
    }
    :shared(course_number) => {
      friends = try players
      if not could_play(friends) { return none }
      run = try replay(course_number, markers, friends: friends, played_on_after: played_on_after)
      Attempt { course_number, run }
    }
  }
}

// What's kept in this slot, if it can be brought back and isn't what this page has seen.
pub fn unseen(slot: Slot, seen: read Moves?) -> Attempt? {
  stored = try read_stored(slot)
  if stored.moves(slot) == seen { none } else { play_back(slot) }
}

pub fn resume_or_start(course_number: Int) -> Attempt {
  resume(:solo(course_number)) else Attempt(course_number)
}

pub fn slots_in_use() -> List<Slot> { Storage.keys(:local).filter_map(key => slot_with_key(key)) }

// The first course, from this number on, whose slot for a match isn't among those.
pub fn course_free_for_a_match(from: Int, taken: [Slot]) -> Int {
  var number = from
  while taken.has(:shared(number)) { number += 1 }
  number
}

expect course_free_for_a_match(5, [:shared(6), :solo(7), :shared(5), :shared(8)]) == 7

// The unfinished run or match that was last tossed in. One that's missing from the order counts as
// the oldest.
pub fn resume_latest() -> Attempt? {
  order = read_order()
  for slot in reverse slots_in_use().sorted_by(it => order.find(key_of(it)) else -1) {
    if read_stored(slot) is some(stored) and stored.is_over { continue }
    if resume(slot) is some(attempt) and not attempt.run.is_over() { return attempt }
  }

  none
}

// If what's kept isn't what this page has seen, it's another page's, and so it stays.
pub fn forget(slot: Slot, seen: Moves) {
  claim before Storage.set(_, key, _) {
    key == key_of(slot)
      and last read_stored(slot) returned some(stored)
      and stored.moves(slot) == seen
  }

  if read_stored(slot) is some(stored) and stored.moves(slot) == seen { erase(slot) }
}
