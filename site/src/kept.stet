// The runs that the browser keeps. A course has one slot for a solo run, and another for a match.
import json { Json }
import ./lineup { Friend, could_play, loner }
import ./marker { Marker }
import ./replay { replay }
import ./run { Moves, Run }

pub type Slot = for_run(course_number: Int) | for_match(course_number: Int)

pub fn Slot.course_number(self) -> Int {
  match self {
    :for_run(number) | :for_match(number) => number
  }
}

// A run or a match, with what the page has to know about it that the rules don't.
pub data Attempt { course_number: Int, run: Run, has_beaten_best: Bool = false }

pub fn Attempt.new(course_number: Int, friends: List<Friend> = [loner]) -> Attempt {
  Attempt { course_number, run: Run(course_number, friends: friends) }
}

pub fn Attempt.slot(self) -> Slot {
  if @run.is_match() { :for_match(@course_number) } else { :for_run(@course_number) }
}

// How an attempt is spelled in JSON. Browsers hold this text, so its fields can't change. It's
// stored whole at each toss, so two tabs on one course can't mix their tosses.
data Stored {
  // Only a match has these.
  players: List<Friend>? = none,
  markers: List<Marker>,
  // Only a match that has played on has this.
  played_on_after: List<Int>? = none,
  has_beaten_best: Bool,
  // This only saves replaying each finished run in the search for an unfinished one.
  is_over: Bool,
}

Stored is Json { is_saved = true }

fn Stored.new(attempt: Attempt) -> Stored {
  Moves { friends, markers, played_on_after } = attempt.run.moves()
  Stored {
    players: if attempt.run.is_match() { friends } else { none },
    markers,
    played_on_after: if played_on_after.is_empty() { none } else { played_on_after },
    has_beaten_best: attempt.has_beaten_best,
    is_over: attempt.run.is_over(),
  }
}

// It's the slot that says whether this is a match, whatever the text has.
fn Stored.moves(self, slot: Slot) -> Moves {
  Moves {
    friends: if slot is :for_match(_) { @players else [] } else { [loner] },
    markers: @markers,
    played_on_after: @played_on_after else [],
  }
}

// The keys of the slots that have been tossed in, the latest last.
const order_key = "tossed_on"

fn key_of(slot: Slot) -> Text {
  match slot {
    :for_run(number) => "run/{number}"
    :for_match(number) => "match/{number}"
  }
}

fn slot_with_key(key: Str) -> Slot? {
  match key.cut('/') {
    ("run", some(number)) => :for_run(try number.to_int())
    ("match", some(number)) => :for_match(try number.to_int())
    else => none
  }
}

fn read_stored(slot: Slot) -> Stored? {
  json.try_decode<Stored>(try Storage.get(:local, key_of(slot)))
}

fn erase(slot: Slot) { _ = Storage.set(:local, key_of(slot), none) }

fn read_order() -> List<Text> {
  text = Storage.get(:local, order_key) else return []

  // Before there were matches, this was a list of courses' numbers.
  if json.try_decode<List<Int>>(text) is some(numbers) {
    return numbers.map(number => key_of(:for_run(number)))
  }

  json.try_decode<List<Text>>(text) else []
}

// `seen` is what this page last kept or brought back. Returns false if it wasn't stored.
pub fn keep(attempt: Attempt, seen: read Moves?) -> Bool {
  spec slot = attempt.slot()

  // It only ever replaces nothing, what this page has seen, or what can't be brought back.
  claim before Storage.set(_, _, _) {
    last read_stored(slot) returned found
      and (found is none
        or (found is some(stored) and stored.moves(slot) == seen)
        or last bring_back(slot) returned none)
  }

  if unseen(attempt.slot(), seen) is not none { return false }
  key = key_of(attempt.slot())
  is_kept = Storage.set(:local, key, json.encode(Stored(attempt)))
  order = read_order().filter(other => other != key) + [key]
  _ = Storage.set(:local, order_key, json.encode(order))
  is_kept
}

// Returns none if what's stored isn't a run that could have been played in this slot.
fn bring_back(slot: Slot) -> Attempt? {
  stored = try read_stored(slot)
  (course_number, moves) = (slot.course_number(), stored.moves(slot))
  if slot is :for_match(_) and not could_play(moves.friends) { return none }
  run = try replay(course_number, moves)
  Attempt { course_number, run, has_beaten_best: stored.has_beaten_best and not run.is_match() }
}

// The same, but it also erases whatever can't be brought back.
pub fn bring_back_or_drop(slot: Slot) -> Attempt? {
  attempt = bring_back(slot)
  if attempt is none { erase(slot) }
  attempt
}

// What's kept in this slot, if it can be brought back and isn't what this page has seen.
pub fn unseen(slot: Slot, seen: read Moves?) -> Attempt? {
  stored = try read_stored(slot)
  if stored.moves(slot) == seen { none } else { bring_back(slot) }
}

// The course's kept run, or else a fresh one.
pub fn solo_run_on(course_number: Int) -> Attempt {
  bring_back_or_drop(:for_run(course_number)) else Attempt(course_number)
}

pub fn slots_in_use() -> List<Slot> { Storage.keys(:local).filter_map(key => slot_with_key(key)) }

pub fn any_course() -> Int { 1 + Random.below(9999) }

// The first course, from this number on, whose slot for a match isn't among those.
pub fn course_free_for_a_match(from: Int, taken: [Slot]) -> Int {
  var number = from
  while taken.has(:for_match(number)) { number += 1 }
  number
}

expect course_free_for_a_match(5, [:for_match(6), :for_run(7), :for_match(5), :for_match(8)]) == 7

// The unfinished run or match that was last tossed in. One that's missing from the order counts as
// the oldest.
pub fn latest_unfinished() -> Attempt? {
  order = read_order()
  for slot in reverse slots_in_use().sorted_by(it => order.find(key_of(it)) else -1) {
    if read_stored(slot) is some(stored) and stored.is_over { continue }
    if bring_back_or_drop(slot) is some(attempt) and not attempt.run.is_over() { return attempt }
  }

  none
}

// If what's kept isn't what this page has seen, it's another page's, and so it stays.
pub fn forget(slot: Slot, seen: Moves) {
  claim before Storage.set(_, key, _) {
    key == key_of(slot)
      and last read_stored(slot) returned some(stored)
      and stored.moves(slot) == seen
  }

  if read_stored(slot) is some(stored) and stored.moves(slot) == seen { erase(slot) }
}
