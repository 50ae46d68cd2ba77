// The runs that the browser keeps, one for each course that has been tossed on.
import json { Json }
import ./marker { Marker }
import ./replay { replay }
import ./run { Run }

pub data Attempt { course_number: Int, run: Run, has_beaten_best: Bool = false }

pub fn Attempt.new(course_number: Int) -> Attempt {
  Attempt { course_number, run: Run(course_number) }
}

// A run is stored whole at each toss, so two tabs on one course can't mix their tosses.
data Stored {
  markers: List<Marker>,
  has_beaten_best: Bool,
  // This only saves replaying each finished run in the search for an unfinished one.
  is_over: Bool,
}

Stored is Json { is_saved = true }

const key_prefix = "run/"

// The numbers of the courses that have been tossed on, the latest last.
const order_key = "tossed_on"

fn key_of(course_number: Int) -> Text { "{key_prefix}{course_number}" }

fn read_stored(course_number: Int) -> Stored? {
  json.try_decode<Stored>(try Storage.get(:local, key_of(course_number)))
}

fn erase(course_number: Int) { _ = Storage.set(:local, key_of(course_number), none) }

fn read_order() -> List<Int> {
  text = Storage.get(:local, order_key) else return []
  json.try_decode<List<Int>>(text) else []
}

// Returns false if the browser wouldn't store it.
pub fn keep(attempt: Attempt) -> Bool {
  Attempt { course_number, run, has_beaten_best } = attempt
  stored = Stored { markers: run.course.markers, has_beaten_best, is_over: run.is_over() }
  is_kept = Storage.set(:local, key_of(course_number), json.encode(stored))
  order = read_order().filter(number => number != course_number) + [course_number]
  _ = Storage.set(:local, order_key, json.encode(order))
  is_kept
}

// Whatever is stored for this course is dropped, if it isn't a run that she could have played.
fn resume(course_number: Int) -> Attempt? {
  if read_stored(course_number) is some(stored)
      and replay(course_number, stored.markers) is some(run) {
    return Attempt { course_number, run, has_beaten_best: stored.has_beaten_best }
  }

  erase(course_number)
  none
}

pub fn resume_or_start(course_number: Int) -> Attempt {
  resume(course_number) else Attempt(course_number)
}

// The unfinished run that was last tossed in. One that's missing from the order counts as the
// oldest.
pub fn resume_latest() -> Attempt? {
  order = read_order()
  numbers = Storage.keys(:local).filter_map(key => key.strip_prefix(key_prefix)?.to_int())
  for number in reverse numbers.sorted_by(it => order.find(it) else -1) {
    if read_stored(number) is some(stored) and stored.is_over { continue }
    if resume(number) is some(attempt) and not attempt.run.is_over() { return attempt }
  }

  none
}

// If the course's kept run has other markers than these, it's another tab's, and so it stays.
pub fn forget(course_number: Int, markers: [Marker]) {
  if read_stored(course_number) is some(stored) and stored.markers == markers {
    erase(course_number)
  }
}
