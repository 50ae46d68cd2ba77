// The runs that the browser keeps, one for each course that has been tossed on.
import json { Json }
import ./marker { Marker }
import ./replay { replay }
import ./run { Run }

pub data Attempt { course_number: Int, run: Run, has_beaten_best: Bool = false }

pub fn Attempt.new(course_number: Int) -> Attempt {
  Attempt { course_number, run: Run(course_number) }
}

// A run is stored whole at each toss, so two tabs on one course can't mix their tosses.
data Stored { markers: List<Marker>, has_beaten_best: Bool }
Stored is Json { is_saved = true }

const key_prefix = "run/"

fn key_of(course_number: Int) -> Text { "{key_prefix}{course_number}" }

fn read_stored(course_number: Int) -> Stored? {
  json.try_decode<Stored>(try Storage.get(:local, key_of(course_number)))
}

fn erase(course_number: Int) { _ = Storage.set(:local, key_of(course_number), none) }

// Returns false if the browser wouldn't store it.
pub fn keep(attempt: Attempt) -> Bool {
  stored = Stored { markers: attempt.run.course.markers, has_beaten_best: attempt.has_beaten_best }
  Storage.set(:local, key_of(attempt.course_number), json.encode(stored))
}

// Whatever is stored for this course is dropped, if it isn't a run that she could have played.
pub fn resume_or_start(course_number: Int) -> Attempt {
  if read_stored(course_number) is some(stored)
      and replay(course_number, stored.markers) is some(run) {
    return Attempt { course_number, run, has_beaten_best: stored.has_beaten_best }
  }

  erase(course_number)
  Attempt(course_number)
}

// If the course's kept run has other markers than these, it's another tab's, and so it stays.
pub fn forget(course_number: Int, markers: [Marker]) {
  if read_stored(course_number) is some(stored) and stored.markers == markers {
    erase(course_number)
  }
}
