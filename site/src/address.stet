// The page's address, which is ?course=7 for a solo run and ?match=7 for a match.
import router
import ./kept { Attempt, Slot }

// If it asks for a match and none is kept, this is the course's solo run.
pub fn attempt_asked_for() -> Attempt {
  if number_for("match") is some(number) {
    return kept.bring_back_or_drop(:for_match(number)) else kept.solo_run_on(number)
  }

  if number_for("course") is some(number) { return kept.solo_run_on(number) }
  kept.latest_unfinished() else kept.solo_run_on(kept.any_course())
}

pub fn asks_for_a_match() -> Bool { number_for("match") is not none }

fn number_for(name: Str) -> Int? { (try router.query(name)).to_int() }

pub fn point_to(slot: Slot) {
  match slot {
    :for_run(number) => router.replace("?course={number}")
    :for_match(number) => router.replace("?match={number}")
  }
}
