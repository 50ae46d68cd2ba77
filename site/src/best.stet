// The best score, which the browser keeps.
import json { Json }
import storage
import ./run { Run }

data Best { centimeters: Size = 0 }
Best is Json

live saved = storage.slot("best", Best {})
pub live centimeters: Int = @saved.value.centimeters

// A match never counts toward it.
pub fn is_beaten_by(run: Run) -> Bool { not run.is_match() and run.player().score() > @centimeters }

pub fn count(run: Run) {
  if is_beaten_by(run) { raise_to(run.player().score()) }
}

fn raise_to(score: Size) {
  // Another tab may have just done better.
  @saved.change(it => it.centimeters = max(it.centimeters, score))
}
