// The best score, which the browser keeps.
import json { Json }
import storage

data Best { centimeters: Size = 0 }
Best is Json

live saved = storage.slot("best", Best {})
pub live centimeters: Int = @saved.value.centimeters

pub fn raise_to(score: Size) {
  // Another tab may have just done better.
  @saved.change(it => it.centimeters = max(it.centimeters, score))
}
