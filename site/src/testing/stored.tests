// The text that a browser keeps. It's spelled out here apart from kept.stet, so that the tests
// notice a change to its form.
import json
import ../lineup { Friend, line_up }
import ../marker { Marker }
import ../run { Run }
import ./course_7 { match_after, run_after, two_names }

// This is for a browser that had no best before, so a solo run beats that with any score.
pub fn text_of(run: Run) -> Text {
  spelled_out(
    if run.is_match() { run.friends() } else { none },
    run.tossed(),
    run.played_on_after,
    has_beaten_best: not run.is_match() and run.player().score() > 0,
    is_over: run.is_over(),
  )
}

pub fn kept_text(markers: [Marker]) -> Text { text_of(run_after(markers)) }

pub fn kept_match_text(
  markers: [Marker],
  names: List<Text> = two_names,
  played_on_after: List<Int> = [],
) -> Text {
  text_of(match_after(markers, names: names, played_on_after: played_on_after))
}

// Text that the page didn't write. Whatever its tosses, it says that it's unfinished.
pub fn forged_text(
  markers: [Marker],
  names: List<Text>? = none,
  played_on_after: List<Int> = [],
) -> Text {
  friends = names.map(it => line_up(it))
  spelled_out(friends, markers, played_on_after, has_beaten_best: false, is_over: false)
}

fn spelled_out(
  friends: List<Friend>?,
  markers: [Marker],
  played_on_after: List<Int>,
  has_beaten_best: Bool,
  is_over: Bool,
) -> Text {
  var fields = List<Text>()
  if friends is some(everyone) {
    players = everyone.map(it => json.fill(`{"name":?,"color":?}`, it.name, it.color.name))
    fields.push(field("players", "[{players.join(",")}]"))
  }

  tosses = markers.map(
    it => json.fill(`{"kind":?,"center":{"x":?,"y":?}}`, it.kind.name, it.center.x, it.center.y)
  )
  fields.push(field("markers", "[{tosses.join(",")}]"))
  if not played_on_after.is_empty() {
    fields.push(field("played_on_after", json.encode(played_on_after)))
  }

  fields += [field("has_beaten_best", "{has_beaten_best}"), field("is_over", "{is_over}")]
  "\{{fields.join(",")}}"
}

fn field(name: Str, value: Str) -> Text { "{json.quote(name)}:{value}" }
