// Two pages share one run or match, and take random steps. A model, written from README.md's words,
// says what each step may do to what's kept.
import test_tabs { BrowserTab, becomes_true, css }
import ./matches { m }
import ./player { aim_at, announcement, open_course_7, resume_course_7, resume_match }
import ./playing_on { both_go_in }

with test_tabs

type Request = toss | miss | unsaved_toss | start_afresh | play_on | come_back | leave
data Step { is_on_second_page: Bool, request: Request }
type Steps = List<Step> where it.size <= 8

// What's stored, less what only follows from the tosses.
fn play_kept(tab: BrowserTab, key: Str) -> Text? {
  "{(try tab.stored(:local, key)).cut_text(`,"has_beaten_best"`).0}"
}

fn shown(tab: BrowserTab) -> List<Text> {
  tab.texts(css(".scoreboard, .players, .summary h2")) + ["{tab.count(css(".marker"))} markers"]
}

fn press_if_offered(tab: BrowserTab, label: Str) -> Bool {
  is_offered = tab.is_visible(label)
  if is_offered { tab.press_in(label, "enter") }
  is_offered
}

// Returns false if the page doesn't offer it.
fn ask(tab: BrowserTab, request: Request) -> Bool {
  match request {
    :toss | :miss | :unsaved_toss => {
      if tab.count(css(".summary")) == 1 { return false }
      if request == :miss { aim_at(tab, -260, 1450) }
      tab.set_storage_full(request == :unsaved_toss)
      tab.press("space")
      tab.set_storage_full(false)
      expect becomes_true(20s, () => tab.count(css(".aim, .summary")) == 1)
    }
    :start_afresh =>
      return press_if_offered(tab, "Rematch") or press_if_offered(tab, "Replay course 7")
    :play_on => return press_if_offered(tab, "Play on")
    :come_back => {
      tab.hide()
      tab.show()
    }
    :leave => {
      tab.press_in("New course", "enter")
      _ = press_if_offered(tab, "Leave it")
    }
  }

  true
}

test "no page replaces or forgets kept play that it hasn't shown" (
  is_match: Bool,
  has_ended: Bool,
  steps: Steps,
) {
  set_time_limit(240s)
  (key, markers) = if is_match { ("match/7", both_go_in[..]) } else { ("run/7", [m, m, m][..]) }
  start = markers[..markers.size - (if has_ended { 0 } else { 1 })]
  tabs = List.filled_by(2, _ => if is_match { resume_match(start) } else { resume_course_7(start) })
  (address, reloaded) = (tabs[0].address(), open_course_7())
  reloaded.hide()
  var last_seen = tabs.map(tab => play_kept(tab, key))
  for step in steps {
    i = if step.is_on_second_page { 1 } else { 0 }
    (tab, before) = (tabs[i], play_kept(tabs[i], key))
    is_behind = before is not none and before != last_seen[i]
    shown_before = shown(tab)
    if not ask(tab, step.request) { continue }
    after = play_kept(tab, key)
    if is_behind {
      expect after == before
    } else {
      match step.request {
        :toss | :miss | :play_on => expect after is not none and after != before
        :start_afresh | :leave => expect after is none
        :unsaved_toss => expect after == before and shown(tab) != shown_before
        :come_back => expect after == before and shown(tab) == shown_before
      }
    }

    if step.request == :leave {
      // A match's address would ask who's playing, and that has its own tests.
      if is_match and after is none { return }
      tab.visit(address)
    } else if is_behind {
      reloaded.visit(address)
      expect shown(tab) == shown(reloaded) and announcement(tab)[0] == "The game went on elsewhere."
    }

    if is_behind or step.request is not :come_back | :unsaved_toss { last_seen[i] = after }
  }
}
