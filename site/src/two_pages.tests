// Two pages share one run or match, and take random steps. A model, written from README.md's words,
// says what each step may do to what's kept.
import random
import test_tabs { BrowserTab, css, wait }
import ./testing/course_7 { both_go_in, m }
import ./testing/page {
  aim_at, announcement, enter_names, open_course_7, resume_course_7, resume_match,
}

with test_tabs

type Request = toss | miss | unsaved_toss | start_afresh | play_on | come_back | leave

// What's stored, less what only follows from the tosses.
fn play_kept(tab: BrowserTab, key: Str) -> Text? {
  "{(try tab.stored(:local, key)).cut_text(`,"has_beaten_best"`).0}"
}

fn shown(tab: BrowserTab) -> List<Text> {
  // A solo run's arm shows how many tosses she has made.
  arm = if tab.count(css("progress")) == 1 { tab.attribute(css("progress"), "value") } else { none }
  tab.texts(css(".scoreboard, .players, .summary h2")) + [arm else ""]
}

fn offered(tab: BrowserTab) -> List<Request> {
  if tab.count(css(".summary")) == 0 { return [:toss, :miss, :unsaved_toss, :come_back, :leave] }
  if tab.is_visible("Play on") {
    return [:play_on, :play_on, :start_afresh, :come_back, :leave]
  }

  [:start_afresh, :come_back, :leave]
}

fn ask(tab: BrowserTab, request: Request) {
  match request {
    :toss | :miss | :unsaved_toss => {
      if request == :miss { aim_at(tab, -260, 1450) }
      tab.set_storage_full(request == :unsaved_toss)
      tab.press("space")
      tab.set_storage_full(false)
      tab.set_frame_rate(10)
      while tab.count(css(".aim, .summary")) == 0 { wait(500ms) }
      tab.set_frame_rate(1)
    }
    :start_afresh =>
      tab.click(if tab.is_visible("Rematch") { "Rematch" } else { "Replay course 7" })
    :play_on => tab.click("Play on")
    :come_back => {
      tab.hide()
      tab.show()
    }
    :leave => {
      tab.click("New course")
      if tab.is_visible("Leave it") { tab.click("Leave it") }
    }
  }
}

test "no page replaces or forgets kept play that it hasn't shown" {
  set_time_limit(240s)
  seed = each(0..20)
  var rng = random.new(seed)
  (is_match, has_ended) = (seed % 2 == 0, seed % 4 < 2)
  (key, markers) = if is_match { ("match/7", both_go_in[..]) } else { ("run/7", [m, m, m][..]) }
  start = markers[..markers.size - (if has_ended { 0 } else { 1 })]
  tabs = List.filled_by(2, _ => if is_match { resume_match(start) } else { resume_course_7(start) })
  (address, reloaded) = (tabs[0].address(), open_course_7())

  // Frames are most of this test's cost, so only a page that's tossing gets many.
  for tab in tabs + [reloaded] { tab.set_frame_rate(1) }
  var last_seen = tabs.map(tab => play_kept(tab, key))
  for _ in 0..10 {
    i = rng.below(2)
    choices = offered(tabs[i])
    request = choices[rng.below(choices.size)]
    (tab, before) = (tabs[i], play_kept(tabs[i], key))
    is_behind = before is not none and before != last_seen[i]
    shown_before = shown(tab)
    ask(tab, request)
    after = play_kept(tab, key)
    if is_behind {
      expect after == before
    } else {
      match request {
        :toss | :miss | :play_on => expect after is not none and after != before
        :start_afresh | :leave => expect after is none
        :unsaved_toss => expect after == before and shown(tab) != shown_before
        :come_back => expect after == before and shown(tab) == shown_before
      }
    }

    if request == :leave {
      tab.visit(address)
      if tab.is_visible("Who's playing?") { enter_names(tab, ["Cy", "Di"]) }
    } else if is_behind {
      reloaded.visit(address)
      expect shown(tab) == shown(reloaded) and announcement(tab)[0] == "The game went on elsewhere."
    }

    if is_behind or request is not :come_back | :unsaved_toss { last_seen[i] = after }
  }
}
