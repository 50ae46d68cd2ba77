// What a page has seen of one slot. The page is behind if the slot holds any other moves that can
// be brought back, since another page must have kept those.
import ./kept { Attempt, Slot }
import ./run { Moves }

pub type Bookmark {
  slot: Slot,
  // The moves that this page last kept or brought back. They're none if it found nothing there.
  seen: Moves?,
  // Whether this page has made moves since then, which couldn't be saved.
  pub readonly is_unsaved: Bool = false,
  // This is true from when the page catches up until it has done with that news.
  pub readonly went_on_elsewhere: Bool = false,
}

pub fn Bookmark.new(slot: Slot, shown: read Attempt?) -> Bookmark {
  Bookmark { slot, seen: shown.map(attempt => attempt.run.moves()) }
}

// If the page is behind, this returns what's kept, which the caller then has to show.
pub fn Bookmark.catch_up(edit self) -> Attempt? {
  later = try kept.unseen(@slot, @seen)
  self = Bookmark { slot: @slot, seen: later.run.moves(), went_on_elsewhere: true }
  later
}

pub fn Bookmark.drop_news(edit self) { @went_on_elsewhere = false }

// Neither of these touches what's kept if the page is behind.
pub fn Bookmark.keep(edit self, attempt: Attempt) {
  @is_unsaved = not kept.keep(attempt, @seen)
  if not @is_unsaved { @seen = attempt.run.moves() }
}

pub fn Bookmark.forget(self) {
  if @seen is some(moves) { kept.forget(@slot, moves) }
}
