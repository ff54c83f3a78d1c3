// The spa as this browser has saved it, and whether it's safe there.
import json
import router
import storage
import ./history
import ./rules/objection { Objection }
import ./rules/spa { Spa }

const saved_key = "spa"

// Undoing past another tab's change would erase it. Stet's own notice of a failed save stays away
// once it's dismissed, so the page draws `status` in its place. `:unsent` is the area that outlasts
// a crash of the browser.
live kept = storage.slot(
  saved_key,
  Spa(),
  area: :unsent,
  shows_notice: false,
  on.outside_change: history.clear(),
)

live other_tabs = storage.watch(saved_key, on.outside_change: _ = find_unreadable())

pub live spa = @kept.value

// Whether the board is safe. The saved text can become unreadable while changes wait to be saved.
pub type Status = saved | unsaved | unreadable(has_unsaved_changes: Bool)

pub fn Status.has_unsaved_changes(self) -> Bool { self is :unsaved | :unreadable(true) }

pub live status: Status = if @unreadable_text is not none {
  :unreadable(@kept.has_failed)
} else if @kept.has_failed or @kept.is_unreadable {
  // If text that was given up is still there, what replaced it hasn't been saved.
  :unsaved
} else {
  :saved
}

// What the last look at the saved text found. Each save of this tab's starts it over.
type Finding = nothing | readable(Text) | unreadable(Text)

var finding = Finding.nothing

// Unreadable text that the receptionist has agreed to lose, and that's yet to be saved over.
var given_up: Text? = none

live unreadable_text: Text? = if @finding is :unreadable(text) and text != @given_up {
  text
} else {
  none
}

// Catches up with what's saved, and returns that text if it can't be read and hasn't been given up.
pub fn find_unreadable() -> Text? {
  @kept.read_again()
  @finding = match Storage.get(:unsent, saved_key) else Storage.get(:local, saved_key) {
    none => :nothing
    some(text) if can_read(text) => :readable(text)
    some(text) => :unreadable(text)
  }

  if @finding is not :unreadable(_) { @given_up = none }
  @unreadable_text
}

// A large board is slow to decode, so that's the last resort.
fn can_read(text: Str) -> Bool {
  if text == @given_up { return false }
  if @finding is :readable(known) and known == text { return true }

  // `kept` stops reading after a failed save, and never sees a board that couldn't be moved.
  is_behind = @kept.has_failed or @kept.found is none
  if is_behind { json.try_decode<Spa>(text) is not none } else { not @kept.is_unreadable }
}

pub fn refuse_if_unreadable() {
  if find_unreadable() is not none { fail Objection.unreadable }
}

// `kept.set` would erase what another tab has saved since a save of this one's failed.
pub fn save<R: Owned, E>(make: pure fn(edit Spa) -> R fails E) -> R fails E {
  outcome = @kept.change(make)
  if @status == :saved { (@finding, @given_up) = (:nothing, none) }
  outcome
}

// `seen` is the unreadable text that the receptionist agreed to give up. Undo can't bring it back,
// so the steps start over.
pub fn replace_unreadable(seen: Str, other: Spa) {
  if find_unreadable() != seen { fail Objection.gone }

  // `kept` writes nothing if `other` is what it shows already, as it may be for a cleared board.
  @kept.set(other)
  is_saved = not @kept.has_failed and Storage.set(:unsent, saved_key, json.encode(other))
  @kept.read_again()
  history.clear()
  (@finding, @given_up) = (:nothing, if is_saved { none } else { some(seen) })
}

// Takes up whatever was saved before the page opened, and returns whether this is a first visit.
pub fn open() -> Bool {
  is_blank = @kept.found is none and not @kept.is_unreadable
  earlier = Storage.get(:local, saved_key)
  if is_blank and earlier is some(text) { move_earlier_board(text) }
  find_unreadable() is none and is_blank and earlier is none
}

// Earlier versions saved in `:local`. That copy goes only once the new one has been made.
fn move_earlier_board(text: Str) {
  if Storage.set_if_unchanged(:unsent, saved_key, none, text) {
    _ = Storage.set(:local, saved_key, none)
  } else if find_unreadable() is none
      and @kept.found is none
      and json.try_decode<Spa>(text) is some(earlier) {
    // There's no room, so it shows as an unsaved change.
    save(spa => spa = earlier)
  }
}

task guard_unsaved {
  run while @status.has_unsaved_changes()

  await router.ask_before_leaving("Leave, and lose the changes that couldn't be saved?")
}
