// The spa as this browser has saved it, and every change that the receptionist can make.
import json
import locale
import router
import storage
import extra/undo
import widgets/dialog
import widgets/toasts
import ./clock
import ./question
import ./reasons { reason }
import ./rules/agenda { CardId }
import ./rules/amendment { Amendment, Move }
import ./rules/booking { Booking, GuestId, Now }
import ./rules/closure { Closure }
import ./rules/exchange { Exchange }
import ./rules/forecast
import ./rules/guest { Guest }
import ./rules/missed { Missed }
import ./rules/objection { Objection }
import ./rules/rebooking
import ./rules/slots { Request }
import ./rules/spa { Spa }
import ./rules/tally { Tally, package_tally }
import ./sample { sample_spa }
import ./words { name_of, short_day, time_text }

const saved_key = "spa"

var history = undo.History<Spa>.new(max_steps: 50)

// Undoing past another tab's change would erase it. The slot's own notice of a failed save stays
// away once it's dismissed, so the page draws `is_unsaved` in its place. `:unsent` is the area
// that outlasts a crash of the browser.
live store = storage.slot(
  saved_key,
  Spa(),
  area: :unsent,
  shows_notice: false,
  on.outside_change: @history.clear(),
)

// Saved text that needs no second look until a save succeeds: it can be read, or was given up.
var passed_text: Text? = none

pub var is_unreadable = false
live other_tabs = storage.watch(saved_key, on.outside_change: _ = find_unreadable())

pub live spa = @store.value

// If text that was given up is still there, what replaced it hasn't been saved.
pub live is_unsaved = @store.has_failed or (@store.is_unreadable and not @is_unreadable)
pub live can_undo = @history.can_undo()
pub live can_redo = @history.can_redo()

pub data Entry { key id: GuestId, guest: Guest }

// All the guests in order of name, and then just those who haven't left.
pub live register = by_name(@spa)
pub live current = @register.filter(entry => entry.guest.stay.last_day() >= clock.now.day)

fn by_name(spa: Spa) -> List<Entry> {
  var entries = spa.guests.map((id, guest) => Entry { id, guest })
  locale.sort_by(edit entries, entry => entry.guest.name)
  entries
}

task welcome {
  is_blank = @store.found is none and not @store.is_unreadable
  earlier = Storage.get(:local, saved_key)
  if is_blank and earlier is some(text) { move_earlier_board(text) }
  if find_unreadable() is not none or not is_blank or earlier is not none { return }
  sample = sample_week() else return
  save(spa => spa = sample)
  announce("These guests are made up. The ⋯ menu clears the board for your own.", duration: 9s)
}

// The clock is read afresh, so that a date that has just been corrected counts.
pub fn sample_week() -> Spa? {
  sample_spa(clock.read_clock()) catch _ {
    toasts.show(
      "The sample week can't be made for today. Check this device's date.",
      kind: :error,
      duration: 9s,
    )
    return none
  }
}

// Earlier versions saved in `:local`. That copy goes only once the new one has been made.
fn move_earlier_board(text: Str) {
  if Storage.set_if_unchanged(:unsent, saved_key, none, text) {
    _ = Storage.set(:local, saved_key, none)
  } else if find_unreadable() is none
      and @store.found is none
      and json.try_decode<Spa>(text) is some(earlier) {
    // There's no room, so it shows as an unsaved change.
    save(spa => spa = earlier)
  }
}

// Catches up with what's saved, and returns that text if it can't be read and hasn't been given up.
pub fn find_unreadable() -> Text? {
  @store.read_again()
  text = Storage.get(:unsent, saved_key) else Storage.get(:local, saved_key)

  // The slot stops reading after a failed save, and never sees a board that couldn't be moved.
  is_slot_behind = @store.has_failed or @store.found is none
  @is_unreadable = text is some(it)
    and text != @passed_text
    and if is_slot_behind { json.try_decode<Spa>(it) is none } else { @store.is_unreadable }

  if @is_unreadable { return text }
  @passed_text = text
  none
}

fn refuse_if_unreadable() {
  if find_unreadable() is not none { fail Objection.unreadable }
}

task guard_unsaved {
  run while @is_unsaved

  await router.ask_before_leaving("Leave, and lose the changes that couldn't be saved?")
}

// The slot's `set` would erase what another tab has saved since a save of this one's failed.
fn save<R: Owned, E>(make: pure fn(edit Spa) -> R fails E) -> R fails E {
  outcome = @store.change(make)
  if not @is_unsaved { @passed_text = none }
  outcome
}

// A step that Undo can take back. It's made to the newest saved spa, and one that fails is dropped.
fn change<R: Owned>(make: pure fn(edit Spa, Now) -> R fails Objection) -> R fails Objection {
  now = clock.read_clock()
  refuse_if_unreadable()
  before = copy @spa
  outcome = save(spa => make(edit spa, now))
  if @spa != before { @history.record(before) }
  outcome
}

// Tells the receptionist if the change is refused, and returns whether it was made.
fn attempt(make: pure fn(edit Spa, Now) fails Objection) -> ignorable Bool {
  change(make) catch objection {
    refuse(objection)
    return false
  }

  true
}

fn refuse(objection: Objection) { toasts.show(reason(objection), kind: :error) }

pub type Outcome = made | refused | declined

// `attempt`, for a change that moves or returns treatments. It's tried afresh after each yes, since
// the board may change, or another of its treatments start, while a question is open.
fn attempt_asking(make: pure fn(edit Spa, Now, Missed) fails Objection) -> Outcome {
  var missed = Missed()
  loop {
    change((spa, now) => make(edit spa, now, missed)) catch objection {
      :already_started(booking) = objection else {
        refuse(objection)
        return :refused
      }

      if not await ask_if_missed(booking) { return :declined }
      missed.add(booking)
      continue
    }

    return :made
  }
}

fn ask_if_missed(booking: Booking) -> Bool {
  name = copy (@spa.guests.get(booking.guest) else panic("a booking has no guest")).name
  when = "{time_text(booking.start)} on {short_day(booking.day)}"
  await dialog.confirm(
    "Did {name} miss the {name_of(booking.treatment)} at {when}?",
    detail: "Its time has come, so it can only be moved or returned if it was missed.",
    accept: "Yes",
    decline: "No",
    is_destructive: true,
  )
}

// Confirms the change that has just been made, which stands even if it couldn't be saved.
pub fn announce(message: Str, kind: toasts.Kind = :info, duration: Duration = 5s) {
  if @is_unsaved {
    toasts.show("{message} This change isn't saved.", kind: :warning, duration: duration)
  } else {
    toasts.show(message, kind: kind, duration: duration)
  }
}

pub fn take_slot(request: Request, booking: Booking) -> Outcome {
  await attempt_asking(
    (spa, now, missed) => slots.take_slot(edit spa, request, booking, now, missed: missed)
  )
}

pub fn set_used(booking: Booking, is_used: Bool) {
  attempt((spa, now) => spa.set_used(booking, is_used, now))
}

// Returns all of these to their package, or none.
pub fn take_back(bookings: [Booking]) {
  _ = await attempt_asking((spa, now, missed) => {
    for booking in bookings { spa.take_back(booking, now, missed: missed) }
  })
}

// Returns how many treatments were booked, or none after a refusal.
pub fn plan_the_rest(guest: GuestId, from: Int) -> Int? {
  change((spa, now) => forecast.plan_the_rest(edit spa, guest, from, now)) catch objection {
    refuse(objection)
    return none
  }
}

pub fn check_in(guest: Guest) -> GuestId { change((spa, _) => spa.check_in(guest)) }

pub fn check_in_and_plan(guest: Guest, from: Int) -> GuestId {
  change((spa, now) => forecast.check_in_and_plan(edit spa, guest, from, now))
}

// The cards that the last rebooking changed, for as long as they're offered for printing.
pub var changed_cards = List<CardId>()

pub fn forget_changed_cards() { @changed_cards = [] }

// Returns false after a no. Each yes is tried on the board and the clock as they are by then.
pub fn amend(amendment: Amendment) -> Bool {
  var moves = try_amendment(amendment, []) else return true
  var round = 1
  loop {
    if not await question.ask(moves, round) { return false }
    moves = try_amendment(amendment, moves) else return true
    round += 1
  }
}

// Makes the change if `agreed` is just what it would move, and otherwise returns the list to ask
// about. An empty one is no question, so that's left as a refusal.
fn try_amendment(amendment: Amendment, agreed: [Move]) -> List<Move>? {
  cards = change((spa, now) => {
    before = copy spa
    rebooking.amend(edit spa, amendment, agreed, now)
    agenda.changed_cards(before, spa, agreed, now.day)
  }) catch objection {
    if objection is :needs_yes(moves) and not moves.is_empty() { return moves }
    fail objection
  }

  @changed_cards = cards
  if not agreed.is_empty() {
    announce("Changed {agreed.size.with_noun("booking", "bookings")}.", kind: :success)
  }

  none
}

pub fn remove_closure(seen: Closure) -> Bool { attempt((spa, _) => spa.remove_closure(seen)) }

pub fn change_guest(seen: Entry, guest: Guest) -> Bool {
  (await amend(:change_guest(seen.id, seen.guest, guest))) catch objection {
    refuse_if_removed(seen, objection)
    fail objection
  }
}

pub fn exchange(seen: Entry, exchange: Exchange) {
  change((spa, _) => spa.exchange(seen.id, seen.guest, exchange)) catch objection {
    refuse_if_removed(seen, objection)
    fail objection
  }
}

pub fn take_back_exchange(seen: Entry, position: Size) {
  attempt((spa, _) => spa.take_back_exchange(seen.id, seen.guest, position))
}

// A guest's forms go when they do, and then can't give the refusal.
fn refuse_if_removed(seen: Entry, objection: Objection) {
  if not @spa.guests.has(seen.id) { refuse(objection) }
}

// `counted` is how many of the guest's treatments the receptionist agreed to give up.
pub fn remove_guest(seen: Entry, counted: Tally) -> Bool {
  attempt((spa, _) => {
    if package_tally(spa, seen.id) != counted { fail Objection.gone }
    spa.check_out(seen.id, seen.guest)
  })
}

pub fn check_out(seen: [Entry]) {
  attempt((spa, _) => {
    for entry in seen { spa.check_out(entry.id, entry.guest) }
  })
}

// `seen` is the board that the receptionist agreed to give up.
pub fn replace_all(seen: Spa, other: Spa) {
  attempt((spa, _) => {
    if spa != seen { fail Objection.gone }
    spa = other
  })
}

// `seen` is the unreadable text that the receptionist agreed to give up. Undo can't bring it back,
// so the steps start over.
pub fn replace_unreadable(seen: Str, other: Spa) {
  if find_unreadable() != seen { return refuse(:gone) }

  // The slot writes nothing if `other` is what it shows already, as it may be for a cleared board.
  @store.set(other)
  is_saved = not @store.has_failed and Storage.set(:unsent, saved_key, json.encode(other))
  @store.read_again()
  @history.clear()
  (@is_unreadable, @passed_text) = (false, if is_saved { none } else { some(seen) })
}

pub fn undo_change() {
  refuse_if_unreadable() catch objection { return refuse(objection) }
  var restored = copy @spa
  if @history.undo(edit restored) { save(spa => spa = copy restored) }
}

pub fn redo_change() {
  refuse_if_unreadable() catch objection { return refuse(objection) }
  var restored = copy @spa
  if @history.redo(edit restored) { save(spa => spa = copy restored) }
}
