// The guests at the desk, and every change that the receptionist can make. A change that's refused
// fails with an Objection, for its caller to show. One that may ask a question returns false after
// a no.
import locale
import ./clock
import ./history
import ./messages
import ./question
import ./reprints
import ./rules/agenda
import ./rules/amendment { Amendment, Move }
import ./rules/booking { Booking, GuestId, Now }
import ./rules/closure { Closure }
import ./rules/exchange { Exchange }
import ./rules/forecast
import ./rules/guest { Guest }
import ./rules/missed { Missed }
import ./rules/objection { Objection }
import ./rules/rebooking
import ./rules/slots { Request }
import ./rules/spa { Spa }
import ./rules/tally { Tally, package_tally }
import ./store

pub data Entry { key id: GuestId, guest: Guest }

// All the guests in order of name, and then just those who haven't left.
pub live register = by_name(store.spa)
pub live current = @register.filter(entry => entry.guest.stay.last_day() >= clock.now.day)

fn by_name(spa: Spa) -> List<Entry> {
  var entries = spa.guests.map((id, guest) => Entry { id, guest })
  locale.sort_by(edit entries, entry => entry.guest.name)
  entries
}

// A step that Undo can take back. It's made to the newest saved spa, and one that fails is dropped.
fn change<R: Owned>(make: pure fn(edit Spa, Now) -> R fails Objection) -> R fails Objection {
  now = clock.read_clock()
  store.refuse_if_unreadable()
  before = copy store.spa
  outcome = store.save(spa => make(edit spa, now))
  if store.spa != before { history.record(before) }
  outcome
}

// `change`, for one that moves or returns treatments. It's tried afresh after each yes, since the
// board may change, or another of its treatments start, while a question is open.
fn change_asking(make: pure fn(edit Spa, Now, Missed) fails Objection) -> Bool {
  var missed = Missed()
  loop {
    change((spa, now) => make(edit spa, now, missed)) catch objection {
      :already_started(booking) = objection else fail objection
      if not await question.ask_if_missed(booking) { return false }
      missed.add(booking)
      continue
    }

    return true
  }
}

pub fn take_slot(request: Request, booking: Booking) -> Bool {
  await change_asking(
    (spa, now, missed) => slots.take_slot(edit spa, request, booking, now, missed: missed)
  )
}

pub fn set_used(booking: Booking, is_used: Bool) {
  change((spa, now) => spa.set_used(booking, is_used, now))
}

// Returns all of these to their package, or none.
pub fn return_to_package(bookings: [Booking]) -> Bool {
  await change_asking((spa, now, missed) => {
    for booking in bookings { spa.return_to_package(booking, now, missed: missed) }
  })
}

// Returns how many treatments were booked.
pub fn plan_the_rest(guest: GuestId, from: Int) -> Int {
  change((spa, now) => forecast.plan_the_rest(edit spa, guest, from, now))
}

pub fn check_in(guest: Guest) -> GuestId { change((spa, _) => spa.check_in(guest)) }

pub fn check_in_and_plan(guest: Guest, from: Int) -> GuestId {
  change((spa, now) => forecast.check_in_and_plan(edit spa, guest, from, now))
}

// Each yes is tried on the board and the clock as they are by then.
pub fn amend(amendment: Amendment) -> Bool {
  var moves = try_amendment(amendment, []) else return true
  var round = 1
  loop {
    if not await question.ask_to_rebook(moves, round) { return false }
    moves = try_amendment(amendment, moves) else return true
    round += 1
  }
}

// Makes the change if `agreed` is just what it would move, and otherwise returns the list to ask
// about. An empty one is no question, so that's left as a refusal.
fn try_amendment(amendment: Amendment, agreed: [Move]) -> List<Move>? {
  cards = change((spa, now) => {
    before = copy spa
    rebooking.amend(edit spa, amendment, agreed, now)
    agenda.changed_cards(before, spa, agreed, now.day)
  }) catch objection {
    if objection is :needs_yes(moves) and not moves.is_empty() { return moves }
    fail objection
  }

  reprints.offer(cards)
  if not agreed.is_empty() {
    messages.announce("Changed {agreed.size.with_noun("booking", "bookings")}.", kind: :success)
  }

  none
}

pub fn remove_closure(seen: Closure) { change((spa, _) => spa.remove_closure(seen)) }

pub fn change_guest(seen: Entry, guest: Guest) -> Bool {
  (await amend(:change_guest(seen.id, seen.guest, guest))) catch objection {
    tell_if_removed(seen, objection)
    fail objection
  }
}

pub fn exchange(seen: Entry, exchange: Exchange) {
  change((spa, _) => spa.exchange(seen.id, seen.guest, exchange)) catch objection {
    tell_if_removed(seen, objection)
    fail objection
  }
}

pub fn take_back_exchange(seen: Entry, position: Size) {
  change((spa, _) => spa.take_back_exchange(seen.id, seen.guest, position))
}

// A guest's forms go when they do, and then can't show the refusal.
fn tell_if_removed(seen: Entry, objection: Objection) {
  if not store.spa.guests.has(seen.id) { messages.refuse(objection) }
}

// `counted` is how many of the guest's treatments the receptionist agreed to give up.
pub fn remove_guest(seen: Entry, counted: Tally) {
  change((spa, _) => {
    if package_tally(spa, seen.id) != counted { fail Objection.gone }
    spa.remove_guest(seen.id, seen.guest)
  })
}

pub fn remove_guests(seen: [Entry]) {
  change((spa, _) => {
    for entry in seen { spa.remove_guest(entry.id, entry.guest) }
  })
}

// `seen` is the board that the receptionist agreed to give up.
pub fn replace_all(seen: Spa, other: Spa) {
  change((spa, _) => {
    if spa != seen { fail Objection.gone }
    spa = other
  })
}

// Takes one step of Undo or Redo.
pub fn retrace(direction: history.Direction) {
  store.refuse_if_unreadable()
  var restored = copy store.spa
  if history.step(direction, edit restored) { store.save(spa => spa = copy restored) }
}
