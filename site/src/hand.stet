// The treatment that the receptionist has picked up, and where it could go.
import ./clock
import ./desk
import ./messages
import ./rules/booking { Booking, Day }
import ./rules/forecast { Forecast }
import ./rules/openings { Stretch, Offer, Openings, Verdict, best_on, openings, verdict }
import ./rules/shortfall { Prospect, Shortfall, fits_somewhere, prospect_of, shortfall_after }
import ./rules/slots { Request }
import ./rules/tally { tally }
import ./selection
import ./store
import ./words { slot_text, treatments_text }

var picked: Request? = none
var pointed_at: Booking? = none
var asked_about: Stretch? = none

pub live request = if @picked is some(it) and still_stands(it) { @picked } else { none }

live forecast = @request.map(it => Forecast.during(store.spa, it, clock.now))
pub live shown = openings_on(selection.day)

// The open slot that has the pointer or the focus.
pub live aim = @shown.offers.first_where(offer => offer.booking == @pointed_at)

// The closed stretch that has the focus.
pub live obstacle = @shown.stretches.first_where(stretch => stretch == @asked_about)

// Choosing another guest ends a request, and so can Undo or another tab.
fn still_stands(request: Request) -> Bool {
  if request.guest() != selection.entry?.id { return false }
  match request {
    :place(guest, treatment) => tally(store.spa, guest, treatment).unplaced > 0
    :move(booking) => store.spa.bookings.has(booking)
  }
}

task forget_ended_request {
  run while @picked is not none and @request is none

  put_down()
}

fn openings_on(day: Day) -> Openings {
  (some(held), some(ahead)) = (@request, @forecast) else return Openings {}
  openings(store.spa, held, ahead, day, clock.now)
}

pub fn least_left_over_on(day: Day) -> Int? {
  (some(held), some(ahead)) = (@request, @forecast) else return none
  best_on(store.spa, held, ahead, day, clock.now)
}

pub fn verdict_on(left_over: Int) -> Verdict { verdict(left_over, selection.left_over) }

pub fn shortfall_if_taken(held: Request, offer: Offer) -> Shortfall? {
  shortfall_after(store.spa, held, offer, selection.outlook.shortfall, clock.now)
}

// How the slots of the day that's shown would leave the package.
pub live prospect = if @request is some(held) { prospect_for(held) } else { none }

fn prospect_for(held: Request) -> Prospect? {
  before = selection.outlook.shortfall
  prospect_of(store.spa, held, @shown.offers, before, clock.now, () => @fits_on_some_day)
}

// It's a live value so that turning the day doesn't search again.
live fits_on_some_day = (@request, @forecast) is (some(held), some(ahead))
  and fits_somewhere(store.spa, held, ahead, clock.now)

pub fn pick_up(request: Request) { (@picked, @pointed_at, @asked_about) = (request, none, none) }

// If the day that's shown has no slot, this turns to the first of the best days that have one.
pub fn find_open_day() {
  if not @shown.offers.is_empty() { return }
  stay = (selection.entry else return).guest.stay
  open_days = stay.all_days().filter_map(day => some((try least_left_over_on(day), day)))
  if open_days.min() is some((_, day)) { selection.show_day(day) }
}

pub fn put_down() { (@picked, @pointed_at, @asked_about) = (none, none, none) }

pub fn point_at(booking: Booking?) { @pointed_at = booking }

pub fn ask_about(stretch: Stretch?) { @asked_about = stretch }

pub action take_offer(offer: Offer) {
  skip if running

  held = copy (@request else return)
  left_over_before = selection.left_over
  is_taken = (await desk.take_slot(held, offer.booking)) catch objection {
    return messages.refuse(objection)
  }

  put_down()
  if not is_taken { return }

  done = "{offer.booking.treatment.label}: {slot_text(offer.booking)}."

  // After a question, the offer's own figure may be out of date.
  if verdict(selection.left_over, left_over_before) == :worse {
    messages.announce(
      "{done} Now {treatments_text(selection.left_over)} won't fit.",
      kind: :warning,
    )
  } else {
    messages.announce(done, kind: :success)
  }
}
