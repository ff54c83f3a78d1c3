// What the board draws while a treatment is in hand: a day's open slots, and its closed stretches.
import ./booking { Booking, Day, Now }
import ./forecast { Forecast }
import ./house { Place, slot_minutes }
import ./objection { Objection }
import ./slots { Request, Slot, is_open, slots_at }
import ./spa { Spa }

// `left_over` is how much of the package would no longer fit in the stay after this booking.
pub data Offer { booking: Booking, left_over: Int }

// The treatment can't start here, from one time up to another, for a single reason.
pub data Stretch { place: Place, from: Int, to: Int, objection: Objection }

pub data Openings { offers: List<Offer> = [], stretches: List<Stretch> = [] }

pub fn openings(spa: Spa, request: Request, forecast: Forecast, day: Day, now: Now) -> Openings {
  // The offers are that day's open slots: all of them, and no others.
  claim every offer in result.offers {
    offer.booking.day == day and is_open(spa, request, offer.booking, now)
  }

  claim every booking: Booking {
    if booking.day == day and is_open(spa, request, booking, now) {
      any offer in result.offers { offer.booking == booking }
    }
  }

  claim never panics except ["deep recursion"]
  claim terminates

  slots = slots_on(spa, request, day, now)
  open = open_bookings(slots)
  left_over = forecast.left_over_after(open)
  Openings {
    offers: List.filled_by(open.size, i => Offer { booking: open[i], left_over: left_over[i] }),
    stretches: stretches(slots),
  }
}

// What the day's best slot would leave over, or none if it has no open slot.
pub fn best_on(spa: Spa, request: Request, forecast: Forecast, day: Day, now: Now) -> Int? {
  claim (result is not none)
    == any booking: Booking { booking.day == day and is_open(spa, request, booking, now) }
  claim never panics except ["deep recursion"]
  claim terminates

  forecast.least_left_over_after(open_bookings(slots_on(spa, request, day, now)))
}

fn slots_on(spa: Spa, request: Request, day: Day, now: Now) -> List<Slot> {
  claim every slot in result {
    slot.booking.day == day and (slot.objection is none) == is_open(spa, request, slot.booking, now)
  }

  claim every booking: Booking {
    if booking.day == day and is_open(spa, request, booking, now) {
      result.has(Slot { booking, objection: none })
    }
  }

  prove every booking: Booking {
    if is_open(spa, request, booking, now) { request.treatment().places().has(booking.place) }
  }

  request.treatment().places().flat_map(place => slots_at(spa, request, place, day, now))
}

fn open_bookings(slots: [Slot]) -> List<Booking> {
  slots.filter(slot => slot.objection is none).map(slot => slot.booking)
}

fn stretches(slots: [Slot]) -> List<Stretch> {
  var found = List<Stretch>()
  for slot in slots {
    objection = slot.objection else continue
    (place, from) = (slot.booking.place, slot.booking.start)
    if found.last() is some(last)
        and last.place == place
        and last.to == from
        and last.objection == objection {
      found[found.size - 1].to += slot_minutes
    } else {
      found.push(Stretch { place, from, to: from + slot_minutes, objection })
    }
  }

  found
}

// A package can be short of days already, and then a slot is either no worse or worse.
pub type Verdict = fits | no_worse | worse

pub fn verdict(left_over: Int, left_over_before: Int) -> Verdict {
  if left_over == 0 { :fits } else if left_over <= left_over_before { :no_worse } else { :worse }
}
