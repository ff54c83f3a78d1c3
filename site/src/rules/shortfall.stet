// Why treatments won't fit: as things are, after taking a slot, or after any slot of a day.
import ./booking { GuestId, Now }
import ./forecast { Forecast }
import ./openings { Offer, best_on }
import ./slots { Request }
import ./soaks { is_short_of_soaks }
import ./spa { Spa }

// What there are too few of.
pub type Cause = soaks | free_slots | days

pub data Shortfall { cause: Cause, left_over: Int }

// As things are. It's none if the rest fits. Free slots are to blame if more would fit without the
// closures and the other guests' bookings.
pub fn shortfall_for(spa: Spa, id: GuestId, now: Now) -> Shortfall? {
  left_over = Forecast(spa, id, now).left_over()
  if left_over == 0 { return none }
  cause: Cause = if is_short_of_soaks(id, spa.bookings, spa.guests, now) {
    :soaks
  } else if Forecast.alone(spa, id, now).left_over() < left_over {
    :free_slots
  } else {
    :days
  }

  Shortfall { cause, left_over }
}

// After taking this slot, for a guest whose shortfall is `before`. Soaks are blamed only if they're
// short already and would stay so, and otherwise the days are.
pub fn shortfall_after(
  spa: Spa,
  request: Request,
  offer: Offer,
  before: Shortfall?,
  now: Now,
) -> Shortfall? {
  if offer.left_over == 0 { return none }
  is_short = before?.cause == :soaks and stays_short_of_soaks(spa, request, offer, now)
  Shortfall { cause: if is_short { :soaks } else { :days }, left_over: offer.left_over }
}

// Moving a booking can end a shortage of soaks, as by leaving time for a massage. Placing one
// can't.
fn stays_short_of_soaks(spa: Spa, request: Request, offer: Offer, now: Now) -> Bool {
  :move(from) = request else return true
  is_short_of_soaks(from.guest, spa.without(from) + [offer.booking], spa.guests, now)
}

// Which of a day's open slots would let the rest fit.
pub type Prospect = all_fit | some_fit | none_fit(Cause)

// It's none for a day with no open slot. Soaks are blamed only if they are for each slot, and no
// other day's lets the rest fit. That takes a search of every day, so it's asked last.
pub fn prospect_of(
  spa: Spa,
  request: Request,
  offers: [Offer],
  before: Shortfall?,
  now: Now,
  fits_elsewhere: fn() -> Bool,
) -> Prospect? {
  if offers.is_empty() { return none }
  if offers.all(it => it.left_over == 0) { return :all_fit }
  if offers.any(it => it.left_over == 0) { return :some_fit }
  is_short = offers.all(it => shortfall_after(spa, request, it, before, now)?.cause == :soaks)
  :none_fit(if is_short and not fits_elsewhere() { :soaks } else { :days })
}

// Whether any slot of the stay lets the rest fit. None can better the forecast, so asking that
// first mostly saves the search.
pub fn fits_somewhere(spa: Spa, request: Request, forecast: Forecast, now: Now) -> Bool {
  forecast.left_over() == 0
    and spa.guests.get(request.guest()) is some(guest)
    and guest.stay.all_days().any(day => best_on(spa, request, forecast, day, now) == 0)
}
