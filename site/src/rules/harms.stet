// What must never happen to a guest, worded from their side. The figures are written out here, so
// that a slip in the house's tables can't loosen a claim along with the rule.
import ./amendment { Amendment }
import ./booking { Booking, GuestId, Now }
import ./closure { Closure }
import ./guest { Guest, bought }
import ./house { is_given_at }
import ./promises { may_join }
import ./slots { Request, is_open }
import ./spa { Spa }

spec fn is_under_way(booking: Booking, day: Int, minute: Int) -> Bool {
  booking.day == day and booking.start <= minute < booking.start + booking.treatment.minutes
}

spec fn heats(booking: Booking) -> Bool { booking.treatment is :thermal | :herbal | :mud }

spec fn is_staying(guest: Guest, day: Int) -> Bool {
  0 <= day - guest.stay.first_day < guest.stay.days
}

spec fn is_over_by_five(booking: Booking) -> Bool {
  treatment = booking.treatment
  booking.start + treatment.minutes + max(treatment.rest, treatment.cleaning) <= 17 * 60
}

pub proof fn nobody_is_double_booked(spa: Spa, i: Size, j: Size, day: Int, minute: Int) {
  require i < spa.bookings.size and j < spa.bookings.size and i != j

  spec a = spa.bookings[i]
  spec b = spa.bookings[j]
  claim if is_under_way(a, day, minute) and is_under_way(b, day, minute) {
    a.guest != b.guest and a.place != b.place
  }
}

pub proof fn nobody_is_hurried(spa: Spa, i: Size, j: Size) {
  require i < spa.bookings.size and j < spa.bookings.size and i != j

  spec first = spa.bookings[i]
  spec next = spa.bookings[j]
  spec follows = first.day == next.day and first.start <= next.start
  spec gap = next.start - first.start - first.treatment.minutes

  // Nobody steps into a place that was left less than a quarter of an hour ago.
  claim if follows and first.place == next.place { gap >= 15 }

  // Nobody is called away within an hour of their mud pack.
  claim if follows and first.guest == next.guest and first.treatment == :mud { gap >= 60 }

  // No rest or cleaning is cut short.
  claim if follows and first.guest == next.guest { gap >= first.treatment.rest }
  claim if follows and first.place == next.place { gap >= first.treatment.cleaning }

  // Nobody goes back into the heat within two hours.
  claim if follows and first.guest == next.guest and heats(first) and heats(next) { gap >= 120 }
}

pub proof fn nobody_is_overheated(spa: Spa, guest: GuestId, day: Int) {
  claim spa.bookings.count(it => it.guest == guest and it.day == day and heats(it)) <= 2
}

pub proof fn nobody_is_worn_out(spa: Spa, i: Size, j: Size) {
  require i < spa.bookings.size and j < spa.bookings.size and i != j

  spec a = spa.bookings[i]
  spec b = spa.bookings[j]
  spec is_repeat = a.guest == b.guest and a.treatment == b.treatment
  claim spa.bookings.count(it => it.guest == a.guest and it.day == a.day) <= 3
  claim if is_repeat { a.day != b.day }
  claim if is_repeat and a.treatment is :mud | :weight { b.day != a.day + 1 }
}

pub proof fn nobody_is_massaged_cold(spa: Spa, massage: Booking) {
  require spa.bookings.has(massage) and massage.treatment == :massage
  claim any bath in spa.bookings {
    bath.treatment is :thermal | :herbal | :carbonic
      and (bath.guest, bath.day) == (massage.guest, massage.day)
      and bath.start + bath.treatment.minutes <= massage.start
  }
}

pub proof fn nobody_finds_the_doors_shut(spa: Spa, booking: Booking) {
  require spa.bookings.has(booking)
  claim booking.start >= 8 * 60 and booking.start % 15 == 0 and is_over_by_five(booking)
  claim spa.guests.get(booking.guest) is some(guest) and is_staying(guest, booking.day)
}

// Nobody is treated, and nothing is cleaned, in any minute for which the place is closed.
pub proof fn nobody_is_sent_to_a_closed_place(
  spa: Spa,
  booking: Booking,
  closure: Closure,
  minute: Int,
) {
  require spa.bookings.has(booking) and spa.closures.has(closure) and closure.place == booking.place
  require closure.first_day <= booking.day <= (closure.last_day else booking.day)

  // Day 4, January 5, 1970, was a Monday.
  require any weekday in closure.weekdays { (booking.day - 4 - (weekday - 1)) % 7 == 0 }
  require 0 <= minute - booking.start < booking.treatment.minutes + booking.treatment.cleaning
  claim not (closure.hours.from <= minute < closure.hours.to)
}

spec fn is_away(guest: Guest, day: Int, minute: Int) -> Bool {
  day_of_stay = day - guest.stay.first_day + 1
  (day_of_stay == 1 and guest.arrives is some(arrival) and minute < arrival)
    or (day_of_stay == guest.stay.days and guest.leaves is some(departure) and minute >= departure)
    or any it in guest.outings { it.day == day and it.hours.from <= minute < it.hours.to }
}

// Nobody is expected for a treatment, or for its rest, in any minute for which they're away.
pub proof fn nobody_is_expected_while_away(spa: Spa, booking: Booking, guest: Guest, minute: Int) {
  require spa.bookings.has(booking) and spa.guests.get(booking.guest) == guest
  require 0 <= minute - booking.start < booking.treatment.minutes + booking.treatment.rest
  claim not is_away(guest, booking.day, minute)
}

// Giving a guest some of their time back, or changing only their details, puts nothing in the way.
pub proof fn fewer_absences_move_nothing(spa: Spa, id: GuestId, seen: Guest, guest: Guest) {
  require spa.guests.get(id) == seen and guest.stay == seen.stay
  require guest.arrives is none or guest.arrives == seen.arrives
  require guest.leaves is none or guest.leaves == seen.leaves
  require every outing in guest.outings { seen.outings.has(outing) }
  claim every it in spa.bookings {
    not spa.is_in_the_way(it, Amendment.change_guest(id, seen, guest))
  }
}

// Nobody is booked for a treatment that they've given up, or offered a slot for one.
pub proof fn nobody_gets_what_they_gave_up(spa: Spa, guest: Guest, booking: Booking, now: Now) {
  require spa.guests.get(booking.guest) == guest

  spec kind = booking.treatment
  spec spent = spa.bookings.count(it => it.guest == booking.guest and it.treatment == kind)
    + guest.exchanges.count(it => it.gave == kind)
  spec received = bought(guest.package, kind) + guest.exchanges.count(it => it.got == kind)
  claim spent <= received
  claim if is_open(spa, :place(booking.guest, kind), booking, now) { spent < received }
}

pub proof fn time_runs_forward(spa: Spa, request: Request, booking: Booking, now: Now) {
  require 0 <= now.minute < 24 * 60

  spec minutes_to_go = (booking.day - now.day) * 24 * 60 + booking.start - now.minute
  claim if is_open(spa, request, booking, now) { minutes_to_go >= 0 }

  // `Spa.set_used` goes by this.
  claim booking.has_started(now) == (minutes_to_go <= 0)
}

// A house that refused everyone would do none of the harms above. So on an empty board, what a
// guest has is open from this minute to the end of their stay. Only a massage waits, for its
// soak. A closure is no obstacle once the cleaning is over, nor an absence once the rest is.
pub proof fn an_empty_house_turns_nobody_away(spa: Spa, guest: Guest, booking: Booking, now: Now) {
  require spa.bookings.is_empty() and spa.guests.get(booking.guest) == guest
  require guest.allowance(booking.treatment) > 0 and booking.treatment != :massage
  require is_given_at(booking.treatment, booking.place) and not booking.is_used
  require is_staying(guest, booking.day) and is_over_by_five(booking)
  require booking.day > now.day or (booking.day == now.day and booking.start >= now.minute)

  spec end = booking.start + booking.treatment.minutes

  require every it in spa.closures {
    it.place != booking.place
      or it.hours.to <= booking.start
      or end + booking.treatment.cleaning <= it.hours.from
  }

  require every minute in booking.start..end + booking.treatment.rest {
    not is_away(guest, booking.day, minute)
  }

  claim is_open(spa, :place(booking.guest, booking.treatment), booking, now)

  // An outing that overlapped would have the guest away at one of these two minutes.
  prove not is_away(guest, booking.day, booking.start)
  prove every it in guest.outings {
    if booking.start <= it.hours.from < end + booking.treatment.rest {
      not is_away(guest, booking.day, it.hours.from)
    }
  }
}

// On any board, a clean room is never refused because its last guest is still resting.
pub proof fn rest_frees_the_room(first: Booking, next: Booking, others: [Booking]) {
  require next.guest != first.guest and may_join(next, others)
  require next.start >= first.start + first.treatment.minutes + first.treatment.cleaning
  claim may_join(next, others + [first])
}

// A rested guest is never kept waiting because their last room is still being cleaned. Only a
// repeat, the heat or a full day can stop them.
pub proof fn cleaning_frees_the_guest(first: Booking, next: Booking, others: [Booking]) {
  require next.place != first.place and may_join(next, others)
  require next.treatment != first.treatment and not (heats(first) and heats(next))
  require others.count(it => it.guest == next.guest and it.day == next.day) <= 1
  require next.start >= first.start + first.treatment.minutes + first.treatment.rest
  claim may_join(next, others + [first])
}

// That leaves out a massage and its only soak, after which it needn't wait for the tub either.
pub proof fn a_rested_bather_may_be_massaged(bath: Booking, massage: Booking) {
  require bath.treatment is :thermal | :herbal | :carbonic and massage.treatment == :massage
  require is_given_at(bath.treatment, bath.place) and is_given_at(:massage, massage.place)
  require (massage.guest, massage.day) == (bath.guest, bath.day) and is_over_by_five(massage)
  require massage.start >= bath.start + bath.treatment.minutes + bath.treatment.rest
  claim may_join(massage, [bath])
}
