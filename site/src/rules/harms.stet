// What must never happen to a guest, worded from their side. The figures are written out here, so
// that a slip in the house's tables can't loosen a claim along with the rule.
import ./booking { Booking, GuestId, Now }
import ./guest { Guest, bought }
import ./house { is_given_at }
import ./promises { may_join }
import ./slots { Request, is_open }
import ./spa { Spa }

spec fn is_under_way(booking: Booking, day: Int, minute: Int) -> Bool {
  booking.day == day and booking.start <= minute < booking.start + booking.treatment.minutes
}

spec fn heats(booking: Booking) -> Bool { booking.treatment is :thermal | :herbal | :mud }

spec fn is_staying(guest: Guest, day: Int) -> Bool {
  0 <= day - guest.stay.first_day < guest.stay.days
}

spec fn is_over_by_five(booking: Booking) -> Bool {
  treatment = booking.treatment
  booking.start + treatment.minutes + max(treatment.rest, treatment.cleaning) <= 17 * 60
}

pub proof fn nobody_is_double_booked(spa: Spa, i: Size, j: Size, day: Int, minute: Int) {
  require i < spa.bookings.size and j < spa.bookings.size and i != j

  spec a = spa.bookings[i]
  spec b = spa.bookings[j]
  claim if is_under_way(a, day, minute) and is_under_way(b, day, minute) {
    a.guest != b.guest and a.place != b.place
  }
}

pub proof fn nobody_is_hurried(spa: Spa, i: Size, j: Size) {
  require i < spa.bookings.size and j < spa.bookings.size and i != j

  spec first = spa.bookings[i]
  spec next = spa.bookings[j]
  spec follows = first.day == next.day and first.start <= next.start
  spec gap = next.start - first.start - first.treatment.minutes

  // Nobody steps into a place that was left less than a quarter of an hour ago.
  claim if follows and first.place == next.place { gap >= 15 }

  // Nobody is called away within an hour of their mud pack.
  claim if follows and first.guest == next.guest and first.treatment == :mud { gap >= 60 }

  // No rest or cleaning is cut short.
  claim if follows and first.guest == next.guest { gap >= first.treatment.rest }
  claim if follows and first.place == next.place { gap >= first.treatment.cleaning }

  // Nobody goes back into the heat within two hours.
  claim if follows and first.guest == next.guest and heats(first) and heats(next) { gap >= 120 }
}

pub proof fn nobody_is_overheated(spa: Spa, guest: GuestId, day: Int) {
  claim spa.bookings.count(it => it.guest == guest and it.day == day and heats(it)) <= 2
}

pub proof fn nobody_is_worn_out(spa: Spa, i: Size, j: Size) {
  require i < spa.bookings.size and j < spa.bookings.size and i != j

  spec a = spa.bookings[i]
  spec b = spa.bookings[j]
  spec is_repeat = a.guest == b.guest and a.treatment == b.treatment
  claim spa.bookings.count(it => it.guest == a.guest and it.day == a.day) <= 3
  claim if is_repeat { a.day != b.day }
  claim if is_repeat and a.treatment is :mud | :weight { b.day != a.day + 1 }
}

pub proof fn nobody_is_massaged_cold(spa: Spa, massage: Booking) {
  require spa.bookings.has(massage) and massage.treatment == :massage
  claim any bath in spa.bookings {
    bath.treatment is :thermal | :herbal | :carbonic
      and (bath.guest, bath.day) == (massage.guest, massage.day)
      and bath.start + bath.treatment.minutes <= massage.start
  }
}

pub proof fn nobody_finds_the_doors_shut(spa: Spa, booking: Booking) {
  require spa.bookings.has(booking)
  claim booking.start >= 8 * 60 and booking.start % 15 == 0 and is_over_by_five(booking)
  claim spa.guests.get(booking.guest) is some(guest) and is_staying(guest, booking.day)
}

pub proof fn time_runs_forward(spa: Spa, request: Request, booking: Booking, now: Now) {
  require 0 <= now.minute < 24 * 60

  spec minutes_to_go = (booking.day - now.day) * 24 * 60 + booking.start - now.minute
  claim if is_open(spa, request, booking, now) { minutes_to_go >= 0 }

  // `Spa.set_used` goes by this.
  claim booking.has_started(now) == (minutes_to_go <= 0)
}

// A house that refused everyone would do none of the harms above. So on an empty board, what a
// guest bought is open from this minute to the end of their stay. Only a massage waits, for its
// soak.
pub proof fn an_empty_house_turns_nobody_away(spa: Spa, guest: Guest, booking: Booking, now: Now) {
  require spa.bookings.is_empty() and spa.guests.get(booking.guest) == guest
  require bought(guest.package, booking.treatment) > 0 and booking.treatment != :massage
  require is_given_at(booking.treatment, booking.place) and not booking.is_used
  require is_staying(guest, booking.day) and is_over_by_five(booking)
  require booking.day > now.day or (booking.day == now.day and booking.start >= now.minute)
  claim is_open(spa, :place(booking.guest, booking.treatment), booking, now)
}

// On any board, a clean room is never refused because its last guest is still resting.
pub proof fn rest_frees_the_room(first: Booking, next: Booking, others: [Booking]) {
  require next.guest != first.guest and may_join(next, others)
  require next.start >= first.start + first.treatment.minutes + first.treatment.cleaning
  claim may_join(next, others + [first])
}

// A rested guest is never kept waiting because their last room is still being cleaned. Only a
// repeat, the heat or a full day can stop them.
pub proof fn cleaning_frees_the_guest(first: Booking, next: Booking, others: [Booking]) {
  require next.place != first.place and may_join(next, others)
  require next.treatment != first.treatment and not (heats(first) and heats(next))
  require others.count(it => it.guest == next.guest and it.day == next.day) <= 1
  require next.start >= first.start + first.treatment.minutes + first.treatment.rest
  claim may_join(next, others + [first])
}

// That leaves out a massage and its only soak, after which it needn't wait for the tub either.
pub proof fn a_rested_bather_may_be_massaged(bath: Booking, massage: Booking) {
  require bath.treatment is :thermal | :herbal | :carbonic and massage.treatment == :massage
  require is_given_at(bath.treatment, bath.place) and is_given_at(:massage, massage.place)
  require (massage.guest, massage.day) == (bath.guest, bath.day) and is_over_by_five(massage)
  require massage.start >= bath.start + bath.treatment.minutes + bath.treatment.rest
  claim may_join(massage, [bath])
}
