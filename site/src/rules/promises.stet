// What the house promises, in the words that the claims use. None of this runs: objection.stet has
// the code that keeps these promises, and is proved to agree with them.
import ./booking { Booking, GuestId }
import ./closure { Closure, weekday_of }
import ./guest { Guest }
import ./house { closing_time, cooling_minutes, is_given_at, max_hot_per_day, max_per_day }

// A place is held through a treatment and its cleaning. The guest's rest plays no part.
pub spec fn share_no_place(a: Booking, b: Booking) -> Bool {
  a.place != b.place or a.day != b.day or a.cleaned() <= b.start or b.cleaned() <= a.start
}

// A guest is held through a treatment and its rest. The cleaning plays no part.
pub spec fn share_no_guest(a: Booking, b: Booking) -> Bool {
  a.guest != b.guest or a.day != b.day or a.rested() <= b.start or b.rested() <= a.start
}

// A closure is clear of a treatment and its cleaning. The guest's rest plays no part.
pub spec fn avoids_closure(booking: Booking, closure: Closure) -> Bool {
  booking.place != closure.place
    or booking.day < closure.first_day
    or (closure.last_day is some(last_day) and booking.day > last_day)
    or not closure.weekdays.has(weekday_of(booking.day))
    or booking.cleaned() <= closure.hours.from
    or closure.hours.to <= booking.start
}

pub spec fn finds_place_open(booking: Booking, closures: [Closure]) -> Bool {
  every closure in closures { avoids_closure(booking, closure) }
}

// A guest is there for a treatment and its rest. The cleaning plays no part.
pub spec fn finds_guest_in(booking: Booking, guest: Guest) -> Bool {
  (if booking.day == guest.stay.first_day and guest.arrives is some(at) { at <= booking.start })
    and (if booking.day == guest.stay.last_day() and guest.leaves is some(at) {
      booking.rested() <= at
    })
    and every outing in guest.outings {
      outing.day != booking.day
        or booking.rested() <= outing.hours.from
        or outing.hours.to <= booking.start
    }
}

pub spec fn are_days_apart(a: Booking, b: Booking) -> Bool {
  if a.guest == b.guest and a.treatment == b.treatment {
    a.day + a.treatment.days_apart <= b.day or b.day + b.treatment.days_apart <= a.day
  } else {
    true
  }
}

pub spec fn leave_time_to_cool(a: Booking, b: Booking) -> Bool {
  if a.guest == b.guest and a.day == b.day and a.treatment.is_hot() and b.treatment.is_hot() {
    a.end() + cooling_minutes <= b.start or b.end() + cooling_minutes <= a.start
  } else {
    true
  }
}

pub spec fn go_together(a: Booking, b: Booking) -> Bool {
  share_no_place(a, b)
    and share_no_guest(a, b)
    and are_days_apart(a, b)
    and leave_time_to_cool(a, b)
}

pub spec fn is_in_order(booking: Booking, bookings: [Booking]) -> Bool {
  booking.treatment != :massage or any soak in bookings {
    soak.treatment.is_soak()
      and soak.guest == booking.guest
      and soak.day == booking.day
      and soak.end() <= booking.start
  }
}

pub spec fn are_in_order(bookings: [Booking]) -> Bool {
  every booking in bookings { is_in_order(booking, bookings) }
}

// Whether the first is a stamped soak that the second, a massage, can rely on.
pub spec fn warms_for(soak: Booking, massage: Booking) -> Bool {
  soak.is_used
    and soak.treatment.is_soak()
    and massage.treatment == :massage
    and soak.guest == massage.guest
    and soak.day == massage.day
    and soak.end() <= massage.start
}

pub spec fn may_stamp(booking: Booking, bookings: [Booking]) -> Bool {
  booking.treatment != :massage or any soak in bookings { warms_for(soak, booking) }
}

pub spec fn may_unstamp(booking: Booking, bookings: [Booking]) -> Bool {
  every massage in bookings {
    if massage.is_used and warms_for(booking, massage) {
      any other in bookings { other != booking and warms_for(other, massage) }
    }
  }
}

// A massage that's stamped, though its guest has no stamp for a bath earlier that day.
spec fn was_given_cold(massage: Booking, bookings: [Booking]) -> Bool {
  massage.treatment == :massage and massage.is_used and not any bath in bookings {
    bath.is_used
      and bath.treatment is :thermal | :herbal | :carbonic
      and (bath.guest, bath.day) == (massage.guest, massage.day)
      and bath.start + bath.treatment.minutes <= massage.start
  }
}

pub spec fn adds_no_cold_massage(before: [Booking], after: [Booking]) -> Bool {
  every it in after {
    if was_given_cold(it, after) { before.has(it) and was_given_cold(it, before) }
  }
}

pub spec fn count_on(bookings: [Booking], guest: GuestId, day: Int) -> Int {
  bookings.count(it => it.guest == guest and it.day == day)
}

pub spec fn hot_count_on(bookings: [Booking], guest: GuestId, day: Int) -> Int {
  bookings.count(it => it.guest == guest and it.day == day and it.treatment.is_hot())
}

pub spec fn are_within_daily_limits(bookings: [Booking]) -> Bool {
  every it in bookings {
    count_on(bookings, it.guest, it.day) <= max_per_day
      and hot_count_on(bookings, it.guest, it.day) <= max_hot_per_day
  }
}

pub spec fn can_be_given(booking: Booking) -> Bool {
  is_given_at(booking.treatment, booking.place)
    and booking.rested() <= closing_time
    and booking.cleaned() <= closing_time
}

// Whether the house's rules let a booking be added to the others.
pub spec fn may_join(booking: Booking, others: [Booking]) -> Bool {
  can_be_given(booking)
    and is_in_order(booking, others)
    and count_on(others, booking.guest, booking.day) < max_per_day
    and (not booking.treatment.is_hot()
      or hot_count_on(others, booking.guest, booking.day) < max_hot_per_day)
    and every other in others { go_together(booking, other) }
}

pub spec fn may_join_in_turn(bookings: [Booking], others: [Booking]) -> Bool {
  every i, booking in bookings { may_join(booking, others + bookings[..i]) }
}

pub proof fn joining_keeps_limits(booking: Booking, others: [Booking]) {
  require are_within_daily_limits(others) and may_join(booking, others)
  claim are_within_daily_limits(others + [booking])
}

pub proof fn leaving_keeps_limits(bookings: [Booking], is_kept: fn(Booking) -> Bool) {
  require are_within_daily_limits(bookings)
  claim are_within_daily_limits(bookings.filter(is_kept))

  spec kept = bookings.filter(is_kept)
  prove every it in kept {
    count_on(kept, it.guest, it.day) <= count_on(bookings, it.guest, it.day)
      and hot_count_on(kept, it.guest, it.day) <= hot_count_on(bookings, it.guest, it.day)
  } by {
    leaving_lowers_counts(
      bookings,
      is_kept,
      other => other.guest == it.guest and other.day == it.day,
    )
    leaving_lowers_counts(
      bookings,
      is_kept,
      other => other.guest == it.guest and other.day == it.day and other.treatment.is_hot(),
    )
  }
}

pub proof fn leaving_lowers_counts(
  bookings: [Booking],
  is_kept: fn(Booking) -> Bool,
  is_counted: fn(Booking) -> Bool,
) {
  claim bookings.filter(is_kept).count(is_counted) <= bookings.count(is_counted)
}
