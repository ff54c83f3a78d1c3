// What must never happen to a guest, worded from their side. The figures are written out here, so
// that a slip in the house's tables can't loosen a claim along with the rule.
import ./booking { Booking, GuestId }
import ./objection { house_objection }
import ./spa { Spa }

spec fn is_under_way(booking: Booking, day: Int, minute: Int) -> Bool {
  booking.day == day and booking.start <= minute < booking.start + booking.treatment.minutes
}

pub proof fn nobody_is_double_booked(spa: Spa, i: Size, j: Size, day: Int, minute: Int) {
  require i < spa.bookings.size and j < spa.bookings.size and i != j

  spec a = spa.bookings[i]
  spec b = spa.bookings[j]
  claim if is_under_way(a, day, minute) and is_under_way(b, day, minute) {
    a.guest != b.guest and a.place != b.place
  }
}

pub proof fn nobody_is_hurried(spa: Spa, i: Size, j: Size) {
  require i < spa.bookings.size and j < spa.bookings.size and i != j

  spec first = spa.bookings[i]
  spec next = spa.bookings[j]
  spec follows = first.day == next.day and first.start <= next.start
  spec gap = next.start - first.start - first.treatment.minutes

  // Nobody steps into a place that was left less than a quarter of an hour ago.
  claim if follows and first.place == next.place { gap >= 15 }

  // Nobody is called away within an hour of their mud pack.
  claim if follows and first.guest == next.guest and first.treatment == :mud { gap >= 60 }
}

pub proof fn nobody_is_overheated(spa: Spa, guest: GuestId, day: Int) {
  claim spa.bookings.count(
    it => it.guest == guest and it.day == day and it.treatment is :thermal | :herbal | :mud
  ) <= 2
}

// A clean room is never refused because its last guest is still resting.
pub proof fn rest_frees_the_room(first: Booking, next: Booking) {
  require next.guest != first.guest and house_objection(next, []) is none
  require next.start >= first.start + first.treatment.minutes + first.treatment.cleaning
  claim house_objection(next, [first]) is none
}

// A rested guest is never kept waiting because their last room is still being cleaned.
pub proof fn cleaning_frees_the_guest(first: Booking, next: Booking) {
  require next.place != first.place and house_objection(next, []) is none
  require next.treatment != first.treatment
    and not (first.treatment.is_hot() and next.treatment.is_hot())
  require next.start >= first.start + first.treatment.minutes + first.treatment.rest
  claim house_objection(next, [first]) is none
}
