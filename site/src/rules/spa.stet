// The guests and their bookings. Only this file can change them, so no handler can break a claim.
import json { Json }
import ./booking { Booking, GuestId, Now }
import ./guest { Guest, bought }
import ./house { Treatment, max_hot_per_day, max_per_day }
import ./objection { Objection, house_objection, lacks_soak }
import ./promises { can_be_given, count_on, go_together, hot_count_on, is_in_order, may_join }

pub type Spa {
  pub readonly guests: Map<GuestId, Guest>,
  pub readonly bookings: List<Booking>,
  next_guest: GuestId,
}
  // No place or guest is held twice at once, and treatments are spaced as the house requires.
  claim every i, a in @bookings {
    every j, b in @bookings { i == j or go_together(a, b) }
  }
  claim every booking in @bookings { can_be_given(booking) }
  claim every booking in @bookings { is_in_order(booking, @bookings) }
  claim every it in @bookings { count_on(@bookings, it.guest, it.day) <= max_per_day }
  claim every it in @bookings { hot_count_on(@bookings, it.guest, it.day) <= max_hot_per_day }
  // Each booking is for a guest who's staying on that day, and who paid for it.
  claim every it in @bookings {
    @guests.get(it.guest) is some(guest)
      and guest.stay.has(it.day)
      and count_placed(@bookings, it.guest, it.treatment) <= bought(guest.package, it.treatment)
  }
  claim every id, _ in @guests { id < @next_guest }

pub Spa is Json

pub fn Spa.new() -> Spa { Spa { guests: Map(), bookings: [], next_guest: 1 } }

// How many of a guest's treatments of this kind are booked or used.
pub fn count_placed(bookings: [Booking], guest: GuestId, treatment: Treatment) -> Int {
  bookings.count(it => it.guest == guest and it.treatment == treatment)
}

pub fn Spa.check_in(edit self, guest: Guest) -> GuestId {
  claim not (old @guests).has(result) and @guests.get(result) == guest
  claim every id, other in old @guests { @guests.get(id) == other }
  claim @bookings == old @bookings

  id = @next_guest
  @guests[id] = guest
  @next_guest += 1
  id
}

// Whether every rule lets this booking be made beside the others.
pub spec fn is_allowed(
  booking: Booking,
  others: [Booking],
  guests: Map<GuestId, Guest>,
  now: Now,
) -> Bool {
  guests.get(booking.guest) is some(guest)
    and guest.stay.has(booking.day)
    and count_placed(others, booking.guest, booking.treatment)
      < bought(guest.package, booking.treatment)
    and not booking.is_used
    and not booking.is_before(now)
    and may_join(booking, others)
}

fn objection_to(
  booking: Booking,
  others: [Booking],
  guests: Map<GuestId, Guest>,
  now: Now,
) -> Objection? {
  claim (result is none) == is_allowed(booking, others, guests, now)

  guest = guests.get(booking.guest) else return :gone
  if booking.is_used { return :already_used }
  if not guest.stay.has(booking.day) { return :outside_stay }
  if booking.is_before(now) { return :in_the_past }
  placed = count_placed(others, booking.guest, booking.treatment)
  if placed >= bought(guest.package, booking.treatment) { return :none_left }
  house_objection(booking, others)
}

pub fn Spa.book(edit self, booking: Booking, now: Now) {
  claim succeeds == is_allowed(booking, old @bookings, old @guests, now)
  claim if fails { identical(self, old self) } else { @bookings == old @bookings + [booking] }
  claim identical(@guests, old @guests)

  if objection_to(booking, @bookings, @guests, now) is some(objection) { fail objection }
  @bookings.push(booking)
}

// Returns a treatment to its package. A soak has to stay for as long as a massage depends on it.
pub fn Spa.take_back(edit self, booking: Booking) {
  claim if fails { identical(self, old self) }
  claim if succeeds {
    not booking.is_used and is_permutation(@bookings + [booking], old @bookings)
  }

  claim identical(@guests, old @guests)

  position = @bookings.find(booking) else fail Objection.gone
  if booking.is_used { fail Objection.already_used }
  var others = copy @bookings
  _ = others.remove(position)
  if strands_massage(others) { fail Objection.strands_massage }
  @bookings = others
}

fn strands_massage(bookings: [Booking]) -> Bool { bookings.any(it => lacks_soak(it, bookings)) }

// Records that a treatment was given, or takes that back.
pub fn Spa.set_used(edit self, booking: Booking, is_used: Bool, now: Now) {
  claim succeeds == ((old @bookings).has(booking) and (booking.has_started(now) or not is_used))
  claim if fails { identical(self, old self) }
  claim if succeeds {
    is_permutation(@bookings + [booking], old @bookings + [Booking { ..booking, is_used }])
  }

  claim identical(@guests, old @guests)

  position = @bookings.find(booking) else fail Objection.gone
  if is_used and not booking.has_started(now) { fail Objection.not_started }
  @bookings[position].is_used = is_used
}
