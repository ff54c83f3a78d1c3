// The slots that the board offers for a treatment, and why it doesn't offer the others.
import ./booking { Booking, Day, GuestId, Now, Start, start_of_slot }
import ./house { Place, Treatment, opening_time, slot_minutes, slots_per_day }
import ./missed { Missed }
import ./objection { Objection }
import ./spa { Spa, is_allowed, may_give_up, objection_to }

// What a slot is wanted for.
pub type Request = place(guest: GuestId, treatment: Treatment) | move(Booking)

pub fn Request.guest(self) -> GuestId {
  match self {
    :place(guest, _) => guest
    :move(booking) => booking.guest
  }
}

pub fn Request.treatment(self) -> Treatment {
  match self {
    :place(_, treatment) => treatment
    :move(booking) => booking.treatment
  }
}

fn Request.at(self, place: Place, day: Day, start: Start) -> Booking {
  Booking { guest: @guest(), treatment: @treatment(), place, day, start }
}

fn Request.is_for(self, booking: Booking) -> Bool {
  booking.guest == @guest() and booking.treatment == @treatment()
}

// A slot is open if there's no objection to the booking that it would make.
pub data Slot { booking: Booking, objection: Objection? }

pub spec fn is_open(spa: Spa, request: Request, booking: Booking, now: Now) -> Bool {
  match request {
    :place(guest, treatment) => booking.guest == guest
      and booking.treatment == treatment
      and is_allowed(booking, spa.bookings, spa.guests, spa.closures, now)
    :move(from) => spa.may_move(from, booking, now)
  }
}

// All of one place's slots on a day, from opening to closing.
pub fn slots_at(spa: Spa, request: Request, place: Place, day: Day, now: Now) -> List<Slot> {
  claim result.size == slots_per_day
  claim every index, slot in result { slot.booking == request.at(place, day, start_of_slot(index)) }

  // No offered slot breaks a rule, and no slot that keeps them all is held back.
  claim every slot in result {
    (slot.objection is none) == is_open(spa, request, slot.booking, now)
  }

  // Every booking that's open there has its slot.
  claim every booking: Booking {
    if booking.place == place and booking.day == day and is_open(spa, request, booking, now) {
      result[(booking.start - opening_time) / slot_minutes] == Slot { booking, objection: none }
    }
  }

  List.filled_by(slots_per_day, index => {
    booking = request.at(place, day, start_of_slot(index))
    Slot { booking, objection: objection_for(spa, request, booking, now) }
  })
}

fn objection_for(spa: Spa, request: Request, booking: Booking, now: Now) -> Objection? {
  claim (result is none) == is_open(spa, request, booking, now)

  if not request.is_for(booking) { return :not_requested }
  match request {
    :place(_, _) => objection_to(booking, spa.bookings, spa.guests, spa.closures, now)
    :move(from) => spa.objection_to_move(from, booking, now)
  }
}

pub fn take_slot(
  edit spa: Spa,
  request: Request,
  booking: Booking,
  now: Now,
  missed: Missed = Missed(),
) {
  spec needs_a_yes = request is :move(from) and not may_give_up(from, now, missed)

  // Apart from that, a slot can be taken exactly when it would be offered.
  claim succeeds == (is_open(old spa, request, booking, now) and not needs_a_yes)
  claim if succeeds {
    booking.guest == request.guest() and booking.treatment == request.treatment()
  }

  claim if fails { identical(spa, old spa) } else { spa.bookings.has(booking) }
  claim spa.keeps_all_but([:bookings], old spa)

  // The other bookings are kept, and one that moves leaves its old slot.
  claim if succeeds and request is :place(_, _) { spa.bookings == old spa.bookings + [booking] }
  claim if succeeds and request is :move(from) {
    is_permutation(spa.bookings + [from], old spa.bookings + [booking])
      and (from == booking or not spa.bookings.has(from))
  }

  if not request.is_for(booking) { fail Objection.not_requested }
  match request {
    :place(_, _) => spa.book(booking, now)
    :move(from) => spa.move(from, booking, now, missed: missed)
  }
}
