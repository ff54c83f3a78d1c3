// A change to when a place or a guest is there, which bookings may be in the way of.
import ./booking { Booking, GuestId }
import ./closure { Closure }
import ./guest { Guest }
import ./promises { avoids_closure, finds_guest_in }

// `seen` is what it replaces, as that was when the change was begun. A new closure has none.
pub type Amendment =
  | close(seen: Closure?, closure: Closure)
  | change_guest(id: GuestId, seen: Guest, guest: Guest)

pub fn Amendment.bars(self, booking: Booking) -> Bool {
  claim if self is :close(_, closure) { result == not avoids_closure(booking, closure) }
  claim if self is :change_guest(id, _, guest) {
    result == (booking.guest == id and not finds_guest_in(booking, guest))
  }

  match self {
    :close(_, closure) => closure.bars(booking)
    :change_guest(id, _, guest) => booking.guest == id and guest.absence_during(booking) is not none
  }
}

// A line of the list that the desk is asked about. With no `to`, the treatment goes back to its
// package.
pub data Move { name: Text, room: Text, from: Booking, to: Booking? }
