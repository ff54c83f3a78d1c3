// A change to when a place or a guest is there, which bookings may be in the way of.
import ./booking { Booking, GuestId }
import ./closure { Closure }
import ./guest { Guest }

// `seen` is what it replaces, as that was when the change was begun. A new closure has none.
pub type Amendment =
  | close(seen: Closure?, closure: Closure)
  | change_guest(id: GuestId, seen: Guest, guest: Guest)

pub fn Amendment.bars(self, booking: Booking) -> Bool {
  match self {
    :close(_, closure) => closure.bars(booking)
    :change_guest(id, _, guest) => booking.guest == id and guest.absence_during(booking) is not none
  }
}

// A line of the list that the desk is asked about. With no `to`, the treatment goes back to its
// package.
pub data Move { name: Text, room: Text, from: Booking, to: Booking? }
