// The treatments that the desk has said were missed, for the change that it's making.
import ./booking { Booking }

// It starts empty, and `add` is the only way in, so a claim about `add` covers all that it holds.
pub type Missed { bookings: List<Booking> }

pub fn Missed.new() -> Missed {
  claim every it: Booking { not result.has(it) }

  Missed { bookings: [] }
}

pub fn Missed.add(edit self, booking: Booking) {
  claim every it: Booking { @has(it) == (it == booking or old @has(it)) }

  @bookings.push(booking)
}

pub fn Missed.has(self, booking: Booking) -> Bool { @bookings.has(booking) }
