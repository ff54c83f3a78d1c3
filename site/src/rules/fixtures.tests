// Short ways to write the bookings that the rules' tests use.
import ./booking { Booking }
import ./house { Place, Treatment }

pub const monday = 20_878

// The time is written as on a clock, so 9_30 is half past nine. The day is counted from Monday.
pub fn at(clock: Int, treatment: Treatment, place: Place, day: Int = 0, guest: Int = 1) -> Booking {
  Booking { guest, treatment, place, day: monday + day, start: clock / 100 * 60 + clock % 100 }
}
