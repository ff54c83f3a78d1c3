// What can keep a guest from a slot, apart from the other bookings.
import ./absence { Absence }
import ./booking { Booking, Day }
import ./closure { Closure }

pub type Bar = closure(Closure) | absence(Absence)

pub fn Bar.is_on(self, day: Day) -> Bool {
  match self {
    :closure(closure) => closure.is_on(day)
    :absence(absence) => absence.day() == day
  }
}

pub fn Bar.bars(self, booking: Booking) -> Bool {
  match self {
    :closure(closure) => closure.bars(booking)
    :absence(absence) => absence.bars(booking)
  }
}

pub fn is_barred(booking: Booking, bars: [Bar]) -> Bool { bars.any(it => it.bars(booking)) }
