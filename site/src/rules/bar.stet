// What can keep a guest from a slot, apart from the other bookings.
import ./absence { Absence }
import ./booking { Booking, Day }
import ./closure { Closure }

pub type Bar = closure(Closure) | absence(Absence)

pub fn Bar.is_on(self, day: Day) -> Bool {
  match self {
    :closure(closure) => closure.is_on(day)
    :absence(absence) => absence.day() == day
  }
}

// From when to when, on a day that it's on.
pub fn Bar.minutes(self) -> (Int, Int) {
  match self {
    :closure(closure) => (closure.hours.from, closure.hours.to)
    :absence(absence) => absence.minutes()
  }
}

pub fn Bar.bars(self, booking: Booking) -> Bool {
  match self {
    :closure(closure) => closure.bars(booking)
    :absence(absence) => absence.bars(booking)
  }
}

pub fn is_barred(booking: Booking, bars: [Bar]) -> Bool { bars.any(it => it.bars(booking)) }
