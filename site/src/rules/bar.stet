// What can keep a guest from a slot, apart from the other bookings.
import ./booking { Booking, Day }
import ./closure { Closure }

pub type Bar = | closure(Closure)

pub fn Bar.is_on(self, day: Day) -> Bool {
  match self {
    :closure(closure) => closure.is_on(day)
  }
}

pub fn Bar.bars(self, booking: Booking) -> Bool {
  match self {
    :closure(closure) => closure.bars(booking)
  }
}

pub fn is_barred(booking: Booking, bars: [Bar]) -> Bool { bars.any(it => it.bars(booking)) }
