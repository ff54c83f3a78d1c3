// A time for which a guest is away, though it's a day of their stay.
import ./booking { Booking, Day, Span }
import ./house { closing_time, opening_time }

pub data Outing { day: Day, hours: Span }

pub type Absence = arrival(day: Day, at: Int) | outing(Outing) | departure(day: Day, at: Int)

pub fn Absence.day(self) -> Day {
  match self {
    :arrival(day, _) | :departure(day, _) => day
    :outing(outing) => outing.day
  }
}

// From when to when. That's no time at all for a guest who arrives as the baths open.
pub fn Absence.minutes(self) -> (Int, Int) {
  match self {
    :arrival(_, at) => (opening_time, at)
    :outing(outing) => (outing.hours.from, outing.hours.to)
    :departure(_, at) => (at, closing_time)
  }
}

// A place is cleaned without its guest, so only the treatment and its rest count.
pub fn Absence.bars(self, booking: Booking) -> Bool {
  booking.day == @day() and match self {
    :arrival(_, at) => booking.start < at
    :outing(outing) => outing.hours.overlaps(booking.start, booking.rested())
    :departure(_, at) => booking.rested() > at
  }
}
