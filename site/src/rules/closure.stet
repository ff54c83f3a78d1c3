// The hours in which a place is closed, on some weekdays of a run of days.
import json { Json }
import ./booking { Booking, Day, Span }
import ./house { Place }
import ./promises { avoids_closure }

// From 1 for Monday to 7 for Sunday.
pub type Weekday = Int where 1 <= it <= 7

pub const every_weekday: List<Weekday> = [1, 2, 3, 4, 5, 6, 7]

// Day 0 was a Thursday.
pub fn weekday_of(day: Day) -> Weekday { (day + 3).floor_mod(7) + 1 }

// With no last day, it goes on until it's removed.
pub data Closure {
  place: Place,
  reason: Text,
  first_day: Day,
  last_day: Day?,
  weekdays: List<Weekday>,
  hours: Span,
} where covers_a_day(first_day, last_day, weekdays)

pub Closure is Json

pub fn covers_a_day(first_day: Day, last_day: Day?, weekdays: [Weekday]) -> Bool {
  last = last_day else return not weekdays.is_empty()
  weekdays.any(it => first_day + (it - weekday_of(first_day)).floor_mod(7) <= last)
}

pub fn Closure.is_on(self, day: Day) -> Bool {
  @first_day <= day <= (@last_day else day) and @weekdays.has(weekday_of(day))
}

// The guest rests somewhere else, so only the treatment and its cleaning count.
pub fn Closure.bars(self, booking: Booking) -> Bool {
  claim result == not avoids_closure(booking, self)

  booking.place == @place
    and @hours.overlaps(booking.start, booking.cleaned())
    and @is_on(booking.day)
}
