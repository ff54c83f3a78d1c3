// A booking, and the spans of time for which it holds a guest and a place.
import json { Json }
import time
import ./house { Place, Treatment, closing_time, opening_time, slot_minutes }

pub type GuestId = Int

// Days are counted from January 1, 1970.
pub type Day = time.DayNumber
pub type Start = Int where opening_time <= it < closing_time and it % slot_minutes == 0

pub fn start_of_slot(index: Int) -> Start { opening_time + index * slot_minutes }

// A time at which a closure or an absence can begin or end.
pub type Quarter = Int where opening_time <= it <= closing_time and it % slot_minutes == 0

pub data Span { from: Quarter, to: Quarter } where from < to

// Touching isn't overlapping.
pub fn Span.overlaps(self, from: Int, to: Int) -> Bool { from < @to and @from < to }

// The time on the clock in reception.
pub data Now { day: Day, minute: Int }

pub data Booking {
  guest: GuestId,
  treatment: Treatment,
  place: Place,
  day: Day,
  start: Start,
  is_used: Bool = false,
}

pub Booking is Json

pub fn Booking.end(self) -> Int { @start + @treatment.minutes }

// The guest is held until this time, whether or not the place is still being cleaned.
pub fn Booking.rested(self) -> Int { @end() + @treatment.rest }

// The place is held until this time, whether or not the guest is still resting.
pub fn Booking.cleaned(self) -> Int { @end() + @treatment.cleaning }

pub fn Booking.is_before(self, now: Now) -> Bool {
  @day < now.day or (@day == now.day and @start < now.minute)
}

pub fn Booking.has_started(self, now: Now) -> Bool {
  @day < now.day or (@day == now.day and @start <= now.minute)
}

pub fn Booking.has_ended(self, now: Now) -> Bool {
  @day < now.day or (@day == now.day and @end() <= now.minute)
}

test "rest and cleaning both begin when the treatment ends" {
  mud = Booking { guest: 1, treatment: :mud, place: :heviz, day: 0, start: 540 }
  expect (mud.end(), mud.cleaned(), mud.rested()) == (570, 600, 630)
}

test "a booking isn't in the past during the minute in which it starts" {
  bath = Booking { guest: 1, treatment: :thermal, place: :sisi, day: 5, start: 540 }
  expect not bath.is_before(Now { day: 4, minute: 900 })
  expect not bath.is_before(Now { day: 5, minute: 540 })
  expect bath.is_before(Now { day: 5, minute: 541 })
  expect bath.is_before(Now { day: 6, minute: 0 })
}
