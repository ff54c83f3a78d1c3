// How the page writes times, dates and counts.
import locale
import time
import ./rules/booking { Booking, Day }
import ./rules/guest { Stay }
import ./rules/house { Treatment }

pub fn time_text(minute: Int) -> Text { "{(minute / 60).zero_pad(2)}:{(minute % 60).zero_pad(2)}" }

pub fn span_text(from: Int, to: Int) -> Text { "{time_text(from)}–{time_text(to)}" }

pub fn date_of(day: Day) -> time.Date { time.Date.from_day_number(day) }

pub fn long_day(day: Day) -> Text { locale.date(date_of(day), :full) }

pub fn weekday(day: Day) -> Text { locale.date(date_of(day), :short_weekday) }

pub fn short_day(day: Day) -> Text { locale.date(date_of(day), :month_and_day) }

pub fn dated_weekday(day: Day) -> Text { "{weekday(day)} {short_day(day)}" }

pub fn stay_text(stay: Stay) -> Text {
  if stay.days == 1 { return short_day(stay.first_day) }
  "{short_day(stay.first_day)} – {short_day(stay.last_day())}"
}

pub fn slot_text(booking: Booking) -> Text {
  "{weekday(booking.day)} {time_text(booking.start)}, {booking.place.label}"
}

// A treatment's name in the middle of a sentence.
pub fn name_of(treatment: Treatment) -> Text { treatment.label.lower_ascii() }

pub fn treatments_text(count: Int) -> Text { count.with_noun("treatment", "treatments") }

expect span_text(485, 1020) == "08:05–17:00"
