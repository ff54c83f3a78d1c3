// How the page writes times, dates and counts.
import locale
import time
import ./rules/booking { Day }
import ./rules/guest { Stay }

pub fn time_text(minute: Int) -> Text { "{(minute / 60).zero_pad(2)}:{(minute % 60).zero_pad(2)}" }

pub fn span_text(from: Int, to: Int) -> Text { "{time_text(from)}–{time_text(to)}" }

pub fn date_of(day: Day) -> time.Date { time.Date.from_day_number(day) }

pub fn long_day(day: Day) -> Text { locale.date(date_of(day), :full) }

pub fn weekday(day: Day) -> Text { locale.date(date_of(day), :short_weekday) }

pub fn short_day(day: Day) -> Text { locale.date(date_of(day), :month_and_day) }

pub fn stay_text(stay: Stay) -> Text {
  if stay.days == 1 { return short_day(stay.first_day) }
  "{short_day(stay.first_day)} – {short_day(stay.last_day())}"
}

pub fn treatments_text(count: Int) -> Text { count.with_noun("treatment", "treatments") }

expect span_text(485, 1020) == "08:05–17:00"
