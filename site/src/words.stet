// How the page writes times, dates and names.
import locale
import time
import ./rules/booking { Day }

pub fn time_text(minute: Int) -> Text { "{(minute / 60).zero_pad(2)}:{(minute % 60).zero_pad(2)}" }

pub fn span_text(from: Int, to: Int) -> Text { "{time_text(from)}–{time_text(to)}" }

pub fn date_of(day: Day) -> time.Date { time.Date.from_day_number(day) }

pub fn long_day(day: Day) -> Text { locale.date(date_of(day), :full) }

expect span_text(485, 1020) == "08:05–17:00"
