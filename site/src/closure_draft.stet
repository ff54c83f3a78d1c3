// A closure while it's being typed, and what has to be true before it's saved.
import time
import unicode
import ./mistake { Mistake, hours_of }
import ./rules/booking { Quarter }
import ./rules/closure { Closure, Weekday, covers_a_day, every_weekday }
import ./rules/house { Place, closing_time, opening_time }
import ./words { date_of }

pub data ClosureDraft {
  place: Place = :sisi,
  reason: Text = "",
  first_day: time.Date?,
  last_day: time.Date? = none,
  weekdays: List<Weekday> = every_weekday,
  from: Quarter = opening_time,
  to: Quarter = closing_time,
}

pub fn draft_of(closure: Closure) -> ClosureDraft {
  Closure { place, reason, first_day, last_day, weekdays, hours } = closure
  ClosureDraft {
    place,
    reason,
    first_day: date_of(first_day),
    last_day: last_day.map(it => date_of(it)),
    weekdays,
    from: hours.from,
    to: hours.to,
  }
}

pub fn ClosureDraft.set_weekday(edit self, weekday: Weekday, is_closed: Bool) {
  @weekdays = every_weekday.filter(it => if it == weekday { is_closed } else { @weekdays.has(it) })
}

pub fn ClosureDraft.finish(self) -> Closure {
  reason = unicode.trim(@reason)
  if reason.is_empty() { fail Mistake { message: "Give a reason." } }
  first_day = (@first_day else fail Mistake { message: "Choose the first day." }).day_number()
  last_day = @last_day.map(it => it.day_number())
  if not covers_a_day(first_day, last_day, @weekdays) {
    fail Mistake { message: "That covers no day. Check the first and last days, and the weekdays." }
  }

  Closure {
    place: @place,
    reason,
    first_day,
    last_day,
    weekdays: @weekdays,
    hours: hours_of(@from, @to),
  }
}
