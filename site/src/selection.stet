// What the receptionist is looking at. None of it is saved.
import ./clock
import ./rules/booking { Day }

// Until another day is chosen, the page follows today, even past midnight.
var chosen_day: Day? = none

pub live day = @chosen_day else clock.now.day

pub fn show_day(day: Day) {
  @chosen_day = if day == clock.now.day { none } else { day }
}
