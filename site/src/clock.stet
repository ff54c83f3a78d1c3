// The date and time where the receptionist is.
import locale
import ./rules/booking { Now }

const minutes_per_day = 24 * 60

pub var now = read_clock()

task keep_time {
  loop {
    await sleep(Duration.from_ms(60_000 - Clock.now().ms() % 60_000))
    @now = read_clock()
  }
}

// A sleeping tab's timer runs late, so a change asks for the time itself and doesn't rely on `now`.
pub fn read_clock() -> Now {
  moment = Clock.now()
  offset = locale.utc_offset(moment) else panic("this device has no time zone")
  minutes = (moment + offset).ms() / 60_000
  Now { day: minutes / minutes_per_day, minute: minutes % minutes_per_day }
}
