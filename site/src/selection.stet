// What the receptionist is looking at. None of it is saved.
import ./clock
import ./desk { Entry }
import ./rules/booking { Day, GuestId }
import ./rules/fit { Fit, fit_for }
import ./store

pub table Screen | label: Str {
  board          | "Board"
  cards          | "Cards"
  guests         | "Guests"
  closures       | "Closures"
  rules          | "House rules"
}

pub var screen = Screen.board

// Until another day is chosen, the page follows today, even past midnight.
var chosen_day: Day? = none
var chosen_guest: GuestId? = none

pub live day = @chosen_day else clock.now.day

pub live entry: Entry? =
  desk.register.first_where(it => it.id == @chosen_guest) else desk.current.first()

pub live outlook = @entry.map(it => fit_for(store.spa, it.id, clock.now)) else Fit {}

// How many of the chosen guest's treatments no longer fit in their stay.
pub live left_over = @outlook.left_over()

pub fn show_screen(screen: Screen) { @screen = screen }

// Also turns to the nearest day of the guest's stay.
pub fn show_guest(id: GuestId) {
  guest = store.spa.guests.get(id) else return
  @chosen_guest = id
  show_day(@day.clamp(guest.stay.first_day, guest.stay.last_day()))
}

pub fn show_day(day: Day) {
  @chosen_day = if day == clock.now.day { none } else { day }
}
