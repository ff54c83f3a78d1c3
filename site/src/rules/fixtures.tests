// Short ways to write the guests and bookings that the rules' tests use.
import json
import ./booking { Booking, Now }
import ./guest { Guest, Package, Stay, StayDays }
import ./house { Place, Treatment }
import ./missed { Missed }
import ./spa { Spa }

pub const monday = 20_878
pub const dawn = Now { day: monday, minute: 6 * 60 }

// The time is written as on a clock, so 9_30 is half past nine. The day is counted from Monday.
pub fn at(clock: Int, treatment: Treatment, place: Place, day: Int = 0, guest: Int = 1) -> Booking {
  Booking { guest, treatment, place, day: monday + day, start: clock / 100 * 60 + clock % 100 }
}

pub fn guest_with(package: Package, days: StayDays) -> Guest {
  Guest { name: "Anna Tóth", room: "12", package, stay: Stay { first_day: monday, days } }
}

// A spa with one guest, who arrives on Monday and has these bookings.
pub fn spa_with(package: Package, days: StayDays, bookings: [Booking] = []) -> Spa {
  var spa = Spa()
  _ = spa.check_in(guest_with(package, days))
  for booking in bookings { spa.book(booking, dawn) }
  spa
}

pub fn stamped(booking: Booking) -> Booking { Booking { ..booking, is_used: true } }

pub fn all_missed(bookings: [Booking]) -> Missed {
  var missed = Missed()
  for booking in bookings { missed.add(booking) }
  missed
}

// What an earlier version saved for a classic cure. It let bookings be stamped in any order.
pub fn earlier_backup(bookings: List<Booking>) -> Text {
  json.encode(spa_with(:classic, 5)).replace(`"bookings":[]`, `"bookings":` + json.encode(bookings))
}

// Eight more guests take that day's mud packs, on each hour from 08:00 to 15:00.
pub fn fill_mud_room(edit spa: Spa, day: Int) {
  for hour in 8..16 {
    other = spa.check_in(Guest { ..guest_with(:weekend, day + 1), name: "Zoltán" })
    spa.book(at(hour * 100, :mud, :heviz, day: day, guest: other), dawn)
  }
}
