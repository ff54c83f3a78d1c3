// A made-up week at the hotel, so that a first visit has something to try.
import ./rules/booking { Booking, Now }
import ./rules/forecast { plan_the_rest }
import ./rules/guest { FirstDay, Guest, Language, Package, Stay }
import ./rules/objection { Objection }
import ./rules/spa { Spa }

// A guest arrives this many days from today, and likes to start at about this hour.
table Regular | full_name: Str | room: Str | package: Package | language: Language | arrives: Int
    | hour: Int {
  laszlo | "László Nagy"   | "108" | :spine   | :hu | -2 | 8
  greta  | "Greta Huber"   | "305" | :grand   | :de | -4 | 13
  oliver | "Oliver Finch"  | "221" | :classic | :en | -3 | 14
  ilka   | "Ilka Szabó"    | "112" | :weekend | :hu | 0  | 10
  jurgen | "Jürgen Brandt" | "310" | :spine   | :de | -1 | 11
  zsofia | "Zsófia Varga"  | "117" | :grand   | :hu | -3 | 9
  maeve  | "Maeve Doyle"   | "203" | :classic | :en | -5 | 12
  tamas  | "Tamás Kiss"    | "126" | :grand   | :hu | -1 | 15
  helga  | "Helga Winter"  | "301" | :spine   | :de | 0  | 10
}

// One of the sample's stays would begin in a year that no stay can.
pub data WrongDate {}

pub fn sample_spa(now: Now) -> Spa {
  // No reading of the device's clock puts a stay or a booking out of range.
  claim never panics except [breaks_a_rule, "deep recursion"]

  var spa = Spa()
  {
    add_half_planned_guest(edit spa, now)
    for regular in Regular.all { add_regular(edit spa, regular, now) }
    add_expected_guest(edit spa, now)
    for booking in copy spa.bookings {
      if booking.has_ended(now) { spa.set_used(booking, true, now) }
    }
  } catch Objection(_) {
    breaks_a_rule()
  }

  spa
}

fn breaks_a_rule() -> never { panic("the sample breaks a house rule") }

fn days_from(now: Now, days: Int) -> FirstDay { FirstDay.of(now.day + days) else fail WrongDate {} }

fn add_expected_guest(edit spa: Spa, now: Now) {
  stay = Stay { first_day: days_from(now, 1), days: 7 }
  _ = spa.check_in(Guest {
    name: "Péter Molnár",
    room: "209",
    package: :spine,
    stay,
    language: :hu,
  })
}

// She has two mud packs left and four days for them, so one of those days is a poor choice.
fn add_half_planned_guest(edit spa: Spa, now: Now) {
  (yesterday, today) = (days_from(now, -1), now.day)
  stay = Stay { first_day: yesterday, days: 6 }
  guest = spa.check_in(Guest { name: "Anna Tóth", room: "214", package: :classic, stay })
  bookings = [
    Booking { guest, treatment: :thermal, place: :sisi, day: yesterday, start: 14 * 60 },
    Booking { guest, treatment: :massage, place: :bence, day: yesterday, start: 15 * 60 },
    Booking { guest, treatment: :herbal, place: :margit, day: today, start: 8 * 60 + 30 },
    Booking { guest, treatment: :massage, place: :ilona, day: today, start: 9 * 60 + 30 },
    Booking { guest, treatment: :mud, place: :heviz, day: today, start: 11 * 60 + 30 },
  ]

  for booking in bookings { spa.book(booking, Now { day: yesterday, minute: 0 }) }
}

fn add_regular(edit spa: Spa, regular: Regular, now: Now) {
  stay = Stay { first_day: days_from(now, regular.arrives), days: regular.package.usual_days }
  id = spa.check_in(Guest {
    name: regular.full_name,
    room: regular.room,
    package: regular.package,
    stay,
    language: regular.language,
  })

  _ = plan_the_rest(edit spa, id, regular.hour * 60, Now { day: stay.first_day, minute: 0 })
}

test "the sample can be made at any hour, and nothing in it is used ahead of time" {
  now = Now { day: 20_878, minute: each(0, 9, 13, 23) * 60 }
  spa = sample_spa(now)
  expect spa.guests.size == 11 and spa.bookings.size == 113
  expect spa.bookings.all(it => it.has_started(now) or not it.is_used)
}

test "the sample is made from January 6, 2000 to December 30, 2999, and refused on other dates" {
  expect sample_spa(Now { day: each(10_962, 376_198), minute: 9 * 60 }).guests.size == 11
  for day in [-1, 0, 10_957, 10_958, 10_961, 376_199, 376_200, 2_000_000] {
    expect sample_spa(Now { day, minute: 9 * 60 }) fails WrongDate {}
  }
}
