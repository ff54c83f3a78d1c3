// Short ways to write the guests and bookings that the rules' tests use.
import json
import ./absence { Outing }
import ./booking { Booking, Now, Span }
import ./closure { Closure, every_weekday }
import ./exchange { Exchange }
import ./guest { Guest, Package, Stay, StayDays }
import ./house { Place, Treatment }
import ./missed { Missed }
import ./shortfall { Cause, Shortfall }
import ./slots { slots_at }
import ./spa { Spa }

pub const monday = 20_878
pub const dawn = Now { day: monday, minute: 6 * 60 }

// The time is written as on a clock, so 9_30 is half past nine. The day is counted from Monday.
pub fn at(clock: Int, treatment: Treatment, place: Place, day: Int = 0, guest: Int = 1) -> Booking {
  Booking { guest, treatment, place, day: monday + day, start: minute_of(clock) }
}

pub fn minute_of(clock: Int) -> Int { clock / 100 * 60 + clock % 100 }

pub fn hours(from: Int, to: Int) -> Span { Span { from: minute_of(from), to: minute_of(to) } }

// Every quarter hour from one time to another, with both ends.
pub fn quarters(first: Int, last: Int) -> List<Int> {
  List.filled_by((minute_of(last) - minute_of(first)) / 15 + 1, i => minute_of(first) + i * 15)
}

// The starts that a guest is offered in a place, on a day.
pub fn offered(
  spa: Spa,
  treatment: Treatment,
  place: Place,
  day: Int,
  guest: Int = 1,
) -> List<Int> {
  slots = slots_at(spa, :place(guest, treatment), place, monday + day, dawn)
  slots.filter(it => it.objection is none).map(it => Int(it.booking.start))
}

pub const lunch = Closure {
  place: :ilona,
  reason: "Lunch",
  first_day: monday,
  last_day: none,
  weekdays: [1, 2, 3, 4, 5],
  hours: hours(12_00, 13_00),
}

pub fn outing(from: Int, to: Int, day: Int = 0) -> Outing {
  Outing { day: monday + day, hours: hours(from, to) }
}

// A closure for a single day.
pub fn closed(place: Place, from: Int, to: Int, day: Int = 0) -> Closure {
  Closure {
    place,
    reason: "Repairs",
    first_day: monday + day,
    last_day: monday + day,
    weekdays: every_weekday,
    hours: hours(from, to),
  }
}

pub fn guest_with(package: Package, days: StayDays) -> Guest {
  Guest { name: "Anna Tóth", room: "12", package, stay: Stay { first_day: monday, days } }
}

// Anna, with a classic cure in five days, after she has exchanged this many mud packs.
pub fn anna_with_mud_for(got: Treatment, count: Size) -> Guest {
  Guest { ..guest_with(:classic, 5), exchanges: List.filled(count, Exchange { gave: :mud, got }) }
}

pub fn spa_of(guest: Guest, bookings: [Booking] = []) -> Spa {
  var spa = Spa()
  _ = spa.check_in(guest)
  for booking in bookings { spa.book(booking, dawn) }
  spa
}

// A spa with one guest, who arrives on Monday and has these bookings.
pub fn spa_with(package: Package, days: StayDays, bookings: [Booking] = []) -> Spa {
  spa_of(guest_with(package, days), bookings)
}

// Guest 1 is Anna, with a classic cure in five days. Guest 2 is Béla, with a weekend soak in two.
pub fn two_guests(bookings: [Booking]) -> Spa {
  var spa = spa_with(:classic, 5)
  _ = spa.check_in(Guest { ..guest_with(:weekend, 2), name: "Béla Papp", room: "7", language: :hu })
  for booking in bookings { spa.book(booking, dawn) }
  spa
}

// Those two, and Clara, whose package and stay are like Anna's.
pub fn three_guests(bookings: [Booking]) -> Spa {
  var spa = two_guests([])
  _ = spa.check_in(Guest {
    ..guest_with(:classic, 5),
    name: "Clara Roth",
    room: "31",
    language: :de,
  })

  for booking in bookings { spa.book(booking, dawn) }
  spa
}

// On Tuesday, Ilona has Anna at 10:00 and Béla at 11:00, and Bence has Clara at 10:00.
pub fn two_massages_with_ilona() -> Spa {
  three_guests([
    at(9_15, :thermal, :sisi, day: 1),
    at(10_00, :massage, :ilona, day: 1),
    at(8_00, :thermal, :margit, day: 1, guest: 2),
    at(11_00, :massage, :ilona, day: 1, guest: 2),
    at(8_00, :thermal, :gellert, day: 1, guest: 3),
    at(10_00, :massage, :bence, day: 1, guest: 3),
  ])
}

pub fn guest_in(spa: Spa, id: Int) -> Guest {
  spa.guests.get(id) else panic("there's no such guest")
}

pub fn exchange(edit spa: Spa, gave: Treatment, got: Treatment, guest: Int = 1) {
  spa.exchange(guest, guest_in(spa, guest), Exchange { gave, got })
}

// The three guests, with Béla arriving at 14:00 and leaving at 11:00.
pub fn short_weekend(bookings: [Booking]) -> Spa {
  var spa = three_guests(bookings)
  bela = guest_in(spa, 2)
  spa.change_guest(2, bela, Guest { ..bela, arrives: minute_of(14_00), leaves: minute_of(11_00) })
  spa
}

// All of Béla's weekend but the herbal bath.
pub const all_but_herbal: List<Booking> = [
  at(14_00, :thermal, :sisi, guest: 2),
  at(14_45, :massage, :ilona, guest: 2),
  at(9_30, :mud, :heviz, day: 1, guest: 2),
]

pub fn too_few(cause: Cause, left_over: Int) -> Shortfall? { Shortfall { cause, left_over } }

pub fn stamped(booking: Booking) -> Booking { Booking { ..booking, is_used: true } }

pub fn all_missed(bookings: [Booking]) -> Missed {
  var missed = Missed()
  for booking in bookings { missed.add(booking) }
  missed
}

// What an earlier version saved for a classic cure. It let bookings be stamped in any order.
pub fn earlier_backup(bookings: List<Booking>) -> Text {
  json.encode(spa_with(:classic, 5)).replace(`"bookings":[]`, `"bookings":` + json.encode(bookings))
}

// Eight more guests take that day's mud packs, on each hour from 08:00 to 15:00.
pub fn fill_mud_room(edit spa: Spa, day: Int) {
  for hour in 8..16 {
    other = spa.check_in(Guest { ..guest_with(:weekend, day + 1), name: "Zoltán" })
    spa.book(at(hour * 100, :mud, :heviz, day: day, guest: other), dawn)
  }
}

// A backup from before there were closures and absences, exactly as that version wrote it.
pub const backup_without_closures = `{"guests":[[1,{"name":"Anna Tóth","room":"12","package":"classic","stay":{"first_day":20878,"days":5},"language":"en"}]],"bookings":[{"guest":1,"treatment":"mud","place":"heviz","day":20878,"start":540,"is_used":false}],"next_guest":2}`

// The same, from before there were exchanges.
pub const backup_without_exchanges = `{"guests":[[1,{"name":"Anna Tóth","room":"12","package":"classic","stay":{"first_day":20878,"days":5},"language":"en","leaves":660,"outings":[{"day":20879,"hours":{"from":720,"to":780}}]}]],"bookings":[{"guest":1,"treatment":"mud","place":"heviz","day":20878,"start":600,"is_used":false}],"closures":[{"place":"ilona","reason":"Lunch","first_day":20878,"weekdays":[1,2,3,4,5],"hours":{"from":720,"to":780}}],"next_guest":2}`
