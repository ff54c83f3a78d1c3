// A slow forecast that tries every time and place on every day. It's written from README.md's
// rules, and shares only the house's tables with the real one. Keep it that way.
import time
import ./booking { Booking, Now }
import ./closure { Closure }
import ./guest { Guest, bought }
import ./house { Place, Treatment, is_given_at }
import ./spa { Spa }

// How many of a guest's treatments have no place, however the rest are arranged.
pub fn fewest_left_over(spa: Spa, id: Int, now: Now) -> Int {
  guest = spa.guests.get(id) else return 0
  left = unplaced(spa, id)
  days = List.filled_by(guest.stay.days, i => {
    sets_that_fit(spa, id, left, guest.stay.first_day + i, now)
  })

  var known = Known()
  fewest_left(days, left, [], edit known)
}

// Lays the package out, adds what was got, and takes away what was given up or placed.
pub fn unplaced(spa: Spa, id: Int) -> List<Treatment> {
  guest = spa.guests.get(id) else return []
  var left = Treatment.all.flat_map(it => List.filled(bought(guest.package, it), it))
    + guest.exchanges.map(it => it.got)
  placed = spa.bookings.filter(it => it.guest == id).map(it => it.treatment)
  for treatment in guest.exchanges.map(it => it.gave) + placed {
    _ = left.remove(left.find(treatment) else panic("it isn't left"))
  }

  left.sorted_by(it => Int(it))
}

// Whether a guest's unplaced massages outnumber their unplaced soaks and the days that could take a
// massage now. `alone` has no closures and no other guest's bookings.
pub fn lacks_soaks(alone: Spa, id: Int, now: Now) -> Bool {
  guest = alone.guests.get(id) else return false
  left = unplaced(alone, id)
  days = List.filled_by(guest.stay.days, i => {
    sets_that_fit(alone, id, [:massage], guest.stay.first_day + i, now)
  })

  left.count(it => it == :massage) > left.count(is_soak) + days.count(sets => sets.has([:massage]))
}

type Known = Map<(Int, List<Treatment>, List<Treatment>), Int>

fn fewest_left(
  days: [List<List<Treatment>>],
  left: List<Treatment>,
  resting_from: List<Treatment>,
  edit known: Known,
) -> Int {
  today = days.first() else return left.size
  question = (Int(days.size), left, resting_from)
  if known.get(question) is some(answer) { return answer }

  var fewest: Int = left.size
  for set in reverse today {
    if fewest == 0 { break }
    if set.any(it => resting_from.has(it) or not left.has(it)) { continue }
    var rest = copy left
    for treatment in set {
      _ = rest.remove(rest.find(treatment) else panic("it isn't left"))
    }

    fewest =
      min(fewest, fewest_left(days[1..], rest, set.filter(it => it is :mud | :weight), edit known))
  }

  known[question] = fewest
  fewest
}

fn sets_that_fit(
  spa: Spa,
  guest: Int,
  left: [Treatment],
  day: Int,
  now: Now,
) -> List<List<Treatment>> {
  staying = spa.guests.get(guest) else panic("there's no such guest")
  near = spa.bookings.filter(it => it.day == day or it.guest == guest)
  var free = List<Booking>(), sets: List<List<Treatment>> = [[]]
  for treatment in Treatment.all.filter(it => left.has(it)) {
    sets.append(sets.map(set => set + [treatment]))
    for place in Place.all.filter(it => is_given_at(treatment, it)) {
      for start in 8 * 60..17 * 60 by 15 {
        booking = Booking { guest, treatment, place, day, start }
        if (day, start) >= (now.day, now.minute)
            and finish(booking) + max(treatment.rest, treatment.cleaning) <= 17 * 60
            and not is_shut_out(spa.closures, booking)
            and not is_away(staying, booking)
            and not near.any(it => clash(it, booking)) {
          free.push(booking)
        }
      }
    }
  }

  own = near.filter(it => it.day == day and it.guest == guest)
  sets.filter(set => {
    all = own.map(it => it.treatment) + set
    all.size <= 3 and all.count(is_hot) <= 2 and fits(set, free, own)
  })
}

// A massage is last in its set, so its soak has been chosen by then.
fn fits(set: [Treatment], free: [Booking], own: List<Booking>) -> Bool {
  treatment = set.first() else return true
  free.any(booking => {
    booking.treatment == treatment
      and (treatment != :massage
        or own.any(it => is_soak(it.treatment) and it.start < booking.start))
      and not own.any(it => clash(it, booking))
      and fits(set[1..], free, own + [booking])
  })
}

// Goes through the quarter hours for which a booking needs its place.
pub fn is_shut_out(closures: [Closure], booking: Booking) -> Bool {
  day = booking.day
  for closure in closures {
    if closure.place != booking.place or day < closure.first_day { continue }
    if closure.last_day is some(last_day) and day > last_day { continue }
    if not closure.weekdays.has(time.Date.from_day_number(day).weekday()) { continue }
    for minute in booking.start..finish(booking) + booking.treatment.cleaning by 15 {
      if closure.hours.from <= minute < closure.hours.to { return true }
    }
  }

  false
}

// Goes through the quarter hours for which a booking needs its guest.
pub fn is_away(guest: Guest, booking: Booking) -> Bool {
  day_of_stay = booking.day - guest.stay.first_day + 1
  for minute in booking.start..finish(booking) + booking.treatment.rest by 15 {
    if day_of_stay == 1 and minute < (guest.arrives else 0) { return true }
    if day_of_stay == guest.stay.days and minute >= (guest.leaves else (17 * 60)) { return true }
    if guest.outings.any(it => it.day == booking.day and it.hours.from <= minute < it.hours.to) {
      return true
    }
  }

  false
}

pub fn clash(a: Booking, b: Booking) -> Bool {
  if (a.day, a.start) > (b.day, b.start) { return clash(b, a) }
  is_repeat = a.guest == b.guest and a.treatment == b.treatment
  if a.day != b.day {
    return is_repeat and a.treatment is :mud | :weight and b.day == a.day + 1
  }

  gap = b.start - finish(a)
  is_repeat
    or (a.place == b.place and gap < a.treatment.cleaning)
    or (a.guest == b.guest and gap < a.treatment.rest)
    or (a.guest == b.guest and is_hot(a.treatment) and is_hot(b.treatment) and gap < 120)
}

pub fn finish(booking: Booking) -> Int { booking.start + booking.treatment.minutes }
pub fn is_hot(treatment: Treatment) -> Bool { treatment is :thermal | :herbal | :mud }
pub fn is_soak(treatment: Treatment) -> Bool { treatment is :thermal | :herbal | :carbonic }
