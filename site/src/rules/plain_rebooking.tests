// Rebooking, step by step as README.md's rules have it, on the plain forecast's own rules. It
// shares only the house's tables with the real one. Keep it that way.
import ./booking { Booking, Now }
import ./closure { Closure }
import ./guest { Guest }
import ./house { Place, is_given_at }
import ./plain_forecast { clash, finish, is_away, is_hot, is_shut_out, is_soak }

// The guests and closures are those that the change leaves.
pub data House { guests: Map<Int, Guest>, closures: List<Closure>, bookings: List<Booking> }

pub type Outcome = refused(Booking) | listed(List<(Booking, Booking?)>)

pub fn plain_rebooking(edit house: House, now: Now) -> Outcome {
  var lifted = house.bookings.filter(it => is_barred(house, it))
  house.bookings.retain(it => not lifted.has(it))
  lifted.append(house.bookings.filter(it => is_cold(house, it)))
  house.bookings.retain(it => not lifted.has(it))
  lifted.sort_by(it => (it.day, it.start, Place.all.find(it.place) else 0))
  for it in lifted {
    if it.is_used or (it.day, it.start) <= (now.day, now.minute) { return :refused(it) }
  }

  var list = List<(Booking, Booking?)>()
  for find in [keep_time, nearest] {
    for booking in copy lifted {
      slot = find(house, booking, now) else continue
      house.bookings.push(slot)
      lifted.retain(it => it != booking)
      if slot != booking { list.push((booking, slot)) }
    }
  }

  :listed(list + lifted.map(it => (it, none)))
}

fn keep_time(house: House, booking: Booking, _now: Now) -> Booking? {
  in_some_place(house, booking)
}

// Works outward from the old day, and within each day from the old time.
fn nearest(house: House, booking: Booking, now: Now) -> Booking? {
  stay = guest_of(house, booking).stay
  for day in outward(booking.day, 1, 14) {
    if day < stay.first_day or day >= stay.first_day + stay.days { continue }
    for start in outward(booking.start, 15, 36) {
      minutes_to_go = (day - now.day) * 24 * 60 + start - now.minute
      if start < 8 * 60 or start >= 17 * 60 or minutes_to_go < 30 { continue }
      if in_some_place(house, Booking { ..booking, day, start }) is some(slot) { return slot }
    }
  }

  none
}

fn outward(middle: Int, step: Int, count: Int) -> List<Int> {
  var values: List<Int> = [middle]
  for i in 1..=count { values.extend([middle - i * step, middle + i * step]) }
  values
}

fn in_some_place(house: House, booking: Booking) -> Booking? {
  if is_open(house, booking) { return booking }
  Place.all.map(place => Booking { ..booking, place }).first_where(it => is_open(house, it))
}

fn is_open(house: House, booking: Booking) -> Bool {
  treatment = booking.treatment
  if not is_given_at(treatment, booking.place) or is_barred(house, booking) { return false }
  that_day =
    house.bookings.filter(it => it.guest == booking.guest and it.day == booking.day) + [booking]
  finish(booking) + max(treatment.rest, treatment.cleaning) <= 17 * 60
    and that_day.size <= 3
    and that_day.count(it => is_hot(it.treatment)) <= 2
    and not is_cold(house, booking)
    and not house.bookings.any(it => clash(it, booking))
}

fn is_barred(house: House, booking: Booking) -> Bool {
  is_shut_out(house.closures, booking) or is_away(guest_of(house, booking), booking)
}

fn is_cold(house: House, booking: Booking) -> Bool {
  booking.treatment == :massage and not house.bookings.any(it => {
    (it.guest, it.day) == (booking.guest, booking.day)
      and is_soak(it.treatment)
      and it.start < booking.start
  })
}

fn guest_of(house: House, booking: Booking) -> read Guest {
  house.guests.get(booking.guest) else panic("there's no such guest")
}
