// Whether a guest has too few soaks left for their massages, which no number of days can mend.
import ./booking { Booking, Day, GuestId, Now, start_of_slot }
import ./guest { Guest }
import ./house { Treatment, slots_per_day }
import ./spa { count_placed, objection_to }

// Each unplaced massage needs a day of its own: one that can take it already, or one that's given
// an unplaced soak. Closures and the other guests' bookings are left out.
pub fn is_short_of_soaks(
  id: GuestId,
  bookings: [Booking],
  guests: Map<GuestId, Guest>,
  now: Now,
) -> Bool {
  guest = guests.get(id) else return false
  own = bookings.filter(it => it.guest == id)
  massages = guest.allowance(:massage) - count_placed(own, id, :massage)
  soaks = Treatment.all
    .filter(it => it.is_soak())
    .sum(it => guest.allowance(it) - count_placed(own, id, it))
  massages > soaks
    and massages > soaks + guest.stay.all_days().count(day => takes_massage(day, id, own, guests, now))
}

fn takes_massage(
  day: Day,
  id: GuestId,
  own: [Booking],
  guests: Map<GuestId, Guest>,
  now: Now,
) -> Bool {
  for place in Treatment.massage.places() {
    for index in 0..slots_per_day {
      massage = Booking { guest: id, treatment: :massage, place, day, start: start_of_slot(index) }
      if objection_to(massage, own, guests, [], now) is none { return true }
    }
  }

  false
}
