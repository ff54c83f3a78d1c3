// What a guest's card lists for a day.
import ./absence { Absence }
import ./booking { Booking, Day, GuestId }
import ./spa { Spa }

pub type Item = treatment(Booking) | absence(Absence)

fn Item.start(self) -> Int {
  match self {
    :treatment(booking) => booking.start
    :absence(:arrival(_, at)) => at
    :absence(absence) => absence.minutes().0
  }
}

// In order of time, with an arrival before whatever starts with it.
pub fn agenda(spa: Spa, id: GuestId, day: Day) -> List<Item> {
  guest = spa.guests.get(id) else return []
  absences = guest.absences().filter(it => it.day() == day).map(it => Item.absence(it))
  (absences + spa.day_of(id, day).map(it => Item.treatment(it))).sorted_by(
    it => (it.start(), it is not :absence(:arrival(_, _)))
  )
}
