// What a guest's card lists for a day, and which cards a rebooking changes.
import ./absence { Absence }
import ./amendment { Move }
import ./booking { Booking, Day, GuestId }
import ./spa { Spa }

pub type Item = treatment(Booking) | absence(Absence)

fn Item.start(self) -> Int {
  match self {
    :treatment(booking) => booking.start
    :absence(:arrival(_, at)) => at
    :absence(absence) => absence.minutes().0
  }
}

// In order of time, with an arrival before whatever starts with it.
pub fn agenda(spa: Spa, id: GuestId, day: Day) -> List<Item> {
  guest = spa.guests.get(id) else return []
  absences = guest.absences().filter(it => it.day() == day).map(it => Item.absence(it))
  (absences + spa.day_of(id, day).map(it => Item.treatment(it))).sorted_by(
    it => (it.start(), it is not :absence(:arrival(_, _)))
  )
}

pub data CardId { guest: GuestId, day: Day }

// A card also changes with its guest's absences and details. One for a day that's over is left out.
pub fn changed_cards(before: Spa, after: Spa, moves: [Move], today: Day) -> List<CardId> {
  var cards = List<CardId>()
  for id in Set.of(moves.map(it => it.from.guest)) {
    was = before.guests.get(id) else panic("a booking has no guest")
    guest = after.guests.get(id) else panic("a booking has no guest")
    has_new_details = (was.name, was.room, was.language, was.stay)
      != (guest.name, guest.room, guest.language, guest.stay)
    for day in max(today, guest.stay.first_day)..=guest.stay.last_day() {
      if has_new_details or agenda(before, id, day) != agenda(after, id, day) {
        cards.push(CardId { guest: id, day })
      }
    }
  }

  cards
}
