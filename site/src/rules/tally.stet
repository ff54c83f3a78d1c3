// Where each treatment of a package has got to.
import ./booking { Booking, GuestId, Now }
import ./guest { exchanges_keep_the_total }
import ./house { Treatment }
import ./spa { Spa }

pub data Tally { used: Int = 0, booked: Int = 0, unplaced: Int = 0 }

pub fn tally(spa: Spa, id: GuestId, treatment: Treatment) -> Tally {
  // Booked, used and unplaced treatments add up to what the guest has, and none is negative.
  claim if spa.guests.get(id) is some(guest) {
    result.used + result.booked + result.unplaced == guest.allowance(treatment)
  }

  claim result.used >= 0 and result.booked >= 0 and result.unplaced >= 0
  claim result.used
    == spa.bookings.count(it => it.guest == id and it.treatment == treatment and it.is_used)
  claim result.booked
    == spa.bookings.count(it => it.guest == id and it.treatment == treatment and not it.is_used)

  guest = spa.guests.get(id) else return Tally {}
  placed = spa.bookings.filter(it => it.guest == id and it.treatment == treatment)
  used = placed.count(it => it.is_used)
  Tally { used, booked: placed.size - used, unplaced: guest.allowance(treatment) - placed.size }
}

pub fn package_tally(spa: Spa, id: GuestId) -> Tally {
  claim if spa.guests.get(id) is some(guest) {
    result.used + result.booked + result.unplaced == guest.package.size()
  }

  claim result.used >= 0 and result.booked >= 0 and result.unplaced >= 0
  claim result.used == spa.bookings.count(it => it.guest == id and it.is_used)
  claim result.booked == spa.bookings.count(it => it.guest == id and not it.is_used)
  claim if not spa.guests.has(id) { result == Tally {} }

  prove if spa.guests.get(id) is some(guest) {
    Treatment.all.sum(kind => guest.allowance(kind)) == guest.package.size()
  } by {
    if spa.guests.get(id) is some(guest) { exchanges_keep_the_total(guest) }
  }

  tallies = Treatment.all.map(treatment => tally(spa, id, treatment))
  Tally {
    used: tallies.sum(it => it.used),
    booked: tallies.sum(it => it.booked),
    unplaced: tallies.sum(it => it.unplaced),
  }
}

// How many of a guest's bookings are over, but were neither stamped nor returned to the package.
pub fn count_unstamped(spa: Spa, id: GuestId, now: Now) -> Int {
  spa.bookings.count(it => it.guest == id and not it.is_used and it.has_ended(now))
}
