// Finds new slots for the bookings that a closure or an absence is in the way of.
import ./amendment { Amendment, Move }
import ./booking { Booking, GuestId, Now, start_of_slot }
import ./guest { Guest }
import ./house { slots_per_day }
import ./objection { Objection }
import ./spa { Spa, objection_to }

// A guest gets at least this long to hear of a new time.
pub const notice_minutes = 30

// The board as an amendment would leave it, and the bookings that would differ.
pub data Rebooking { spa: Spa, moves: List<Move> }

// `agreed` is the list that the desk has said yes to, which is empty until it has been asked.
pub fn amend(edit spa: Spa, amendment: Amendment, agreed: [Move], now: Now) {
  Rebooking { spa: after, moves } = take rebook(spa, amendment, now)
  if moves != agreed { fail Objection.needs_yes(moves) }
  spa = after
}

pub fn rebook(before: Spa, amendment: Amendment, now: Now) -> Rebooking {
  var spa = copy before
  lifted = spa.make_way(amendment, now)

  var moves = List<Move>(), waiting = List<Booking>()
  for from in lifted {
    same_time = from.treatment.places().map(place => Booking { ..from, place })
    if nearest_open(spa, from, same_time, now) is some(to) {
      settle(edit spa, edit moves, from, to, now)
    } else {
      waiting.push(from)
    }
  }

  for from in waiting {
    to = nearest_open(spa, from, slots_with_notice(spa, from, now), now)
    settle(edit spa, edit moves, from, to, now)
  }

  Rebooking { spa, moves }
}

// A massage that was lifted with its soak may end up where it was, and then it isn't listed.
fn settle(edit spa: Spa, edit moves: List<Move>, from: Booking, to: Booking?, now: Now) {
  if to is some(booking) { spa.book(booking, now) }
  guest = guest_of(spa, from.guest)
  if to != from {
    moves.push(Move { name: guest.name, room: guest.room, from, to })
  }
}

fn guest_of(spa: Spa, id: GuestId) -> read Guest {
  spa.guests.get(id) else panic("a booking has no guest")
}

// Every slot of the stay that's far enough off, whether or not it's open.
fn slots_with_notice(spa: Spa, from: Booking, now: Now) -> List<Booking> {
  soonest = Now { day: now.day, minute: now.minute + notice_minutes }
  slots = guest_of(spa, from.guest).stay.all_days().flat_map(day => {
    from.treatment.places().flat_map(place => {
      List.filled_by(slots_per_day, i => Booking { ..from, place, day, start: start_of_slot(i) })
    })
  })

  slots.filter(it => not it.is_before(soonest))
}

fn nearest_open(spa: Spa, from: Booking, slots: [Booking], now: Now) -> Booking? {
  slots
    .sorted_by(it => distance(from, it))
    .first_where(it => objection_to(it, spa.bookings, spa.guests, spa.closures, now) is none)
}

// The day counts first, then the time and then the place. The earlier or leftmost wins each tie.
fn distance(from: Booking, to: Booking) -> (Int, Int, Int, Int, Bool, Int) {
  (days, minutes) = (Int(to.day) - from.day, Int(to.start) - from.start)
  (days.abs(), days, minutes.abs(), minutes, to.place != from.place, Int(to.place))
}
