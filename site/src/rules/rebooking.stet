// Finds new slots for the bookings that a closure or an absence is in the way of.
import ./amendment { Amendment, Move }
import ./booking { Booking, GuestId, Now, start_of_slot }
import ./guest { Guest }
import ./house { slots_per_day }
import ./objection { Objection }
import ./rebooking_promises {
  count_undone, differ_by, has_notice, is_called_for, lose_nothing, may_be_lifted, may_stand_for,
  moves_lose_nothing,
}
import ./spa { Spa, is_allowed, objection_to }

// A guest gets at least this long to hear of a new time.
pub const notice_minutes = 30

// The board as an amendment would leave it, and the bookings that would differ.
pub data Rebooking { spa: Spa, moves: List<Move> }

// `agreed` is the list that the desk has said yes to, which is empty until it has been asked.
pub fn amend(edit spa: Spa, amendment: Amendment, agreed: [Move], now: Now) {
  // A yes changes exactly the bookings that were listed, as they were listed, or nothing.
  claim if fails { identical(spa, old spa) }
  claim if succeeds {
    differ_by(old spa.bookings, spa.bookings, agreed)
      and lose_nothing(old spa.bookings, spa.bookings, agreed)
      and spa.is_amended(old spa, amendment)
      and every move in agreed { is_called_for(move, old spa, amendment, now) }
  }

  // It's refused only if the amendment is, or if the list is no longer the one that it would make.
  claim succeeds
    == ((old spa).may_amend(amendment, now) and rebook(old spa, amendment, now).moves == agreed)

  // What's used or has started stays, whatever the list says.
  claim every it in old spa.bookings {
    if it.is_used or it.has_started(now) { spa.bookings.has(it) }
  }

  Rebooking { spa: after, moves } = take rebook(spa, amendment, now)
  if moves != agreed { fail Objection.needs_yes(moves) }
  proof moves_lose_nothing(spa.bookings, after.bookings, moves)
  spa = after
}

pub fn rebook(before: Spa, amendment: Amendment, now: Now) -> Rebooking {
  claim succeeds == before.may_amend(amendment, now)
  claim if succeeds {
    differ_by(before.bookings, result.spa.bookings, result.moves)
      and result.spa.is_amended(before, amendment)
      and every move in result.moves { is_called_for(move, before, amendment, now) }
  }

  var spa = copy before
  lifted = spa.make_way(amendment, now)
  prove every it in lifted { may_be_lifted(it, before, amendment, now) }

  var moves = List<Move>(), waiting = List<Booking>()
  for done, from in lifted {
    invariant spa.is_amended(before, amendment)
    invariant every it: Booking {
      count_undone(it, spa.bookings, moves) + waiting.count_of(it) + lifted.count_of(it)
        == before.bookings.count_of(it) + lifted[..done].count_of(it)
    }

    invariant every it in waiting { may_be_lifted(it, before, amendment, now) }
    invariant every move in moves { is_called_for(move, before, amendment, now) }

    same_time = from.treatment.places().map(place => Booking { ..from, place })
    if nearest_open(spa, from, same_time, now) is some(to) {
      settle(edit spa, edit moves, from, to, now)
    } else {
      waiting.push(from)
    }
  }

  for done, from in waiting {
    invariant spa.is_amended(before, amendment)
    invariant every it: Booking {
      count_undone(it, spa.bookings, moves) + waiting.count_of(it)
        == before.bookings.count_of(it) + waiting[..done].count_of(it)
    }

    invariant every move in moves { is_called_for(move, before, amendment, now) }

    to = nearest_open(spa, from, slots_with_notice(spa, from, now), now)
    settle(edit spa, edit moves, from, to, now)
  }

  Rebooking { spa, moves }
}

// A massage that was lifted with its soak may end up where it was, and then it isn't listed.
fn settle(edit spa: Spa, edit moves: List<Move>, from: Booking, to: Booking?, now: Now) {
  proved require if to is some(it) { is_allowed(it, spa.bookings, spa.guests, spa.closures, now) }
  claim succeeds
  claim spa.keeps_all_but([:bookings], old spa)
  claim every it: Booking {
    count_undone(it, spa.bookings, moves)
      == count_undone(it, old spa.bookings, old moves) + Int(it == from)
  }

  claim every it in moves {
    (old moves).has(it) or (it.from == from and it.to == to and to != from)
  }

  if to is some(booking) { spa.book(booking, now) }
  guest = guest_of(spa, from.guest)
  if to != from {
    moves.push(Move { name: guest.name, room: guest.room, from, to })
  }
}

fn guest_of(spa: Spa, id: GuestId) -> read Guest {
  spa.guests.get(id) else panic("a booking has no guest")
}

// Every slot of the stay that's far enough off, whether or not it's open.
fn slots_with_notice(spa: Spa, from: Booking, now: Now) -> List<Booking> {
  claim every it in result { may_stand_for(it, from, now) and has_notice(it, now) }

  soonest = Now { day: now.day, minute: now.minute + notice_minutes }
  slots = guest_of(spa, from.guest).stay.all_days().flat_map(day => {
    from.treatment.places().flat_map(place => {
      List.filled_by(slots_per_day, i => Booking { ..from, place, day, start: start_of_slot(i) })
    })
  })

  slots.filter(it => not it.is_before(soonest))
}

fn nearest_open(spa: Spa, from: Booking, slots: [Booking], now: Now) -> Booking? {
  claim (result is none)
    == not any it in slots { is_allowed(it, spa.bookings, spa.guests, spa.closures, now) }
  claim if result is some(it) {
    slots.has(it) and is_allowed(it, spa.bookings, spa.guests, spa.closures, now)
  }

  slots
    .sorted_by(it => distance(from, it))
    .first_where(it => objection_to(it, spa.bookings, spa.guests, spa.closures, now) is none)
}

// The day counts first, then the time and then the place. The earlier or leftmost wins each tie.
fn distance(from: Booking, to: Booking) -> (Int, Int, Int, Int, Bool, Int) {
  (days, minutes) = (Int(to.day) - from.day, Int(to.start) - from.start)
  (days.abs(), days, minutes.abs(), minutes, to.place != from.place, Int(to.place))
}
