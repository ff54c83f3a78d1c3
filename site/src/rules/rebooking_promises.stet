// What rebooking promises, in the words that its claims use. None of this runs.
import ./amendment { Amendment, Move }
import ./booking { Booking, GuestId, Now }
import ./house { Treatment }
import ./spa { Spa }

// Each booking is where it was, but for those that these moves take away and those that they add.
pub spec fn differ_by(before: [Booking], after: [Booking], moves: [Move]) -> Bool {
  every booking: Booking {
    count_undone(booking, after, moves) == before.count_of(booking)
  }
}

// How many times a booking would be on the board, if the moves were taken back.
pub spec fn count_undone(booking: Booking, bookings: [Booking], moves: [Move]) -> Int {
  bookings.count_of(booking)
    + moves.count(it => it.from == booking)
    - moves.count(it => it.to == booking)
}

// Each guest still has each of their treatments booked, but for those that are listed as returned.
pub spec fn lose_nothing(before: [Booking], after: [Booking], moves: [Move]) -> Bool {
  every id: GuestId, treatment: Treatment {
    after.count(it => it.guest == id and it.treatment == treatment) + moves.count(
      it => it.to is none and it.from.guest == id and it.from.treatment == treatment
    ) == before.count(it => it.guest == id and it.treatment == treatment)
  }
}

pub proof fn moves_lose_nothing(before: [Booking], after: [Booking], moves: [Move]) {
  require differ_by(before, after, moves)
  require every move in moves {
    if move.to is some(to) {
      (to.guest, to.treatment) == (move.from.guest, move.from.treatment)
    }
  }

  claim lose_nothing(before, after, moves)

  spec taken = moves.map(it => it.from)
  spec added = moves.filter(it => it.to is not none).map(it => it.to else it.from)
  prove every booking: Booking {
    taken.count_of(booking) == moves.count(it => it.from == booking)
  }

  prove every booking: Booking {
    added.count_of(booking) == moves.count(it => it.to == booking)
  }

  prove is_permutation(after + taken, before + added)

  prove every id: GuestId, treatment: Treatment {
    taken.count(it => it.guest == id and it.treatment == treatment)
      == added.count(it => it.guest == id and it.treatment == treatment) + moves.count(
        it => it.to is none and it.from.guest == id and it.from.treatment == treatment
      )
  }
}

// The same treatment for the same guest, at its old time or at one that's far enough off.
pub spec fn may_stand_for(to: Booking, from: Booking, now: Now) -> Bool {
  to == Booking { ..from, place: to.place, day: to.day, start: to.start }
    and ((to.day, to.start) == (from.day, from.start) or has_notice(to, now))
}

// The figure is written out, so that a slip in the code's own can't loosen this too.
pub spec fn has_notice(slot: Booking, now: Now) -> Bool {
  slot.day > now.day or (slot.day == now.day and slot.start >= now.minute + 30)
}

pub spec fn may_be_lifted(booking: Booking, before: Spa, amendment: Amendment, now: Now) -> Bool {
  before.bookings.has(booking)
    and before.is_in_the_way(booking, amendment)
    and not booking.is_used
    and not booking.has_started(now)
}

pub spec fn is_called_for(move: Move, before: Spa, amendment: Amendment, now: Now) -> Bool {
  may_be_lifted(move.from, before, amendment, now)
    and move.to != move.from
    and (if move.to is some(to) { may_stand_for(to, move.from, now) })
}
