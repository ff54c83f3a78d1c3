// Why days that were each arranged by themselves can all be booked together.
import ./booking { Booking, Day, GuestId }
import ./guest { Guest, exchanges_keep_the_total }
import ./promises { may_join, may_join_in_turn }
import ./house { Treatment }
import ./spa { count_placed }

pub proof fn far_bookings_are_no_obstacle(
  visit: [Booking],
  guest: GuestId,
  day: Day,
  board: [Booking],
) {
  require every it in visit { it.guest == guest and it.day == day }
  require may_join_in_turn(visit, board.filter(it => it.day == day or it.guest == guest))
  claim may_join_in_turn(visit, board)
}

pub spec fn is_well_before(first: Booking, next: Booking) -> Bool {
  first.day + (if first.treatment == next.treatment { first.treatment.days_apart } else { 1 })
    <= next.day
}

pub proof fn a_later_day_may_follow(earlier: [Booking], visit: [Booking], board: [Booking]) {
  require may_join_in_turn(earlier, board) and may_join_in_turn(visit, board)
  require every first in earlier {
    every next in visit { is_well_before(first, next) }
  }

  claim may_join_in_turn(earlier + visit, board)

  prove every i, next in visit { may_join(next, board + earlier + visit[..i]) } by {
    earlier_days_are_no_obstacle(next, board, earlier, visit[..i])
  }
}

proof fn earlier_days_are_no_obstacle(
  next: Booking,
  board: [Booking],
  earlier: [Booking],
  today: [Booking],
) {
  require may_join(next, board + today) and every first in earlier { is_well_before(first, next) }
  claim may_join(next, board + earlier + today)
}

pub proof fn the_package_adds_up(
  unplaced: [Treatment],
  bookings: [Booking],
  id: GuestId,
  guest: Guest,
) {
  require every kind: Treatment {
    unplaced.count_of(kind) + count_placed(bookings, id, kind) == guest.allowance(kind)
  }

  claim unplaced.size + bookings.count(it => it.guest == id) == guest.package.size()

  kinds_add_up(unplaced, bookings, id)
  exchanges_keep_the_total(guest)
}

// Counting kind by kind misses nothing.
pub proof fn kinds_add_up(treatments: [Treatment], bookings: [Booking], guest: GuestId) {
  claim treatments.size == Treatment.all.sum(kind => treatments.count_of(kind))
  claim bookings.count(it => it.guest == guest)
    == Treatment.all.sum(kind => count_placed(bookings, guest, kind))

  if treatments.last() is some(last) {
    rest = treatments[..treatments.size - 1]
    kinds_add_up(rest, [], guest)
  }
}
