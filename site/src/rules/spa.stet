// The guests, their bookings and the closures. Only this file can change them, so no handler can
// break a claim.
import json { Json }
import ./amendment { Amendment }
import ./booking { Booking, Day, GuestId, Now }
import ./closure { Closure }
import ./exchange { Exchange, one_more_swaps_one }
import ./guest { Guest, bought }
import ./house { Treatment, max_hot_per_day, max_per_day }
import ./missed { Missed }
import ./objection { Objection, house_objection, is_soak_before, lacks_soak, lacks_stamped_soak }
import ./promises {
  adds_no_cold_massage, are_in_order, are_within_daily_limits, can_be_given, finds_guest_in,
  finds_place_open, go_together, is_in_order, may_join, may_stamp, may_unstamp,
}

pub type Spa {
  pub readonly guests: Map<GuestId, Guest>,
  pub readonly bookings: List<Booking>,
  pub readonly closures: List<Closure> = [],
  next_guest: GuestId,
}
  // No place or guest is held twice at once, and treatments are spaced as the house requires.
  // allow(slow-guard): Only the receptionist's own board is read, and 1,000 bookings load in 0.3 s.
  claim every i, a in @bookings {
    every j, b in @bookings { i == j or go_together(a, b) }
  }
  claim every booking in @bookings { can_be_given(booking) }
  // allow(slow-guard): As above.
  claim are_in_order(@bookings)
  // allow(slow-guard): As above.
  claim are_within_daily_limits(@bookings)
  // allow(slow-guard): As above.
  claim are_paid_for(@bookings, @guests)
  // allow(slow-guard): As above.
  claim every booking in @bookings { finds_place_open(booking, @closures) }
  // allow(slow-guard): As above.
  claim every booking in @bookings {
    if @guests.get(booking.guest) is some(guest) { finds_guest_in(booking, guest) }
  }
  claim every id, _ in @guests { id < @next_guest }
  // This is about changes, since an older board may have a stamped massage with no stamped soak.
  claim every method { adds_no_cold_massage(old @bookings, @bookings) }

pub Spa is Json

pub fn Spa.new() -> Spa { Spa { guests: Map(), bookings: [], next_guest: 1 } }

// What a change may touch. `:guest` is one guest's details, without their bookings.
pub spec type Part = guest(GuestId) | bookings | closures

// Of the guests, the bookings and the closures, only these parts may differ from the earlier ones.
// Each change says so in this way, and its other claims say what becomes of those parts.
pub spec fn Spa.keeps_all_but(self, parts: [Part], earlier: Spa) -> Bool {
  (parts.has(:bookings) or identical(@bookings, earlier.bookings))
    and (parts.has(:closures) or identical(@closures, earlier.closures))
    and if parts.any(it => it is :guest(_)) {
      every id: GuestId {
        parts.has(:guest(id)) or @guests.get(id) == earlier.guests.get(id)
      }
    } else {
      identical(@guests, earlier.guests)
    }
}

// How many of a guest's treatments of this kind are booked or used.
pub fn count_placed(bookings: [Booking], guest: GuestId, treatment: Treatment) -> Int {
  bookings.count(it => it.guest == guest and it.treatment == treatment)
}

// Each booking is for a guest who's staying on that day, and who bought it or got it in exchange.
pub spec fn are_paid_for(bookings: [Booking], guests: Map<GuestId, Guest>) -> Bool {
  every it in bookings {
    guests.get(it.guest) is some(guest)
      and guest.stay.has(it.day)
      and count_placed(bookings, it.guest, it.treatment) <= guest.allowance(it.treatment)
  }
}

// One guest's bookings on a day, in order of time.
pub fn Spa.day_of(self, guest: GuestId, day: Day) -> List<Booking> {
  claim is_permutation(result, @bookings.filter(it => it.guest == guest and it.day == day))
  claim every i in 1..result.size { result[i - 1].start <= result[i].start }

  @bookings.filter(it => it.guest == guest and it.day == day).sorted_by(it => it.start)
}

pub fn Spa.check_in(edit self, guest: Guest) -> GuestId {
  claim succeeds == (old @next_guest < Int.max_value())
  claim if fails { identical(self, old self) }
  claim if succeeds {
    not (old @guests).has(result)
      and @guests.get(result) == guest
      and @guests.size == (old @guests).size + 1
  }

  claim if succeeds { @keeps_all_but([:guest(result)], old self) }
  claim never panics

  if @next_guest == Int.max_value() { fail Objection.out_of_numbers }
  id = @next_guest
  @guests[id] = guest
  @next_guest += 1
  id
}

// Whether a guest's stay and package, as exchanged, cover all that's been placed for them.
pub spec fn covers(guest: Guest, id: GuestId, bookings: [Booking]) -> Bool {
  bookings.all(
    it => it.guest != id
      or (guest.stay.has(it.day)
        and count_placed(bookings, id, it.treatment) <= guest.allowance(it.treatment))
  )
}

// `seen` is the guest as they were when the change was begun, since another tab may have changed
// them, or restored a board on which their number is someone else's.
pub fn Spa.change_guest(edit self, id: GuestId, seen: Guest, guest: Guest) {
  spec is_in = every it in old @bookings { it.guest != id or finds_guest_in(it, guest) }
  claim succeeds == ((old @guests).get(id) == seen and covers(guest, id, @bookings) and is_in)
  claim if fails { identical(self, old self) } else { @guests.get(id) == guest }
  claim @keeps_all_but([:guest(id)], old self)

  @refuse_unless_covered(id, seen, guest)
  for booking in @bookings {
    if booking.guest == id and guest.absence_during(booking) is some(absence) {
      fail Objection.barred(:absence(absence))
    }
  }

  @guests[id] = guest
}

fn Spa.refuse_unless_covered(self, id: GuestId, seen: Guest, guest: Guest) {
  claim succeeds == (@guests.get(id) == seen and covers(guest, id, @bookings))

  if @guests.get(id) != seen { fail Objection.gone }
  for booking in @bookings {
    if booking.guest != id { continue }
    if not guest.stay.has(booking.day) { fail Objection.left_outside_stay(booking) }
    placed = count_placed(@bookings, id, booking.treatment)
    if placed <= guest.allowance(booking.treatment) { continue }
    if placed > bought(guest.package, booking.treatment) { fail Objection.left_unpaid(booking) }
    fail Objection.overdrawn(booking.treatment)
  }
}

// Gives up one of a guest's unplaced treatments for another, whether or not the rest then fits.
pub fn Spa.exchange(edit self, id: GuestId, seen: Guest, exchange: Exchange) {
  claim succeeds == (old self).has_unplaced(id, seen, exchange.gave)
  claim if fails { identical(self, old self) }
  claim if succeeds {
    @guests.get(id) is some(guest)
      and guest.exchanges == seen.exchanges + [exchange]
      and has_swapped(seen, guest, exchange.gave, exchange.got)
  }

  claim @keeps_all_but([:guest(id)], old self)

  @refuse_unless_unplaced(id, seen, exchange.gave)
  exchanges = seen.exchanges + [exchange]
  proof one_more_swaps_one(seen.exchanges, exchanges, exchange)
  @guests[id] = Guest { ..seen, exchanges }
}

// What was got has to be unplaced, so that no booking is left without a treatment to pay for it.
pub fn Spa.take_back_exchange(edit self, id: GuestId, seen: Guest, position: Size) {
  require position < seen.exchanges.size

  spec taken = seen.exchanges[position]
  claim succeeds == (old self).has_unplaced(id, seen, taken.got)
  claim if fails { identical(self, old self) }
  claim if succeeds {
    @guests.get(id) is some(guest)
      and guest.exchanges == seen.exchanges[..position] + seen.exchanges[position + 1..]
      and has_swapped(seen, guest, taken.got, taken.gave)
  }

  claim @keeps_all_but([:guest(id)], old self)

  var exchanges = copy seen.exchanges
  @refuse_unless_unplaced(id, seen, exchanges.remove(position).got)
  @guests[id] = Guest { ..seen, exchanges }
}

pub spec fn Spa.has_unplaced(self, id: GuestId, seen: Guest, treatment: Treatment) -> Bool {
  @guests.get(id) == seen and count_placed(@bookings, id, treatment) < seen.allowance(treatment)
}

// The guest has one fewer of one kind and one more of another, and is otherwise as they were.
pub spec fn has_swapped(before: Guest, after: Guest, fewer: Treatment, more: Treatment) -> Bool {
  (after.name, after.room, after.language, after.package)
      == (before.name, before.room, before.language, before.package)
    and (after.stay, after.arrives, after.leaves, after.outings)
      == (before.stay, before.arrives, before.leaves, before.outings)
    and every kind: Treatment {
      after.allowance(kind) == before.allowance(kind) - Int(kind == fewer) + Int(kind == more)
    }
}

fn Spa.refuse_unless_unplaced(self, id: GuestId, seen: Guest, treatment: Treatment) {
  if @guests.get(id) != seen { fail Objection.gone }
  if count_placed(@bookings, id, treatment) >= seen.allowance(treatment) {
    fail Objection.none_unplaced(treatment)
  }
}

// Forgets a guest, and all their bookings, if they're still as they were seen.
pub fn Spa.remove_guest(edit self, id: GuestId, seen: Guest) {
  claim succeeds == ((old @guests).get(id) == seen)
  claim if fails { identical(self, old self) }
  claim if succeeds {
    not @guests.has(id) and @bookings == (old @bookings).filter(it => it.guest != id)
  }

  claim @keeps_all_but([:guest(id), :bookings], old self)

  if @guests.get(id) != seen { fail Objection.gone }
  proof leaving_keeps_counts(self, it => it.guest != id)
  @bookings.retain(it => it.guest != id)
  _ = @guests.swap_remove(id)
}

// Adds a closure, or puts it in the place of the one that was `seen`.
pub fn Spa.set_closure(edit self, seen: Closure?, closure: Closure) {
  spec is_there = if seen is some(known) { (old @closures).has(known) } else { true }
  claim succeeds == (is_there and not @bookings.any(it => closure.bars(it)))
  claim if fails { identical(self, old self) }
  claim if succeeds and seen is none { @closures == old @closures + [closure] }
  claim if succeeds and seen is some(known) {
    is_permutation(@closures + [known], old @closures + [closure])
  }

  claim @keeps_all_but([:closures], old self)

  if @bookings.any(it => closure.bars(it)) { fail Objection.barred(:closure(closure)) }
  known = seen else return @closures.push(closure)
  position = @closures.find(known) else fail Objection.gone
  @closures[position] = closure
}

pub fn Spa.remove_closure(edit self, seen: Closure) {
  claim succeeds == (old @closures).has(seen)
  claim if fails { identical(self, old self) }
  claim if succeeds { is_permutation(@closures + [seen], old @closures) }
  claim @keeps_all_but([:closures], old self)

  position = @closures.find(seen) else fail Objection.gone
  _ = @closures.remove(position)
}

// A booking is in the way if it's barred, or if it's a massage whose soaks all are.
pub spec fn Spa.is_in_the_way(self, booking: Booking, amendment: Amendment) -> Bool {
  amendment.bars(booking)
    or not is_in_order(booking, @bookings.filter(it => not amendment.bars(it)))
}

spec fn Spa.may_lift(self, amendment: Amendment, now: Now) -> Bool {
  every it in @bookings {
    if @is_in_the_way(it, amendment) { not it.is_used and not it.has_started(now) }
  }
}

pub spec fn Spa.may_amend(self, amendment: Amendment, now: Now) -> Bool {
  @may_lift(amendment, now) and match amendment {
    :close(seen, _) => if seen is some(known) { @closures.has(known) } else { true }
    :change_guest(id, seen, guest) => @guests.get(id) == seen and covers(guest, id, @bookings)
  }
}

// Whether the guests and the closures differ from the earlier ones by just this amendment.
pub spec fn Spa.is_amended(self, earlier: Spa, amendment: Amendment) -> Bool {
  match amendment {
    :close(seen, closure) => @keeps_all_but([:closures, :bookings], earlier) and match seen {
      none => @closures == earlier.closures + [closure]
      some(known) => is_permutation(@closures + [known], earlier.closures + [closure])
    }
    :change_guest(id, _, guest) =>
      @keeps_all_but([:guest(id), :bookings], earlier) and @guests.get(id) == guest
  }
}

// Makes an amendment, once the bookings that are in its way have gone back to their packages. It
// returns those, in order of day, time and lane.
pub fn Spa.make_way(edit self, amendment: Amendment, now: Now) -> List<Booking> {
  claim succeeds == (old self).may_amend(amendment, now)
  claim if succeeds {
    @is_amended(old self, amendment)
      and @bookings == (old @bookings).filter(it => not (old self).is_in_the_way(it, amendment))
      and is_permutation(
        result,
        (old @bookings).filter(it => (old self).is_in_the_way(it, amendment)),
      )
  }

  // This goes by every booking, so that lifting some can't let a package shrink past them.
  if amendment is :change_guest(id, seen, guest) { @refuse_unless_covered(id, seen, guest) }
  lifted = @lift(amendment, now)
  match amendment {
    :close(seen, closure) => @set_closure(seen, closure)
    :change_guest(id, seen, guest) => {
      prove covers(guest, id, @bookings)
      @change_guest(id, seen, guest)
    }
  }

  lifted
}

fn Spa.lift(edit self, amendment: Amendment, now: Now) -> List<Booking> {
  claim succeeds == (old self).may_lift(amendment, now)
  claim if fails { identical(self, old self) }
  claim if succeeds {
    @bookings == (old @bookings).filter(it => not (old self).is_in_the_way(it, amendment))
      and is_permutation(
        result,
        (old @bookings).filter(it => (old self).is_in_the_way(it, amendment)),
      )
  }

  claim every id: GuestId, treatment: Treatment {
    count_placed(@bookings, id, treatment) <= count_placed(old @bookings, id, treatment)
  }

  claim @keeps_all_but([:bookings], old self)

  clear = @bookings.filter(it => not amendment.bars(it))
  if clear.size == @bookings.size { return [] }
  lifted = @bookings
    .filter(it => amendment.bars(it) or lacks_soak(it, clear))
    .sorted_by(it => (it.day, it.start, Int(it.place)))
  if lifted.first_where(it => it.is_used or it.has_started(now)) is some(booking) {
    guest = @guests.get(booking.guest) else panic("a booking has no guest")
    fail Objection.cannot_lift(guest.name, booking)
  }

  proof leaving_keeps_counts(self, it => not (amendment.bars(it) or lacks_soak(it, clear)))
  @bookings = @bookings.filter(it => not (amendment.bars(it) or lacks_soak(it, clear)))
  lifted
}

proof fn leaving_keeps_counts(spa: Spa, is_kept: fn(Booking) -> Bool) {
  spec kept = spa.bookings.filter(is_kept)
  claim are_within_daily_limits(kept) and are_paid_for(kept, spa.guests)

  promises.leaving_keeps_limits(spa.bookings, is_kept)
  prove every it in kept {
    count_placed(kept, it.guest, it.treatment) <= count_placed(spa.bookings, it.guest, it.treatment)
  } by {
    promises.leaving_lowers_counts(
      spa.bookings,
      is_kept,
      other => other.guest == it.guest and other.treatment == it.treatment,
    )
  }
}

// Whether every rule lets this booking be made beside the others.
pub spec fn is_allowed(
  booking: Booking,
  others: [Booking],
  guests: Map<GuestId, Guest>,
  closures: [Closure],
  now: Now,
) -> Bool {
  guests.get(booking.guest) is some(guest)
    and guest.stay.has(booking.day)
    and count_placed(others, booking.guest, booking.treatment) < guest.allowance(booking.treatment)
    and not booking.is_used
    and not booking.is_before(now)
    and finds_place_open(booking, closures)
    and finds_guest_in(booking, guest)
    and may_join(booking, others)
}

pub fn objection_to(
  booking: Booking,
  others: [Booking],
  guests: Map<GuestId, Guest>,
  closures: [Closure],
  now: Now,
) -> Objection? {
  claim (result is none) == is_allowed(booking, others, guests, closures, now)

  guest = guests.get(booking.guest) else return :gone
  if booking.is_used { return :already_used }
  if not guest.stay.has(booking.day) { return :outside_stay }
  if booking.is_before(now) { return :in_the_past }
  if closures.first_where(it => it.bars(booking)) is some(it) { return :barred(:closure(it)) }
  if guest.absence_during(booking) is some(it) { return :barred(:absence(it)) }
  placed = count_placed(others, booking.guest, booking.treatment)
  if placed >= guest.allowance(booking.treatment) { return :none_left }
  house_objection(booking, others)
}

pub fn Spa.book(edit self, booking: Booking, now: Now) {
  claim succeeds == is_allowed(booking, old @bookings, old @guests, old @closures, now)
  claim if fails { identical(self, old self) } else { @bookings == old @bookings + [booking] }
  claim @keeps_all_but([:bookings], old self)

  if objection_to(booking, @bookings, @guests, @closures, now) is some(objection) { fail objection }
  @bookings.push(booking)
}

// The bookings that would be left without this one.
pub fn Spa.without(self, booking: Booking) -> List<Booking> {
  claim if @bookings.has(booking) { is_permutation(result + [booking], @bookings) }
  claim are_within_daily_limits(result) and are_paid_for(result, @guests)

  var others = copy @bookings
  if others.find(booking) is some(position) { _ = others.remove(position) }
  others
}

// A treatment that has started stays where it is, unless the desk says that the guest missed it.
pub spec fn may_give_up(booking: Booking, now: Now, missed: Missed) -> Bool {
  not booking.has_started(now) or missed.has(booking)
}

// Returns a treatment to its package. A soak has to stay for as long as a massage depends on it.
pub fn Spa.return_to_package(edit self, booking: Booking, now: Now, missed: Missed = Missed()) {
  spec others = old @without(booking)
  spec is_spare = (old @bookings).has(booking) and not booking.is_used and are_in_order(others)
  claim succeeds == (is_spare and may_give_up(booking, now, missed))
  claim if fails { identical(self, old self) } else { @bookings == others }
  claim @keeps_all_but([:bookings], old self)

  if not @bookings.has(booking) { fail Objection.gone }
  if booking.is_used { fail Objection.already_used }
  left = @without(booking)
  if strands_massage(left, booking.guest) { fail Objection.strands_massage }
  refuse_if_started(booking, now, missed)
  @bookings = left
}

// This is tested last, so that the desk isn't asked about a change that would be refused anyway.
fn refuse_if_started(booking: Booking, now: Now, missed: Missed) {
  if booking.has_started(now) and not missed.has(booking) {
    fail Objection.already_started(booking)
  }
}

// The massage to return along with this booking, since it would have no soak before it.
pub fn Spa.massage_needing(self, booking: Booking) -> Booking? {
  // It's the same guest's, and `return_to_package` would accept it, if need be as one that was
  // missed.
  claim if result is some(massage) {
    massage.guest == booking.guest
      and @bookings.has(massage)
      and not massage.is_used
      and are_in_order(@without(massage))
  }

  others = @without(booking)
  others.first_where(it => it.guest == booking.guest and not it.is_used and lacks_soak(it, others))
}

// Whether every rule lets a booking move. Only its place, day and time may change.
pub spec fn Spa.may_move(self, from: Booking, to: Booking, now: Now) -> Bool {
  @bookings.has(from)
    and not from.is_used
    and to.guest == from.guest
    and to.treatment == from.treatment
    and is_allowed(to, @without(from), @guests, @closures, now)
    and are_in_order(@without(from) + [to])
}

pub fn Spa.objection_to_move(self, from: Booking, to: Booking, now: Now) -> Objection? {
  claim (result is none) == @may_move(from, to, now)

  if to.guest != from.guest or to.treatment != from.treatment { return :not_requested }
  if not @bookings.has(from) { return :gone }
  if from.is_used { return :already_used }
  others = @without(from)
  if objection_to(to, others, @guests, @closures, now) is some(objection) { return objection }
  if strands_massage(others + [to], from.guest) { return :strands_massage }
  none
}

pub fn Spa.move(edit self, from: Booking, to: Booking, now: Now, missed: Missed = Missed()) {
  claim succeeds == (old @may_move(from, to, now) and may_give_up(from, now, missed))
  claim if succeeds {
    to == Booking { ..from, place: to.place, day: to.day, start: to.start }
  }

  claim if fails { identical(self, old self) } else { @bookings == old @without(from) + [to] }
  claim @keeps_all_but([:bookings], old self)

  if @objection_to_move(from, to, now) is some(objection) { fail objection }
  refuse_if_started(from, now, missed)
  proof promises.joining_keeps_limits(to, @without(from))
  @bookings = @without(from) + [to]
}

fn strands_massage(bookings: [Booking], guest: GuestId) -> Bool {
  bookings.any(it => it.guest == guest and lacks_soak(it, bookings))
}

// Records that a treatment was given, or that it wasn't after all.
pub fn Spa.set_used(edit self, booking: Booking, is_used: Bool, now: Now) {
  spec is_in_turn = if is_used {
    booking.has_started(now) and may_stamp(booking, old @bookings)
  } else {
    may_unstamp(booking, old @bookings)
  }

  claim succeeds == ((old @bookings).has(booking) and is_in_turn)
  claim if fails { identical(self, old self) }
  claim if succeeds {
    is_permutation(@bookings + [booking], old @bookings + [Booking { ..booking, is_used }])
  }

  claim @keeps_all_but([:bookings], old self)

  position = @bookings.find(booking) else fail Objection.gone
  if is_used and not booking.has_started(now) { fail Objection.not_started }
  if is_used and lacks_stamped_soak(booking, @bookings) { fail Objection.needs_stamped_soak }
  if not is_used and @is_stamp_needed(booking) { fail Objection.strands_stamped_massage }
  @bookings[position].is_used = is_used
}

// Whether this is the only stamped soak before a stamped massage.
fn Spa.is_stamp_needed(self, soak: Booking) -> Bool {
  others = @bookings.filter(it => it != soak)
  soak.is_used
    and others.any(it => it.is_used and is_soak_before(soak, it) and lacks_stamped_soak(it, others))
}

// Whether this is an unstamped massage whose soaks have all ended, with none of them stamped.
pub fn Spa.is_soak_overdue(self, booking: Booking, now: Now) -> Bool {
  // A massage that's marked for this would have its stamp refused.
  claim if result { not may_stamp(booking, @bookings) }

  booking.treatment == :massage
    and not booking.is_used
    and @bookings
      .filter(it => is_soak_before(it, booking))
      .all(it => it.has_ended(now) and not it.is_used)
}
