// Every reason why a change can be refused, and the search for one among the house's rules.
import ./amendment { Move }
import ./bar { Bar }
import ./booking { Booking }
import ./house {
  Treatment, closing_time, cooling_minutes, is_given_at, max_hot_per_day, max_per_day,
}
import ./promises { is_in_order, may_join }

// A case that holds a booking names the one that's in the way.
pub type Objection =
  // The house's rules, which `house_objection` checks.
  | wrong_place
  | after_closing
  | too_soon_again(Booking)
  | day_full
  | too_many_hot
  | guest_held(Booking)
  | not_cooled(Booking)
  | place_held(Booking)
  | needs_soak
  // The rest of the board, the guest's stay and package, and the time.
  | barred(Bar)
  | strands_massage
  | in_the_past
  | outside_stay
  | none_left
  | none_unplaced(Treatment)
  | already_used
  | cannot_lift(name: Text, booking: Booking)
  | not_started
  | needs_stamped_soak
  | strands_stamped_massage
  | left_outside_stay(Booking)
  | left_unpaid(Booking)
  | overdrawn(Treatment)
  | not_requested
  | out_of_numbers
  // The receptionist has to be asked first.
  | already_started(Booking)
  | needs_yes(List<Move>)
  // What's saved has been changed in the meantime, or can't be read.
  | gone
  | unreadable

// A reason that closes the whole day comes before one that closes only a part of it.
pub fn house_objection(booking: Booking, others: [Booking]) -> Objection? {
  claim (result is none) == may_join(booking, others)

  if not is_given_at(booking.treatment, booking.place) { return :wrong_place }
  if objection_to_day(booking, others) is some(objection) { return objection }
  objection_to_time(booking, others)
}

fn objection_to_day(booking: Booking, others: [Booking]) -> Objection? {
  if others.first_where(it => repeats_too_soon(booking, it)) is some(other) {
    return :too_soon_again(other)
  }

  if others.count(it => is_same_visit(it, booking)) >= max_per_day { return :day_full }
  hot_count = others.count(it => is_same_visit(it, booking) and it.treatment.is_hot())
  if booking.treatment.is_hot() and hot_count >= max_hot_per_day { return :too_many_hot }
  none
}

fn objection_to_time(booking: Booking, others: [Booking]) -> Objection? {
  if lacks_soak(booking, others) { return :needs_soak }
  if others.first_where(it => both_hold_guest(booking, it)) is some(other) {
    return :guest_held(other)
  }

  if others.first_where(it => overheat(booking, it)) is some(other) { return :not_cooled(other) }
  if others.first_where(it => both_hold_place(booking, it)) is some(other) {
    return :place_held(other)
  }

  if max(booking.rested(), booking.cleaned()) > closing_time { return :after_closing }
  none
}

// Whether this is a massage with no soak before it on its day.
pub fn lacks_soak(booking: Booking, others: [Booking]) -> Bool {
  claim result == not is_in_order(booking, others)

  booking.treatment == :massage and not others.any(it => is_soak_before(it, booking))
}

// The same, counting only the soaks that are stamped.
pub fn lacks_stamped_soak(booking: Booking, others: [Booking]) -> Bool {
  booking.treatment == :massage and not others.any(it => it.is_used and is_soak_before(it, booking))
}

pub fn is_soak_before(soak: Booking, later: Booking) -> Bool {
  is_same_visit(soak, later) and soak.treatment.is_soak() and soak.end() <= later.start
}

pub fn are_too_close(treatment: Treatment, one_day: Int, other_day: Int) -> Bool {
  (one_day - other_day).abs() < treatment.days_apart
}

// A visit is all that one guest has on one day.
fn is_same_visit(a: Booking, b: Booking) -> Bool { a.guest == b.guest and a.day == b.day }

fn repeats_too_soon(a: Booking, b: Booking) -> Bool {
  a.guest == b.guest and a.treatment == b.treatment and are_too_close(a.treatment, a.day, b.day)
}

fn both_hold_guest(a: Booking, b: Booking) -> Bool {
  is_same_visit(a, b) and a.start < b.rested() and b.start < a.rested()
}

fn both_hold_place(a: Booking, b: Booking) -> Bool {
  a.place == b.place and a.day == b.day and a.start < b.cleaned() and b.start < a.cleaned()
}

fn overheat(a: Booking, b: Booking) -> Bool {
  is_same_visit(a, b)
    and a.treatment.is_hot()
    and b.treatment.is_hot()
    and a.start < b.end() + cooling_minutes
    and b.start < a.end() + cooling_minutes
}
