// Fits a few treatments into one guest's day, around what's booked already.
import ./bar { Bar, is_barred }
import ./booking { Booking, Day, GuestId, start_of_slot }
import ./house { Place, Treatment, cooling_minutes, is_given_at, max_per_day, slots_per_day }
import ./objection { house_objection }
import ./promises { may_join, may_join_in_turn }
import ./spread { Choice, are_choices, has_no_repeat, minus }

// `earliest` is the first minute at which anything may start.
pub type Visit { guest: GuestId, day: Day, earliest: Int, bookings: List<Booking>, bars: List<Bar> }

pub fn Visit.new(
  guest: GuestId,
  day: Day,
  earliest: Int,
  bookings: [Booking],
  bars: [Bar],
) -> Visit {
  // Other guests' bookings on other days can't get in the way.
  nearby = bookings.filter(it => it.day == day or it.guest == guest)
  Visit { guest, day, earliest, bookings: nearby, bars: bars.filter(it => it.is_on(day)) }
}

pub spec fn Visit.includes(self, booking: Booking) -> Bool {
  booking.guest == @guest
    and booking.day == @day
    and booking.start >= @earliest
    and not booking.is_used
    and not is_barred(booking, @bars)
}

// There's one booking for each of the treatments.
pub spec fn are_for(bookings: [Booking], treatments: [Treatment]) -> Bool {
  bookings.size == treatments.size and every treatment: Treatment {
    bookings.count(it => it.treatment == treatment) == treatments.count_of(treatment)
  }
}

// Each set of these treatments that the day still has room for.
pub fn Visit.choices(self, treatments: [Treatment]) -> List<Choice> {
  claim never panics except ["deep recursion"]
  claim are_choices(result)
  claim every choice in result { @arrange(choice) is not none }

  var sets: List<Choice> = [[]]
  for kind, treatment in Treatment.all {
    invariant every set in sets {
      has_no_repeat(set) and every it in set { Int(it) < kind }
    }

    invariant sets.size > 0 and sets[0].is_empty()
    invariant every set in sets { set.size <= max_per_day }

    if not treatments.has(treatment) { continue }
    sets.append(sets.filter(set => set.size < max_per_day).map(set => set + [treatment]))
  }

  sets.filter(set => @arrange(set) is not none)
}

// Tries each order. Within one, the earliest start is always best, since it leaves the most time
// for what follows.
pub fn Visit.arrange(self, treatments: [Treatment]) -> List<Booking>? {
  claim never panics except ["deep recursion"]
  claim if treatments.is_empty() { result is not none }
  claim if result is some(found) {
    are_for(found, treatments)
      and may_join_in_turn(found, @bookings)
      and every it in found { @includes(it) }
  }

  if treatments.is_empty() { return [] }
  for treatment in treatments {
    first = @first_opening(treatment) else continue
    after_first = Visit {
      ..self,
      earliest: first.rested(),
      bookings: copy @bookings + [first],
      bars: copy @bars,
    }

    if after_first.arrange(minus(treatments, [treatment])) is some(later) { return [first] + later }
  }

  none
}

// Any free place will do, since a guest never waits for the cleaning after their own treatment.
claim every first: Treatment, next: Treatment, place: Place {
  if first != next and is_given_at(first, place) and is_given_at(next, place) {
    first.cleaning <= first.rest
      or (first.is_hot() and next.is_hot() and first.cleaning <= cooling_minutes)
  }
}

fn Visit.first_opening(self, treatment: Treatment) -> Booking? {
  claim if result is some(it) {
    it.treatment == treatment and @includes(it) and may_join(it, @bookings)
  }

  // The quietest place is tried first, so that one therapist doesn't get all the work.
  places = treatment.places()
    .sorted_by(place => @bookings.count(it => it.day == @day and it.place == place))
  for index in 0..slots_per_day {
    start = start_of_slot(index)
    if start < @earliest { continue }
    for place in places {
      booking = Booking { guest: @guest, treatment, place, day: @day, start }
      if is_barred(booking, @bars) { continue }
      objection = house_objection(booking, @bookings) else return booking
      if objection is :too_soon_again(_) | :day_full | :too_many_hot { return none }
    }
  }

  none
}
