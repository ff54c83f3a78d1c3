import random
import ./fixtures { at, monday }

test "a soak is put before its massage, whatever order they're asked in" {
  visit = Visit(1, monday, 9 * 60 + 5, [at(9_00, :thermal, :sisi, guest: 2)], [])
  expect visit.arrange([:massage, :herbal])
    == [at(9_15, :herbal, :margit), at(10_00, :massage, :ilona)]
  expect visit.arrange([:massage, :mud]) is none
}

test "the therapist with less to do gets the massage" {
  visit =
    Visit(1, monday, 0, [at(8_00, :thermal, :sisi), at(15_00, :massage, :ilona, guest: 2)], [])
  expect visit.arrange([:massage]) == [at(8_45, :massage, :bence)]
}

// Tries every start in every place. The massage is last in a choice, so its soak is there by then.
fn fits_somehow(treatments: [Treatment], earliest: Int, bookings: List<Booking>) -> Bool {
  treatment = treatments.first() else return true
  for start in earliest..17 * 60 by 15 {
    for place in treatment.places() {
      booking = Booking { guest: 1, treatment, place, day: monday, start }
      if house_objection(booking, bookings) is not none { continue }
      if fits_somehow(treatments[1..], earliest, bookings + [booking]) { return true }
    }
  }

  false
}

test "a busy afternoon has room just when trying every slot finds some" (seed: u32) {
  var rng = random.new(seed), bookings = List<Booking>()
  for _ in 0..rng.below(30) {
    treatment = Treatment.all[rng.below(6)]
    place = treatment.places()[rng.below(treatment.places().size)]
    booking = Booking {
      guest: 1 + rng.below(12),
      treatment,
      place,
      day: monday,
      start: start_of_slot(16 + rng.below(20)),
    }

    if house_objection(booking, bookings) is none { bookings.push(booking) }
  }

  earliest = start_of_slot(16 + rng.below(12))
  choices = Visit(1, monday, earliest, bookings, []).choices(Treatment.all)
  for _ in 0..8 {
    wanted = Treatment.all.filter(_ => rng.below(5) < 2)
    expect choices.has(wanted) == fits_somehow(wanted, earliest, bookings)
  }
}
