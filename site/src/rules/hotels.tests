// Generated hotels, on which the forecast and rebooking are compared with their plain versions.
import random
import ./absence { Outing }
import ./booking { Booking, Now, Span, start_of_slot }
import ./closure { Closure, every_weekday, weekday_of }
import ./exchange { Exchange }
import ./fixtures { dawn, guest_with, monday }
import ./guest { Guest, Package, Stay }
import ./house { Place, Treatment }
import ./spa { Spa }

// Over a fortnight it's the days that run short. In a last rush, single slots decide what fits.
pub table Scene | arrival_days: Int | longest_stay: Int | first_slot: Int {
  fortnight     | 3                 | 14                | 0
  last_rush     | 1                 | 2                 | 22
}

fn random_start(scene: Scene, edit rng: random.Rng) -> Int {
  start_of_slot(scene.first_slot + rng.below(36 - scene.first_slot))
}

// Some last for the rest of the day, and the others for up to two hours.
fn random_hours(scene: Scene, edit rng: random.Rng) -> Span {
  from = if rng.below(5) == 0 { 8 * 60 } else { random_start(scene, edit rng) }
  Span {
    from,
    to: if rng.below(3) == 0 { 17 * 60 } else { min(from + 15 + 15 * rng.below(8), 17 * 60) },
  }
}

pub fn random_closure(scene: Scene, edit rng: random.Rng) -> Closure {
  first_day = monday + rng.below(scene.arrival_days + 1)
  var weekdays = every_weekday.filter(_ => rng.below(2) == 0)
  weekdays.push(weekday_of(first_day))
  Closure {
    place: Place.all[rng.below(Place.all.size)],
    reason: "Repairs",
    first_day,
    last_day: if rng.below(3) == 0 { none } else { some(first_day + rng.below(4)) },
    weekdays,
    hours: random_hours(scene, edit rng),
  }
}

// Gives a guest new times to arrive, go out and leave, or none.
pub fn random_absences(guest: Guest, scene: Scene, edit rng: random.Rng) -> Guest {
  (first, last) = (random_hours(scene, edit rng), random_hours(scene, edit rng))
  leaves = if guest.stay.days == 1 { first.to } else { last.to }
  outings = List.filled_by(rng.below(3), _ => Outing {
    day: guest.stay.first_day + rng.below(guest.stay.days),
    hours: random_hours(scene, edit rng),
  })

  Guest {
    ..guest,
    arrives: if rng.below(2) == 0 { none } else { some(first.from) },
    leaves: if rng.below(2) == 0 { none } else { some(leaves) },
    outings,
  }
}

// Half of them are for one favorite kind, so that some packages end up lopsided.
pub fn random_exchanges(guest: Guest, edit rng: random.Rng) -> Guest {
  var changed = copy guest
  favorite = Treatment.all[rng.below(Treatment.all.size)]
  for _ in 0..rng.below(guest.package.size() + 1) {
    gave = changed.treatments()[rng.below(changed.treatments().size)]
    got = if rng.below(2) == 0 { favorite } else { Treatment.all[rng.below(Treatment.all.size)] }
    if gave != got {
      changed = Guest { ..changed, exchanges: changed.exchanges + [Exchange { gave, got }] }
    }
  }

  changed
}

// Up to 40 guests, with any package. Half of the hotels have closures, half have absences, and half
// have exchanges.
pub fn random_hotel(scene: Scene, now: Now, edit rng: random.Rng) -> Spa {
  var spa = Spa()
  for _ in 0..rng.below(2) * rng.below(12) {
    spa.set_closure(none, random_closure(scene, edit rng))
  }

  (has_absences, has_exchanges) = (rng.below(2) == 0, rng.below(2) == 0)
  for _ in 0..1 + rng.below(40) {
    stay = Stay {
      first_day: monday + rng.below(scene.arrival_days),
      days: 1 + rng.below(scene.longest_stay),
    }

    package = Package.all[rng.below(Package.all.size)]
    sold = Guest { ..guest_with(package, 1), stay }
    whole = if has_exchanges { random_exchanges(sold, edit rng) } else { sold }
    guest = spa.check_in(if has_absences { random_absences(whole, scene, edit rng) } else { whole })

    // Guest 1 has plenty left to place, and the others crowd the rooms.
    for _ in 0..rng.below(if guest == 1 { 12 } else { 60 }) {
      treatment = whole.treatments()[rng.below(whole.treatments().size)]
      place = treatment.places()[rng.below(treatment.places().size)]
      (day, start) = (stay.first_day + rng.below(stay.days), random_start(scene, edit rng))
      booking = Booking { guest, treatment, place, day, start }
      spa.book(booking, dawn) catch _ { continue }
      if booking.has_started(now) and rng.below(2) == 0 {
        spa.set_used(booking, true, now) catch :needs_stamped_soak { continue }
      }
    }
  }

  spa
}

// The minute in which a slot starts, or the next one, when it has just passed.
pub fn random_now(scene: Scene, edit rng: random.Rng) -> Now {
  Now {
    day: monday + rng.below(scene.arrival_days + 1),
    minute: random_start(scene, edit rng) + rng.below(2),
  }
}
