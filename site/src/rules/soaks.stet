// Whether a guest has too few soaks left for their massages, which no number of days can mend.
import ./booking { Booking, Day, GuestId, Now, start_of_slot }
import ./guest { Guest }
import ./house { Place, Treatment, opening_time, slot_minutes, slots_per_day }
import ./promises { count_on, go_together, is_in_order }
import ./spa { Spa, count_placed, is_allowed, objection_to }

// Each unplaced massage needs a day of its own: one that can take it already, or one that's given
// an unplaced soak. Closures and the other guests' bookings are left out.
pub fn is_short_of_soaks(
  id: GuestId,
  bookings: [Booking],
  guests: Map<GuestId, Guest>,
  now: Now,
) -> Bool {
  guest = guests.get(id) else return false
  own = bookings.filter(it => it.guest == id)
  lacking = soaks_lacking(guest, id, own)
  lacking > 0 and lacking > ready_days(guest, id, own, guests, now).size
}

// By how many a guest's unplaced massages outnumber their unplaced soaks.
fn soaks_lacking(guest: Guest, id: GuestId, own: [Booking]) -> Int {
  claim result
    == guest.allowance(:massage)
      - count_placed(own, id, :massage)
      - (guest.allowance(:thermal) + guest.allowance(:herbal) + guest.allowance(:carbonic))
      + (
        count_placed(own, id, :thermal) + count_placed(own, id, :herbal)
          + count_placed(own, id, :carbonic)
      )

  Treatment.all.sum(kind => {
    unplaced = guest.allowance(kind) - count_placed(own, id, kind)
    if kind == :massage { unplaced } else if kind.is_soak() { -unplaced } else { 0 }
  })
}

fn ready_days(
  guest: Guest,
  id: GuestId,
  own: [Booking],
  guests: Map<GuestId, Guest>,
  now: Now,
) -> List<Day> {
  guest.stay.all_days().filter(day => takes_massage(day, id, own, guests, now))
}

fn takes_massage(
  day: Day,
  id: GuestId,
  own: [Booking],
  guests: Map<GuestId, Guest>,
  now: Now,
) -> Bool {
  claim result == any it: Booking {
    (it.guest, it.treatment, it.day) == (id, Treatment.massage, day)
      and is_allowed(it, own, guests, [], now)
  }

  Treatment.massage.places().any(place => {
    massages_at(id, place, day).any(it => objection_to(it, own, guests, [], now) is none)
  })
}

fn massages_at(guest: GuestId, place: Place, day: Day) -> List<Booking> {
  claim every it in result {
    (it.guest, it.treatment, it.day) == (guest, Treatment.massage, day)
  }

  claim every it: Booking {
    if (it.guest, it.treatment, it.place, it.day) == (guest, Treatment.massage, place, day)
        and not it.is_used {
      result.size == slots_per_day and result[(it.start - opening_time) / slot_minutes] == it
    }
  }

  List.filled_by(slots_per_day, index => {
    Booking { guest, treatment: :massage, place, day, start: start_of_slot(index) }
  })
}

// "Too few soaks" is never said if the rest would fit in an empty house. `later` is any lawful
// board that has the guest as they are, with their own bookings and any that are `added` from now
// on.
pub proof fn too_few_soaks_never_fit(
  spa: Spa,
  later: Spa,
  id: GuestId,
  added: [Booking],
  now: Now,
) {
  spec own = spa.bookings.filter(it => it.guest == id)

  require later.guests.get(id) == spa.guests.get(id) and later.bookings == own + added
  require every it in added { it.guest == id and not it.is_used and not it.is_before(now) }
  require is_short_of_soaks(id, spa.bookings, spa.guests, now)

  claim later.guests.get(id) is some(guest)
    and count_placed(later.bookings, id, :massage) < guest.allowance(:massage)

  if spa.guests.get(id) is some(guest) {
    spec ready = ready_days(guest, id, own, spa.guests, now)
    spec soaks = added.filter(it => it.treatment.is_soak())
    spec massages = added.filter(it => it.treatment == :massage)
    spec days = ready + soaks.map(it => it.day)

    // Each new massage is on a day that could take one already, or that has a new soak.
    prove every it in massages { days.has(it.day) } by {
      if not any soak in soaks { soak.day == it.day } {
        was_open_already(later, own, added, it, now)
        prove is_allowed(it, own, spa.guests, [], now)
        prove guest.stay.all_days()[it.day - guest.stay.first_day] == it.day
      }
    }

    // No two share a day, so there are no more of them than of those days.
    massages_have_their_own_days(later, own, added, id)
    pigeonhole(massages, it => it.day, days)
    soaks_add_up(added, id)
    prove every kind: Treatment {
      count_placed(later.bookings, id, kind) <= guest.allowance(kind)
    }

    prove massages.size == count_placed(added, id, :massage)
    prove every kind: Treatment {
      count_placed(later.bookings, id, kind)
        == count_placed(own, id, kind) + count_placed(added, id, kind)
    }

    prove soaks_lacking(guest, id, own) > ready.size
    prove soaks_lacking(guest, id, later.bookings)
      == soaks_lacking(guest, id, own) - massages.size + soaks.size
  }
}

proof fn was_open_already(
  later: Spa,
  own: [Booking],
  added: [Booking],
  massage: Booking,
  now: Now,
) {
  require later.bookings == own + added and added.has(massage) and massage.treatment == :massage
  require not massage.is_used and not massage.is_before(now)
  require every it in added { it.day != massage.day or not it.treatment.is_soak() }
  claim is_allowed(massage, own, later.guests, [], now)

  prove later.bookings.has(massage)
  prove is_in_order(massage, own)
  prove count_on(own, massage.guest, massage.day)
    < count_on(later.bookings, massage.guest, massage.day)
  prove count_placed(own, massage.guest, :massage)
    < count_placed(later.bookings, massage.guest, :massage)
}

proof fn massages_have_their_own_days(later: Spa, own: [Booking], added: [Booking], id: GuestId) {
  require later.bookings == own + added and every it in added { it.guest == id }
  claim added.filter(it => it.treatment == :massage).all_distinct(it => it.day)

  prove every i, a in added {
    every j, b in added { i == j or go_together(a, b) }
  }
}

proof fn soaks_add_up(added: [Booking], id: GuestId) {
  require every it in added { it.guest == id }
  claim added.count(it => it.treatment.is_soak())
    == count_placed(added, id, :thermal)
      + count_placed(added, id, :herbal)
      + count_placed(added, id, :carbonic)
}
