// How the rest of a guest's package fits their stay, and what the other guests have to do with it.
import ./booking { Day, GuestId, Now }
import ./exchange { Exchange }
import ./forecast { Forecast }
import ./guest { Guest }
import ./rebooking { rebook }
import ./soaks { is_short_of_soaks }
import ./spa { Spa }
import ./tally { package_tally }

// A guest is crowded out if more would fit without the closures and the other guests' bookings.
// Their rivals are the other guests who may yet take the slots that the forecast counted on.
pub data Fit {
  left_over: Int = 0,
  is_short_of_soaks: Bool = false,
  is_crowded_out: Bool = false,
  rivals: Int = 0,
}

pub fn fit_for(spa: Spa, id: GuestId, now: Now) -> Fit {
  left_over = Forecast(spa, id, now).left_over()
  Fit {
    left_over,
    is_short_of_soaks: is_short_of_soaks(id, spa.bookings, spa.guests, now),
    is_crowded_out: left_over > 0 and Forecast.alone(spa, id, now).left_over() < left_over,
    rivals: count_rivals(spa, id, now.day),
  }
}

// How it would fit after a change to the guest, and any rebooking that their absences call for.
pub fn fit_if_changed(spa: Spa, id: GuestId, seen: Guest, guest: Guest, now: Now) -> Fit {
  fit_for(rebook(spa, :change_guest(id, seen, guest), now).spa, id, now)
}

pub fn fit_if_exchanged(spa: Spa, id: GuestId, seen: Guest, exchange: Exchange, now: Now) -> Fit {
  var trial = copy spa
  trial.exchange(id, seen, exchange)
  fit_for(trial, id, now)
}

fn count_rivals(spa: Spa, id: GuestId, today: Day) -> Int {
  guest = spa.guests.get(id) else return 0
  spa.guests.count((other_id, other) => {
    other_id != id
      and other.stay.shares_a_day(guest.stay, today)
      and package_tally(spa, other_id).unplaced > 0
  })
}
