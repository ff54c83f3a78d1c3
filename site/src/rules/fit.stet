// How the rest of a guest's package fits their stay, and what the other guests have to do with it.
import ./booking { Day, GuestId, Now }
import ./exchange { Exchange }
import ./guest { Guest }
import ./rebooking { rebook }
import ./shortfall { Shortfall, shortfall_for }
import ./spa { Spa }
import ./tally { package_tally }

// A guest's rivals are the other guests who may yet take the slots that the forecast counted on.
pub data Fit { shortfall: Shortfall? = none, rivals: Int = 0 }

pub fn Fit.left_over(self) -> Int { @shortfall?.left_over else 0 }

pub fn fit_for(spa: Spa, id: GuestId, now: Now) -> Fit {
  Fit { shortfall: shortfall_for(spa, id, now), rivals: count_rivals(spa, id, now.day) }
}

pub fn fit_if_checked_in(spa: Spa, guest: Guest, now: Now) -> Fit {
  var trial = copy spa
  id = trial.check_in(guest)
  fit_for(trial, id, now)
}

// How it would fit after a change to the guest, and any rebooking that their absences call for.
pub fn fit_if_changed(spa: Spa, id: GuestId, seen: Guest, guest: Guest, now: Now) -> Fit {
  fit_for(rebook(spa, :change_guest(id, seen, guest), now).spa, id, now)
}

pub fn fit_if_exchanged(spa: Spa, id: GuestId, seen: Guest, exchange: Exchange, now: Now) -> Fit {
  var trial = copy spa
  trial.exchange(id, seen, exchange)
  fit_for(trial, id, now)
}

fn count_rivals(spa: Spa, id: GuestId, today: Day) -> Int {
  guest = spa.guests.get(id) else return 0
  spa.guests.count((other_id, other) => {
    other_id != id
      and other.stay.shares_a_day(guest.stay, today)
      and package_tally(spa, other_id).unplaced > 0
  })
}
