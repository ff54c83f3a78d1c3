// A guest's details while they're being typed, and what has to be true before they're saved.
import time
import unicode
import ./mistake { Mistake }
import ./reasons { reason }
import ./rules/absence { Outing }
import ./rules/booking { Day, Quarter }
import ./rules/exchange { Exchange }
import ./rules/guest {
  FirstDay, Guest, Language, Package, Stay, StayDays, leaves_after_arriving, max_stay_days,
}
import ./words { date_of }

pub data GuestDraft {
  name: Text = "",
  room: Text = "",
  language: Language = :en,
  package: Package = :classic,
  first_day: time.Date?,
  days: Int? = Package.classic.usual_days,
  arrives: Quarter? = none,
  leaves: Quarter? = none,
  outings: List<Outing> = [],
  exchanges: List<Exchange> = [],
}

pub fn draft_of(guest: Guest) -> GuestDraft {
  Guest { name, room, package, stay, language, arrives, leaves, outings, exchanges } = guest
  GuestDraft {
    name,
    room,
    language,
    package,
    first_day: date_of(stay.first_day),
    days: stay.days,
    arrives,
    leaves,
    outings,
    exchanges,
  }
}

fn GuestDraft.stay(self) -> Stay {
  date = @first_day else fail Mistake { message: "Choose the first day." }
  first_day = FirstDay.of(date.day_number())
    else fail Mistake { message: "Check the first day's year." }
  days = StayDays.of(@days else 0)
    else fail Mistake { message: "A stay is from 1 to {max_stay_days} days." }
  Stay { first_day, days }
}

// All that a forecast goes by. Any outings that are now outside the stay are dropped.
pub fn GuestDraft.unnamed(self) -> Guest {
  stay = @stay()
  if not leaves_after_arriving(stay, @arrives, @leaves) {
    fail Mistake { message: "A guest who stays one day has to leave after they arrive." }
  }

  if @package.overdrawn_by(@exchanges) is some(treatment) {
    fail Mistake { message: reason(:overdrawn(treatment)) }
  }

  outings = @outings.filter(it => stay.has(it.day))
  Guest {
    name: "",
    room: "",
    package: @package,
    stay,
    arrives: @arrives,
    leaves: @leaves,
    outings,
    exchanges: @exchanges,
  }
}

// A new guest's stay can't be over before `ends_from`, which is none for one who's being corrected.
pub fn GuestDraft.finish(self, ends_from: Day?) -> Guest {
  (name, room) = (unicode.trim(@name), unicode.trim(@room))
  if name.is_empty() { fail Mistake { message: "Give the guest's name." } }
  if room.is_empty() { fail Mistake { message: "Give the guest's room." } }
  guest = @unnamed()
  if ends_from is some(today) and guest.stay.last_day() < today {
    fail Mistake { message: "That stay is already over." }
  }

  Guest { ..guest, name, room, language: @language }
}
