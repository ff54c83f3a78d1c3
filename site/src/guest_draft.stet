// A guest's details while they're being typed, and what has to be true before they're saved.
import time
import unicode
import ./rules/booking { Day }
import ./rules/guest { FirstDay, Guest, Language, Package, Stay, StayDays, max_stay_days }
import ./words { date_of }

pub data GuestDraft {
  name: Text = "",
  room: Text = "",
  language: Language = :en,
  package: Package = :classic,
  arrival: time.Date?,
  days: Int? = Package.classic.usual_days,
}

pub data Mistake { message: Text }

pub fn draft_of(guest: Guest) -> GuestDraft {
  Guest { name, room, package, stay, language } = guest
  GuestDraft { name, room, language, package, arrival: date_of(stay.first_day), days: stay.days }
}

pub fn GuestDraft.stay(self) -> Stay {
  arrival = @arrival else fail Mistake { message: "Choose the first day." }
  first_day = FirstDay.of(arrival.day_number())
    else fail Mistake { message: "Check the first day's year." }
  days = StayDays.of(@days else 0)
    else fail Mistake { message: "A stay is from 1 to {max_stay_days} days." }
  Stay { first_day, days }
}

// A new guest's stay can't be over before `ends_from`, which is none for one who's being corrected.
pub fn GuestDraft.finish(self, ends_from: Day?) -> Guest {
  (name, room) = (unicode.trim(@name), unicode.trim(@room))
  if name.is_empty() { fail Mistake { message: "Give the guest's name." } }
  if room.is_empty() { fail Mistake { message: "Give the guest's room." } }
  stay = @stay()
  if ends_from is some(today) and stay.last_day() < today {
    fail Mistake { message: "That stay is already over." }
  }

  Guest { name, room, package: @package, stay, language: @language }
}
