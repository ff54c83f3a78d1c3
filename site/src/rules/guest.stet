// A guest, with their stay, the package that they bought and what they've exchanged in it.
import json { Json }
import ./absence { Absence, Outing }
import ./booking { Booking, Day, Quarter }
import ./exchange { Exchange, gained }
import ./house { Treatment, closing_time, opening_time }
import ./promises { finds_guest_in }

pub const max_stay_days = 14

pub table Package | label: Str        | usual_days: StayDays {
  weekend         | "Weekend soak"    | 2
  classic         | "Classic cure"    | 6
  spine           | "Back and joints" | 7
  grand           | "Grand cure"      | 10
}

pub Package is Json

pub table bought(package: Package, treatment: Treatment) -> Int {
  :weekend | :thermal or :herbal or :mud or :massage => 1
  :classic | :mud or :massage                        => 3
  :classic | :thermal                                => 2
  :classic | :herbal or :carbonic                    => 1
  :spine   | :weight                                 => 4
  :spine   | :thermal or :massage                    => 3
  :spine   | :mud                                    => 2
  :grand   | :mud or :massage                        => 4
  :grand   | _                                       => 2
  _        | _                                       => 0
}

pub fn Package.size(self) -> Int { Treatment.all.sum(treatment => bought(self, treatment)) }

// The kinds of treatment that a package has.
pub fn Package.treatments(self) -> List<Treatment> {
  Treatment.all.filter(treatment => bought(self, treatment) > 0)
}

// The first kind of which these exchanges give up more than there is.
pub fn Package.overdrawn_by(self, exchanges: [Exchange]) -> Treatment? {
  Treatment.all.first_where(it => bought(self, it) + gained(exchanges, it) < 0)
}

pub type StayDays = Int where 1 <= it <= max_stay_days

// Stays begin in the years 2000 to 2999, which catches most mistyped years.
pub type FirstDay = Int where 10_957 <= it < 376_200

pub data Stay { first_day: FirstDay, days: StayDays }

pub fn Stay.last_day(self) -> Day { @first_day + @days - 1 }
pub fn Stay.all_days(self) -> List<Day> { List.filled_by(@days, i => @first_day + i) }
pub fn Stay.has(self, day: Day) -> Bool { @first_day <= day <= @last_day() }

pub fn Stay.shares_a_day(self, other: Stay, from: Day) -> Bool {
  claim result == any day: Day { day >= from and @has(day) and other.has(day) }

  first: Day = max(from, max(@first_day, other.first_day))
  @has(first) and other.has(first)
}

// The language of a guest's daily cards.
pub table Language | label: Str {
  en               | "English"
  hu               | "Magyar"
  de               | "Deutsch"
}

// `arrives` is a time on the first day, and `leaves` on the last. With none, that day is whole.
// The oldest exchange is first.
pub data Guest {
  name: Text,
  room: Text,
  package: Package,
  stay: Stay,
  language: Language = :en,
  arrives: Quarter? = none,
  leaves: Quarter? = none,
  outings: List<Outing> = [],
  exchanges: List<Exchange> = [],
}
  where leaves_after_arriving(stay, arrives, leaves)
    and outings.all(it => stay.has(it.day))
    and package.overdrawn_by(exchanges) is none

pub Guest is Json

pub fn leaves_after_arriving(stay: Stay, arrives: Quarter?, leaves: Quarter?) -> Bool {
  stay.days > 1 or (arrives else opening_time) < (leaves else closing_time)
}

// How many of this kind the guest has in all, as exchanged: used, booked or unplaced.
pub fn Guest.allowance(self, treatment: Treatment) -> Int {
  claim result >= 0

  bought(@package, treatment) + gained(@exchanges, treatment)
}

// However much a guest exchanges, they have just as many treatments as they paid for.
pub proof fn exchanges_keep_the_total(guest: Guest) {
  claim Treatment.all.sum(kind => guest.allowance(kind)) == guest.package.size()
}

// The kinds of which the guest has any.
pub fn Guest.treatments(self) -> List<Treatment> {
  Treatment.all.filter(treatment => @allowance(treatment) > 0)
}

pub fn Guest.absences(self) -> List<Absence> {
  claim every booking: Booking {
    result.any(it => it.bars(booking)) == not finds_guest_in(booking, self)
  }

  var absences = @outings.map(it => Absence.outing(it))
  if @arrives is some(at) { absences.push(:arrival(@stay.first_day, at)) }
  if @leaves is some(at) { absences.push(:departure(@stay.last_day(), at)) }
  absences
}

// The absence that a booking of this guest's would run into.
pub fn Guest.absence_during(self, booking: Booking) -> Absence? {
  claim (result is none) == finds_guest_in(booking, self)

  @absences().first_where(it => it.bars(booking))
}

expect Package.all.map(package => package.size()) == [4, 10, 12, 16]

test "a stay includes its first and last days" {
  stay = Stay { first_day: 20_000, days: 6 }
  expect [19_999, 20_000, 20_005, 20_006].map(day => stay.has(day)) == [false, true, true, false]
}
