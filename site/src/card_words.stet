// The words on a daily card. They follow each guest's language, and not the receptionist's.
import ./rules/absence { Absence }
import ./rules/booking { Day }
import ./rules/guest { Language, Stay }
import ./rules/house { Place, Treatment }
import ./words { date_of }

fn pick(language: Language, en: Str, hu: Str, de: Str) -> Text {
  match language {
    :en => en
    :hu => hu
    :de => de
  }
}

pub fn title(language: Language) -> Text {
  pick(language, "Treatment card", "Kezelőlap", "Kurkarte")
}

pub fn rest(language: Language) -> Text { pick(language, "Rest", "Pihenő", "Nachruhe") }

pub fn absence_name(language: Language, absence: Absence) -> Text {
  match absence {
    :arrival(_, _) => pick(language, "Arrival", "Érkezés", "Anreise")
    :outing(_) => pick(language, "Outing", "Kirándulás", "Ausflug")
    :departure(_, _) => pick(language, "Departure", "Elutazás", "Abreise")
  }
}

pub fn free_day(language: Language) -> Text {
  pick(
    language,
    "No treatments on this day.",
    "Ezen a napon nincs kezelés.",
    "An diesem Tag keine Anwendungen.",
  )
}

pub fn room(language: Language, number: Str) -> Text {
  pick(language, "Room {number}", "Szoba: {number}", "Zimmer {number}")
}

pub fn day_of_stay(language: Language, stay: Stay, day: Day) -> Text {
  (n, days) = (day - stay.first_day + 1, stay.days)
  pick(language, "Day {n} of {days}", "{n}. nap / {days}", "Tag {n} von {days}")
}

pub fn treatment_name(language: Language, treatment: Treatment) -> Text {
  (hu, de) = match treatment {
    :thermal => ("Termálfürdő", "Thermalbad")
    :herbal => ("Gyógynövényfürdő", "Kräuterbad")
    :carbonic => ("Szénsavas fürdő", "Kohlensäurebad")
    :weight => ("Súlyfürdő", "Gewichtsbad")
    :mud => ("Iszappakolás", "Schlammpackung")
    :massage => ("Masszázs", "Massage")
  }

  pick(language, treatment.label, hu, de)
}

pub fn place_name(language: Language, place: Place) -> Text {
  name = place.label
  match place {
    :sisi | :margit | :gellert => pick(language, "{name} tub", "{name} kád", "Wanne {name}")
    :moll => pick(language, "{name} pool", "{name} medence", "Becken {name}")
    :heviz => pick(language, "{name} room", "{name} terem", "Raum {name}")
    :ilona | :bence => pick(language, "with {name}", "masszőr: {name}", "bei {name}")
  }
}

pub fn full_date(language: Language, day: Day) -> Text {
  weekdays = pick(
    language,
    "Monday Tuesday Wednesday Thursday Friday Saturday Sunday",
    "hétfő kedd szerda csütörtök péntek szombat vasárnap",
    "Montag Dienstag Mittwoch Donnerstag Freitag Samstag Sonntag",
  )
  months = pick(
    language,
    "Jan Feb Mar Apr May Jun Jul Aug Sep Oct Nov Dec",
    "jan. febr. márc. ápr. máj. jún. júl. aug. szept. okt. nov. dec.",
    "Jan. Feb. März April Mai Juni Juli Aug. Sept. Okt. Nov. Dez.",
  )

  date = date_of(day)
  weekday = nth_word(weekdays, date.weekday())
  month = nth_word(months, date.month)
  pick(
    language,
    "{weekday} {date.day} {month}",
    "{month} {date.day}., {weekday}",
    "{weekday}, {date.day}. {month}",
  )
}

fn nth_word(text: Str, n: Int) -> Text { text.split(' ').list()[n - 1] }

test "a date is written as each language writes it" {
  expect Language.all.map(it => full_date(it, 20_878))
    == ["Monday 1 Mar", "márc. 1., hétfő", "Montag, 1. März"]
  expect Language.all.map(it => full_date(it, 20_814))
    == ["Sunday 27 Dec", "dec. 27., vasárnap", "Sonntag, 27. Dez."]
}
