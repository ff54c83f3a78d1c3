// The times of day that a plan can start from, for Plan the rest and for a check-in.
import ./words { time_text }

pub table Preference | label: Str     | hour: Int {
  early              | "Early"        | 8
  late_morning       | "Late morning" | 10
  afternoon          | "Afternoon"    | 13
}

pub fn Preference.minute(self) -> Int { @hour * 60 }

pub fn Preference.caption(self) -> Text { "{@label}, from about {time_text(@minute())}" }
