import ../rules/house { closing_time, opening_time, slot_minutes }
import ../words { time_text }

// The times that a closure or an absence can have, for a select.
pub view QuarterOptions() {
  for minute in opening_time..=closing_time by slot_minutes {
    <option value="{minute}">{time_text(minute)}</option>
  }
}
