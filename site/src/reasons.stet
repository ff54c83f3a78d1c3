// Why something can't be done, in words for the receptionist.
import ./rules/bar { Bar }
import ./rules/house { closing_time, cooling_minutes, max_hot_per_day, max_per_day }
import ./rules/objection { Objection }
import ./words { name_of, short_day, span_text, time_text }

pub fn reason(objection: Objection) -> Text {
  match objection {
    :wrong_place => "That treatment isn't given there."
    :after_closing => "With its rest and cleaning, it would run past {time_text(closing_time)}."
    :too_soon_again(other) if other.treatment.days_apart == 1 =>
      "The guest already has a {name_of(other.treatment)} that day."
    :too_soon_again(other) => "It needs a clear day between it and the {name_of(other.treatment)} on {short_day(other.day)}."
    :day_full => "The guest already has {max_per_day} treatments that day."
    :too_many_hot => "The guest already has {max_hot_per_day} hot treatments that day."
    :guest_held(other) =>
      "The {name_of(other.treatment)} holds the guest {span_text(other.start, other.rested())}."
    :not_cooled(other) => "It has to be {cooling_minutes / 60} hours clear of the {name_of(other.treatment)} at {time_text(other.start)}, since both are hot."
    :place_held(other) =>
      "{other.place.label} is taken {span_text(other.start, other.cleaned())}, cleaning included."
    :barred(bar) => bar_text(bar)
    :needs_soak => "A massage needs a soak earlier the same day."
    :strands_massage => "That would leave a massage with no soak before it."
    :in_the_past => "That time has passed."
    :outside_stay => "The guest isn't staying that day."
    :none_left => "The package has none of those left."
    :none_unplaced(treatment) => "The guest has no unplaced {name_of(treatment)} to give up. Any that they had are booked, used or exchanged."
    :already_used => "That treatment has been used."
    :already_started(_) => "That treatment has started."
    :cannot_lift(name, booking) => {
      when = "{time_text(booking.start)} on {short_day(booking.day)}"
      why = if booking.is_used { "has been used" } else { "has started" }
      "{name}'s {name_of(booking.treatment)} at {when} is in the way, and it {why}."
    }
    :needs_yes(_) => "The list was out of date, so nothing has changed. Save again to go ahead."
    :not_started => "That treatment hasn't started yet."
    :needs_stamped_soak => "Stamp the soak first. A massage needs a stamped soak earlier that day."
    :strands_stamped_massage =>
      "Unstamp the massage first. This is the only stamped soak before it."
    :left_outside_stay(other) =>
      "The {name_of(other.treatment)} on {short_day(other.day)} would be outside the stay."
    :left_unpaid(other) =>
      "That package has fewer {name_of(other.treatment)}s than are already booked or used."
    :overdrawn(treatment) => "With the guest's exchanges, that package has too few {name_of(treatment)}s. Take an exchange back first."
    :not_requested => "That slot is for another guest or treatment."
    :out_of_numbers => "This board has no guest numbers left."
    :gone => "That has been changed in another tab."
    :unreadable => "The saved board can't be read. Restore a backup or clear the board first."
  }
}

pub fn bar_text(bar: Bar) -> Text {
  match bar {
    :closure(it) =>
      "{it.place.label} is closed {span_text(it.hours.from, it.hours.to)}: {it.reason}."
    :absence(:arrival(_, at)) => "The guest arrives at {time_text(at)}."
    :absence(:outing(it)) => "The guest is on an outing {span_text(it.hours.from, it.hours.to)}."
    :absence(:departure(_, at)) => "The guest leaves at {time_text(at)}."
  }
}

pub fn bar_label(bar: Bar) -> Text {
  match bar {
    :closure(it) => it.reason
    :absence(:arrival(_, at)) => "Arrives {time_text(at)}"
    :absence(:outing(_)) => "Outing"
    :absence(:departure(_, at)) => "Leaves {time_text(at)}"
  }
}

// A word or two, to fit in a lane.
pub table short_reason(objection: Objection) -> Text {
  :after_closing     => "Too late"
  :too_soon_again(_) => "Too close to another"
  :day_full          => "Day is full"
  :too_many_hot      => "Enough heat"
  :guest_held(_)     => "Guest is busy"
  :not_cooled(_)     => "Time to cool"
  :barred(bar)       => bar_label(bar)
  :needs_soak        => "Soak first"
  :strands_massage   => "Massage needs it"
  :outside_stay      => "Not staying"
  _                  => ""
}
