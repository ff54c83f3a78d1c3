// The chosen guest's whole stay at a glance. With a treatment in hand, it shows which days suit it.
import ../clock
import ../desk { Entry }
import ../hand
import ../rules/booking { Day, GuestId }
import ../selection
import ../store
import ../words { date_of, time_text, weekday }
import ./treatment_icon { TreatmentIcon }

pub view StayStrip(entry: Entry) {
  stay = entry.guest.stay

  <div id="stay" class="stay" role="group" aria-label="{entry.guest.name}'s stay">
    for day in stay.first_day..=stay.last_day() { <StayDay guest={entry.id} day={day}/> }
  </div>
}

view StayDay(guest: GuestId, day: Day) {
  live bookings = store.spa.day_of(guest, day)
  live best = hand.least_left_over_on(day)

  <button
    class="plain stay-day"
    class.past={day < clock.now.day}
    data-day={day}
    data-verdict={@best.map(it => hand.verdict_on(it).name)}
    aria-pressed={day == selection.day}
    on.click={selection.show_day(day)}
  >
    <strong>"{weekday(day)} {date_of(day).day}"</strong>
    <span class="chips">
      for booking in @bookings key booking.start {
        label = "{booking.treatment.label}, {time_text(booking.start)}"
        <span
          role="img"
          aria-label={label}
          data-tip={label}
          data-treatment={booking.treatment.name}
        >
          <TreatmentIcon treatment={booking.treatment}/>
        </span>
      }
    </span>
    <small>
      if hand.request is not none {
        {prospect(@best)}
      } else if day == clock.now.day {
        "today"
      } else if @bookings.is_empty() {
        "free"
      }
    </small>
  </button>
}

fn prospect(fewest_left_over: Int?) -> Text {
  match fewest_left_over {
    none => "no slots"
    some(0) => "open"
    some(count) => "{count} won't fit"
  }
}
