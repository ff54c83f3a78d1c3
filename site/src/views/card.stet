// The card that a guest carries for a day, with their treatments and the rests between them.
import icons { Icon }
import ../card_words
import ../clock
import ../desk { Entry }
import ../messages
import ../rules/absence { Absence }
import ../rules/agenda { agenda }
import ../rules/booking { Booking, Day }
import ../rules/guest { Guest, Language }
import ../selection
import ../store
import ../words { name_of, span_text, time_text }
import ./day_bar { DayBar }
import ./treatment_icon { TreatmentIcon }

pub view CardsScreen() {
  live staying = desk.register.filter(entry => entry.guest.stay.has(selection.day))

  <DayBar>
    <button class="primary end" disabled={@staying.is_empty()} on.click={Window.print()}>
      <Icon name={icons.printer}/>"Print {@staying.size.with_noun("card", "cards")}"
    </button>
  </DayBar>
  if @staying.is_empty() { <p class="empty">"Nobody is staying on this day."</p> }
  <div class="day-cards">
    for entry in @staying { <Card entry={entry} day={selection.day}/> }
  </div>
}

// The chosen guest's card, beside the board.
pub view CardPanel(entry: Entry) {
  if not entry.guest.stay.has(selection.day) { return }
  <div class="card-panel">
    <Card entry={entry} day={selection.day}/>
    <button class="ghost small" on.click={Window.print()}>
      <Icon name={icons.printer}/>"Print this card"
    </button>
  </div>
}

pub view Card(entry: Entry, day: Day) {
  live items = agenda(store.spa, entry.id, day)

  guest = entry.guest
  language = guest.language

  <article class="day-card" lang={language.name}>
    <header>
      <small>{card_words.title(language)}</small>
      <h3>{guest.name}</h3>
      <p>{card_words.full_date(language, day)}</p>
    </header>
    <ol>
      for i, item in @items key (day, if item is :treatment(it) { it.start } else { -i }) {
        match item {
          :treatment(booking) => <Lines booking={booking} guest={guest}/>
          :absence(absence) => <AbsenceLine absence={absence} language={language}/>
        }
      }
      if @items.all(it => it is :absence(_)) {
        <li class="free-day">{card_words.free_day(language)}</li>
      }
    </ol>
    <footer>
      <span>{card_words.room(language, guest.room)}</span>
      <Icon name={icons.waves}/>
      <span>{card_words.day_of_stay(language, guest.stay, day)}</span>
    </footer>
  </article>
}

view AbsenceLine(absence: Absence, language: Language) {
  <li class="absence-line">
    <span class="when">
      match absence {
        :arrival(_, at) | :departure(_, at) => "{time_text(at)}"
        :outing(outing) => "{span_text(outing.hours.from, outing.hours.to)}"
      }
    </span>
    <span class="what">{card_words.absence_name(language, absence)}</span>
  </li>
}

view Lines(booking: Booking, guest: Guest) {
  <li data-treatment={booking.treatment.name}>
    <span class="when">{span_text(booking.start, booking.end())}</span>
    <div>
      <strong class="what">{card_words.treatment_name(guest.language, booking.treatment)}</strong>
      <small>{card_words.place_name(guest.language, booking.place)}</small>
    </div>
    <button
      class="plain stamp"
      lang="en"
      aria-label="Stamp {guest.name}'s {name_of(booking.treatment)} as used"
      data-tip={if booking.is_used { "Used" } else { "Stamp it as used, once it has started" }}
      aria-pressed={booking.is_used}
      disabled={not booking.is_used and not booking.has_started(clock.now)}
      on.click={stamp(booking)}
    >
      <TreatmentIcon treatment={booking.treatment}/>
    </button>
  </li>
  if booking.treatment.rest > 0 {
    <li class="rest-line">
      <span class="when">{span_text(booking.end(), booking.rested())}</span>
      <span class="what">{card_words.rest(guest.language)}</span>
    </li>
  }
}

// A second press takes the stamp off again.
fn stamp(booking: Booking) {
  desk.set_used(booking, not booking.is_used) catch objection { messages.refuse(objection) }
}
