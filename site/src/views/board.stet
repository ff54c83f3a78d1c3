// One day of the bath house: a lane for each place, with time running down the page.
import ../clock
import ../desk { Entry }
import ../hand
import ../rules/bar { Bar }
import ../rules/booking { Booking }
import ../rules/house { Place, closing_time, is_given_at, opening_time, slot_minutes }
import ../selection
import ../store
import ../words { span_text, time_text }
import ./barred_hours { BarredHours }
import ./block { Block }
import ./carry
import ./open_slots { Stretches, Offers, Preview }

live bookings = store.spa.bookings.filter(it => it.day == selection.day).sorted_by(it => it.start)

// A lane is a grid with a row for each slot, and this is the line at which a time falls.
pub fn grid_line(minute: Int) -> Int { (minute - opening_time) / slot_minutes + 1 }

pub view Board() {
  // A phone rearranges the board for choosing a slot, which mustn't happen under a dragging finger.
  is_choosing = hand.request is not none and not carry.is_lifted

  <div id="board" class="board" class.choosing={is_choosing} tabindex="-1">
    <Hours/>
    if selection.entry is some(entry) { <GuestLane entry={entry}/> }
    for place in Place.all { <PlaceLane place={place}/> }
  </div>
}

view Hours() {
  <div class="hours" aria-hidden="true">
    <header></header>
    <div class="track">
      for minute in opening_time..closing_time by 60 {
        <span style.grid-row="{grid_line(minute)}">{time_text(minute)}</span>
      }
    </div>
  </div>
}

// The chosen guest's own day. It has their rests, where a place's lane has its cleaning.
view GuestLane(entry: Entry) {
  <section class="lane guest-lane" aria-label="{entry.guest.name}'s day">
    <header>
      <strong>{entry.guest.name.cut(' ').0}</strong>
      <small>
        if entry.guest.stay.has(selection.day) { "Guest" } else { "Not staying" }
      </small>
    </header>
    <div class="track">
      <TimeGone/>
      <BarredHours bars={entry.guest.absences().map(it => Bar.absence(it))}/>
      for booking in @bookings if booking.guest == entry.id key (booking.day, booking.start) {
        <Block booking={booking} title={booking.treatment.label} lane="guest"/>
        <Tail kind="rest" from={booking.end()} to={booking.rested()}/>
      }
      if hand.aim is some(offer) {
        <Preview booking={offer.booking} tail="rest" until={offer.booking.rested()}/>
      }
    </div>
  </section>
}

view PlaceLane(place: Place) {
  is_unsuited = hand.request is some(request) and not is_given_at(request.treatment(), place)

  <section
    class="lane"
    class.unsuited={is_unsuited}
    data-place={place.name}
    aria-label="{place.label}, {place.kind}"
  >
    <header><strong>{place.label}</strong><small>{place.kind}</small></header>
    <div class="track">
      <TimeGone/>
      <BarredHours
        bars={store.spa.closures.filter(it => it.place == place).map(it => Bar.closure(it))}
      />
      <Stretches place={place}/>
      for booking in @bookings if booking.place == place key (booking.day, booking.start) {
        guest = store.spa.guests.get(booking.guest) else continue
        <Block booking={booking} title={guest.name} lane={place.name}/>
        <Tail kind="cleaning" from={booking.end()} to={booking.cleaned()}/>
      }
      <Offers place={place}/>
      if hand.aim is some(offer) and offer.booking.place == place {
        <Preview booking={offer.booking} tail="cleaning" until={offer.booking.cleaned()}/>
      }
    </div>
  </section>
}

// The rest or the cleaning that follows a treatment.
pub view Tail(kind: Literal, from: Int, to: Int) {
  if from == to { return }
  <div
    class="tail {kind}"
    style.grid-row="{grid_line(from)} / {grid_line(to)}"
    data-tip={span_text(from, to)}
  >
    {kind}
  </div>
}

// Shades the part of the day that has passed.
view TimeGone() {
  if selection.day > clock.now.day { return }

  minute = if selection.day < clock.now.day {
    closing_time
  } else {
    min(clock.now.minute, closing_time)
  }

  if minute <= opening_time { return }

  percent = 100.0 * F64(minute - opening_time) / F64(closing_time - opening_time)

  <div class="time-gone" class.ticking={minute < closing_time} style.height="{percent}%"></div>
}
