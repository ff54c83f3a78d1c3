// What the board gains while a treatment is in hand.
import icons { Icon }
import ../fit_words { offer_text, prospect_text }
import ../hand
import ../reasons { reason, short_reason }
import ../rules/booking { Booking }
import ../rules/house { Place }
import ../rules/openings { Stretch, Offer }
import ../rules/slots { Request }
import ../selection
import ../words { name_of, slot_text, span_text, time_text }
import ./board { Tail, grid_line }
import ./treatment_icon { TreatmentIcon }

// The slots are many presses of Tab away, and on a phone they're below the edge of the screen.
pub action go_to_slots(is_by_key: Bool) {
  restart if running

  await next_draw()
  if is_by_key {
    Window.focus_match(".slot", 0)
  } else if Window.matches_media("(max-width: 52rem)") {
    Window.scroll_to("stay")
  }
}

pub view Stretches(place: Place) {
  for stretch in hand.shown.stretches if stretch.place == place key stretch.from {
    <div
      class="stretch"
      role="note"
      tabindex="0"
      aria-label="{place.label}, no slots {span_text(stretch.from, stretch.to)}"
      style.grid-row="{grid_line(stretch.from)} / {grid_line(stretch.to)}"
      data-tip={reason(stretch.objection)}
      on.focus={hand.ask_about(stretch)}
      on.blur={hand.ask_about(none)}
    >
      {short_reason(stretch.objection)}
    </div>
  }
}

pub view Offers(place: Place) {
  for offer in hand.shown.offers if offer.booking.place == place key offer.booking.start {
    <OpenSlot offer={offer}/>
  }
}

view OpenSlot(offer: Offer) {
  booking = offer.booking
  shortfall = if offer.left_over > 0 { ", {offer.left_over} won't fit" } else { "" }

  <button
    class="plain slot"
    data-verdict={hand.verdict_on(offer.left_over).name}
    style.grid-row="{grid_line(booking.start)}"
    aria-label="{booking.place.label} at {time_text(booking.start)}{shortfall}"
    on.pointerenter={hand.point_at(booking)}
    on.pointerleave={hand.point_at(none)}
    on.focus={hand.point_at(booking)}
    on.blur={hand.point_at(none)}
    on.click={hand.take_offer(offer)}
  >
    {time_text(booking.start)}
    if offer.left_over > 0 { <b>"−{offer.left_over}"</b> }
  </button>
}

// The booking that the slot under the pointer would make, with its rest or its cleaning.
pub view Preview(booking: Booking, tail: Literal, until: Int) {
  <div
    class="block preview"
    data-treatment={booking.treatment.name}
    style.grid-row="{grid_line(booking.start)} / {grid_line(booking.end())}"
  >
    <strong>{booking.treatment.label}</strong>
    <span>{time_text(booking.start)}</span>
  </div>
  <Tail kind={tail} from={booking.end()} to={until}/>
}

// This is always there, so that the board doesn't jump when something is picked up.
pub view HandBar() {
  <div class="hand-bar" data-treatment={hand.request.map(it => it.treatment().name)}>
    if hand.request is some(request) {
      <TreatmentIcon treatment={request.treatment()}/>
      <p role="status">{advice(request)}</p>
      <button class="small" on.click={hand.put_down()}>"Put it down"</button>
    } else {
      <Icon name={icons.pointer}/>
      <p role="status">
        "Pick a treatment from the package to see where it can go. Drag a booking to move it."
      </p>
    }
  </div>
}

fn advice(request: Request) -> Text {
  if hand.aim is some(offer) {
    return "{slot_text(offer.booking)}. {offer_text(hand.shortfall_if_taken(request, offer))}"
  }

  if hand.obstacle is some(stretch) { return reason(stretch.objection) }
  if hand.prospect is some(prospect) { return prospect_text(prospect, request.treatment()) }
  "No slot for the {name_of(request.treatment())}. {main_reason(hand.shown.stretches)}"
}

// The reason that closes the longest stretch, looking at the time that's still to come first. If
// that's a closure or an absence, the reason for the rest of the day follows it.
fn main_reason(stretches: [Stretch]) -> Text {
  longest = stretches.max_by(it => (it.objection != :in_the_past, it.to - it.from)) else return ""
  others = stretches.filter(it => it.objection is not :barred(_) | :in_the_past)
  if longest.objection is :barred(_) and not others.is_empty() {
    return "{reason(longest.objection)} {main_reason(others)}"
  }

  reason(longest.objection)
}
