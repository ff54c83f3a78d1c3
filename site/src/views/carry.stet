// Dragging a ticket or a booking to a slot. It's another way to work the hand, with no rules of
// its own.
import browser
import page
import extra/sortable/dragging
import widgets/toasts
import ../hand
import ../reasons { reason }
import ../rules/booking { Day, start_of_slot }
import ../rules/house { Place, slots_per_day }
import ../rules/objection { Objection }
import ../rules/openings { Offer }
import ../rules/slots { Request }
import ../selection
import ./treatment_icon { TreatmentIcon }

// How far below its top edge the thing was grabbed, in pixels.
var grip = 0.0
var day_under_pointer: Day? = none

live drag = dragging.drag<Request>(
  on.lift: lift(value),
  on.follow: follow(),
  on.drop: release(),
  on.cancel: hand.put_down(),
)

pub live is_lifted = @drag.is_lifted

pub fn grab(request: Request, handle: EventHandle, below_top: F64 = 8.0) {
  if @drag.begin(request, handle) { @grip = below_top }
}

fn lift(request: Request) {
  // This keeps the release from clicking whatever was pressed.
  if document.get_element_by_id("board")?.as<HTMLElement>() is some(board) {
    @drag.capture_in(board)
  }

  @day_under_pointer = none
  selection.show_guest(request.guest())
  hand.pick_up(request)
}

fn follow() {
  @day_under_pointer = find_day()
  hand.point_at(find_offer()?.booking)
}

// The wait lets the pointer cross the stay's days on its way to the board.
task turn_to_day {
  run while @is_lifted
  restart on @day_under_pointer

  await sleep(400ms)
  if @day_under_pointer is some(day) { selection.show_day(day) }
}

fn release() {
  if hand.request is none { return }
  if find_day() is some(day) { return selection.show_day(day) }
  if find_offer() is some(offer) { return hand.take_offer(offer) }
  if find_objection() is some(objection) { toasts.show(reason(objection), kind: :warning) }
  hand.put_down()
}

fn box_under_pointer(selector: Str) -> page.Rect? {
  box = try page.rect(selector)
  (x, y) = (@drag.pointer.x - box.x, @drag.pointer.y - box.y)
  if 0.0 <= x < box.width and 0.0 <= y < box.height { box } else { none }
}

fn find_day() -> Day? {
  _ = try box_under_pointer(".stay")
  (try selection.entry).guest.stay.all_days()
    .first_where(day => box_under_pointer("[data-day='{day}']") is not none)
}

fn find_slot() -> (Place, Int)? {
  _ = try box_under_pointer("#board")
  for place in Place.all {
    track = box_under_pointer("[data-place={place.name}] .track") else continue
    slots_down = (@drag.pointer.y - @grip - track.y) / track.height * F64(slots_per_day)
    return (place, start_of_slot(slots_down.round().to_int_clamped(0, slots_per_day - 1)))
  }

  none
}

fn find_offer() -> Offer? {
  (place, start) = try find_slot()
  hand.shown.offers.first_where(it => it.booking.place == place and it.booking.start == start)
}

fn find_objection() -> Objection? {
  (place, start) = try find_slot()
  stretch = hand.shown.stretches.first_where(it => it.place == place and it.from <= start < it.to)
    else return :wrong_place
  stretch.objection
}

// What follows the pointer, until it's over an open slot and the preview takes over.
pub view Carried() {
  if @is_lifted and hand.aim is none and hand.request is some(request) {
    treatment = request.treatment()
    <div
      class="carried"
      data-treatment={treatment.name}
      style.left="{@drag.pointer.x}px"
      style.top="{@drag.pointer.y}px"
    >
      <TreatmentIcon treatment={treatment}/>{treatment.label}
    </div>
  }
}
