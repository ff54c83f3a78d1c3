// A booking on the board, and the menu that it opens.
import icons { Icon }
import widgets/dialog
import widgets/menus
import ../clock
import ../desk
import ../hand
import ../messages
import ../rules/booking { Booking }
import ../selection
import ../store
import ../words { name_of, span_text, time_text }
import ./board { grid_line }
import ./carry
import ./open_slots
import ./treatment_icon { TreatmentIcon }

// `lane` tells apart the two blocks of a booking that's drawn in its guest's lane too.
pub view Block(booking: Booking, title: Str, lane: Str) {
  var is_menu_open = false
  live is_soak_overdue = store.spa.is_soak_overdue(booking, clock.now)

  guest = store.spa.guests.get(booking.guest) else return
  id: HtmlName = "block-{lane}-{booking.start}"
  summary = "{guest.name}: {name_of(booking.treatment)}, {span_text(booking.start, booking.end())}, {booking.place.label}"
  status = if booking.is_used {
    ", used"
  } else if @is_soak_overdue {
    ", soak not stamped"
  } else {
    ""
  }

  <button
    id={id}
    class="plain block"
    class.chosen={booking.guest == selection.entry?.id}
    class.moving={hand.request == :move(booking)}
    data-treatment={booking.treatment.name}
    style.grid-row="{grid_line(booking.start)} / {grid_line(booking.end())}"
    aria-label="{summary}{status}"
    aria-haspopup="menu"
    on.pointerdown={
      if not booking.is_used { carry.grab(:move(booking), event.handle, below_top: event.y) }
    }
    on.click={
      hand.put_down()
      selection.show_guest(booking.guest)
      @is_menu_open = true
    }
  >
    <strong>{title}</strong>
    <span>
      <TreatmentIcon treatment={booking.treatment}/>
      {time_text(booking.start)}
      if booking.is_used { <Icon name={icons.check} class="tick"/> }
    </span>
    if @is_soak_overdue { <small class="no-soak">"Soak not stamped"</small> }
  </button>
  if @is_menu_open {
    <menus.ContextMenu
      anchor={:element("#{id}")}
      popup_label={summary}
      popup_class="block-menu"
      on.close={@is_menu_open = false}
    >
      <p>
        <strong>{guest.name}</strong>
        "{booking.treatment.label}, {span_text(booking.start, booking.end())}"
      </p>
      <Choices booking={booking}/>
    </menus.ContextMenu>
  }
}

view Choices(booking: Booking) {
  if booking.is_used {
    <menus.MenuItem on.click={set_used(booking, false)}>
      <Icon name={icons.eraser}/>"Mark as not used"
    </menus.MenuItem>
  } else {
    if booking.has_started(clock.now) {
      <menus.MenuItem on.click={set_used(booking, true)}>
        <Icon name={icons.stamp}/>"Mark as used"
      </menus.MenuItem>
    }
    <menus.MenuItem on.click={move(booking, value == :key)}>
      <Icon name={icons.move}/>"Move"
    </menus.MenuItem>
    <menus.MenuItem on.click={return_to_package(booking)}>
      <Icon name={icons.ticket}/>"Return to the package"
    </menus.MenuItem>
  }
}

fn set_used(booking: Booking, is_used: Bool) {
  desk.set_used(booking, is_used) catch objection { messages.refuse(objection) }
}

fn move(booking: Booking, is_by_key: Bool) {
  hand.pick_up(:move(booking))
  open_slots.go_to_slots(is_by_key)
}

action return_to_package(booking: Booking) {
  skip if running

  var bookings: List<Booking> = [booking]
  if store.spa.massage_needing(booking) is some(massage) {
    detail = "The massage at {time_text(massage.start)} needs this soak before it."
    is_yes = await dialog.confirm("Return the massage too?", detail: detail, accept: "Return both")
    if not is_yes { return }
    bookings = [massage, booking]
  }

  _ = (await desk.return_to_package(bookings)) catch objection { messages.refuse(objection) }
}
