// The chosen guest's package: what's used, what's booked and what's still to be placed.
import icons { Icon }
import widgets/menus
import ../desk { Entry }
import ../fit_words { outlook_text }
import ../hand
import ../messages
import ../preference { Preference }
import ../rules/booking { GuestId }
import ../rules/fit { Fit }
import ../rules/house { Treatment }
import ../rules/slots { Request }
import ../rules/tally { Tally, package_tally, tally }
import ../selection
import ../store
import ../words { name_of, stay_text, treatments_text }
import ./carry
import ./exchanges { Exchanges }
import ./guest_form { GuestForm }
import ./guest_list { Pips }
import ./open_slots
import ./outings { Outings }
import ./treatment_icon { TreatmentIcon }

pub view PackagePanel(entry: Entry) {
  var is_editing = false
  live total = package_tally(store.spa, entry.id)

  guest = entry.guest

  <section class="panel package" aria-label="Package">
    <header>
      <h2>{guest.name}</h2>
      <button
        class="icon ghost small"
        aria-label="Change guest"
        data-tip="Change the stay, package or name"
        on.click={
          selection.show_guest(entry.id)
          @is_editing = true
        }
      >
        <Icon name={icons.pencil}/>
      </button>
      <p class="muted">"Room {guest.room} · {guest.package.label} · {stay_text(guest.stay)}"</p>
    </header>
    <Sum tally={@total} bought={guest.package.size()}/>
    <ul>
      for treatment in guest.treatments() {
        <li><Ticket guest={entry.id} treatment={treatment}/></li>
      }
    </ul>
    <Outlook unplaced={@total.unplaced} fit={selection.outlook}/>
    if @total.unplaced > selection.left_over { <PlanMenu guest={entry.id}/> }
    <Exchanges entry={entry}/>
    <Outings entry={entry}/>
  </section>
  if @is_editing {
    <GuestForm key={entry.id} entry={copy entry} on.close={@is_editing = false}/>
  }
}

view Sum(tally: Tally, bought: Int) {
  <p class="sum">
    <span><b>{tally.used}</b>" " <small><i class="pip used"></i>"used"</small></span>
    " + "
    <span><b>{tally.booked}</b>" " <small><i class="pip booked"></i>"booked"</small></span>
    " + "
    <span><b>{tally.unplaced}</b>" " <small><i class="pip unplaced"></i>"unplaced"</small></span>
    " = "
    <span><b>{bought}</b>" " <small>"bought"</small></span>
  </p>
}

view Ticket(guest: GuestId, treatment: Treatment) {
  live count = tally(store.spa, guest, treatment)
  live request = Request.place(guest, treatment)
  live is_held = hand.request == @request

  fn toggle(is_by_key: Bool) {
    if @is_held { return hand.put_down() }
    hand.pick_up(@request)
    hand.find_open_day()
    selection.show_guest(guest)
    open_slots.go_to_slots(is_by_key)
  }

  <button
    class="plain ticket"
    data-treatment={treatment.name}
    aria-label="Place a {name_of(treatment)}, {@count.unplaced} left"
    aria-pressed={@is_held}
    disabled={@count.unplaced == 0}
    on.pointerdown={if @count.unplaced > 0 { carry.grab(@request, event.handle) }}
    on.click={toggle(event.click_count == 0)}
  >
    <TreatmentIcon treatment={treatment}/>
    <strong>
      {treatment.label}
      if treatment.is_hot() {
        <span class="hot" data-tip="A hot treatment"><Icon name={icons.flame}/></span>
      }
    </strong>
    <Pips tally={@count}/>
    <span class="stub">
      if @count.unplaced > 0 { "Place" } else { <Icon name={icons.check}/> }
    </span>
  </button>
}

view Outlook(unplaced: Int, fit: Fit) {
  <p class="outlook" class.bad={fit.left_over() > 0} role="status">
    <Icon name={if fit.left_over() > 0 { icons.triangle_alert } else { icons.circle_check }}/>
    if unplaced > 0 { {outlook_text(fit)} } else { "The whole package is placed." }
  </p>
}

view PlanMenu(guest: GuestId) {
  <menus.Menu class="primary">
    view label() { <Icon name={icons.wand_sparkles}/>"Plan the rest" }
    for it in Preference.all {
      <menus.MenuItem on.click={plan(guest, it)}>{it.caption()}</menus.MenuItem>
    }
  </menus.Menu>
}

fn plan(guest: GuestId, preference: Preference) {
  hand.put_down()
  count = desk.plan_the_rest(guest, preference.minute()) catch objection {
    return messages.refuse(objection)
  }

  messages.announce("Booked {treatments_text(count)} over the stay.", kind: :success)
}
