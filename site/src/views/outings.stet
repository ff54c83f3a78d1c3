// A guest's outings, and the dialog that adds, changes or removes one.
import icons { Icon }
import widgets/dialog
import ../desk { Entry }
import ../mistake { hours_of }
import ../rules/absence { Outing }
import ../rules/booking { Day, Quarter }
import ../rules/guest { Guest }
import ../rules/house { closing_time, opening_time }
import ../selection
import ../words { dated_weekday, span_text }
import ./forms { form_saver }
import ./quarter_options { QuarterOptions }

// The guest as they were when the form was opened, and which of their outings it's about, if any.
data Subject { seen: Entry, position: Size? }

pub view Outings(entry: Entry) {
  var subject: Subject? = none

  fn open(position: Size?) {
    selection.show_guest(entry.id)
    @subject = Subject { seen: entry, position }
  }

  <div class="outings">
    for position, outing in entry.guest.outings key position {
      when = "{dated_weekday(outing.day)}, {span_text(outing.hours.from, outing.hours.to)}"
      <button
        class="ghost small"
        aria-label="Change the outing on {when}"
        on.click={open(position)}
      >
        <Icon name={icons.footprints}/>{when}
      </button>
    }
    <button class="ghost small" on.click={open(none)}>
      <Icon name={icons.plus}/>"Add an outing"
    </button>
  </div>
  if @subject is some(it) {
    <OutingForm key={it.position} seen={it.seen} position={it.position} on.close={@subject = none}/>
  }
}

view OutingForm(seen: Entry, position: Size?, on.close) {
  live known = position.map(it => seen.guest.outings[it])
  var day: Day =
    @known?.day else selection.day.clamp(seen.guest.stay.first_day, seen.guest.stay.last_day())
  var from: Quarter = @known?.hours.from else opening_time
  var to: Quarter = @known?.hours.to else closing_time
  live saver = form_saver()

  action save(is_removal: Bool) {
    skip if running

    is_made = await @saver.attempt(() => {
      outing = if is_removal {
        none
      } else {
        some(Outing { day: @day, hours: hours_of(@from, @to) })
      }

      await desk.change_guest(seen, with_outing(seen.guest, position, outing))
    })

    if is_made { await on.close() }
  }

  title = if position is none { "Add an outing" } else { "Change an outing" }

  <dialog.AlertDialog class="outing-form" aria-label={title} on.close={on.close()}>
    <form on.submit={save(false)} on.input={@saver.forget_problem()}>
      <h2>"{title} for {seen.guest.name}"</h2>
      <div class="fields">
        <label>
          "Day"
          <select autofocus value={edit @day}>
            for it in seen.guest.stay.all_days() {
              <option value="{it}">{dated_weekday(it)}</option>
            }
          </select>
        </label>
        <label>"From" <select value={edit @from}><QuarterOptions/></select></label>
        <label>"To" <select value={edit @to}><QuarterOptions/></select></label>
      </div>
      if @saver.problem is some(message) { <p class="alert danger" role="alert">{message}</p> }
      <footer>
        if position is not none {
          <button type="button" class="ghost danger" on.click={save(true)}>"Remove outing"</button>
        }
        <button type="button" on.click={on.close()}>"Cancel"</button>
        <button class="primary">"Save"</button>
      </footer>
    </form>
  </dialog.AlertDialog>
}

// Takes away the outing at that position, if any, and adds this one, if any.
fn with_outing(guest: Guest, position: Size?, outing: Outing?) -> Guest {
  var outings = copy guest.outings
  if position is some(it) { _ = outings.remove(it) }
  if outing is some(it) { outings.push(it) }
  Guest { ..guest, outings: outings.sorted_by(it => (it.day, it.hours.from)) }
}
