// The dialog that closes a place, or changes a closure.
import locale
import widgets/dialog
import ../clock
import ../closure_draft { ClosureDraft, draft_of }
import ../desk
import ../rules/closure { Closure, every_weekday }
import ../rules/house { Place }
import ../selection
import ../words { date_of }
import ./forms { form_saver }
import ./quarter_options { QuarterOptions }

// `seen` is none for a new closure.
pub view ClosureForm(seen: Closure?, on.close) {
  var draft = seen.map(it => draft_of(it))
    else ClosureDraft { first_day: date_of(max(selection.day, clock.now.day)) }
  live saver = form_saver()

  action submit() {
    skip if running

    is_made = await @saver.attempt(() => await desk.amend(:close(copy seen, @draft.finish())))
    if is_made { await on.close() }
  }

  title = if seen is none { "Close a place" } else { "Change a closure" }

  <dialog.AlertDialog class="closure-form" aria-label={title} on.close={on.close()}>
    <form on.submit={submit()} on.input={@saver.forget_problem()}>
      <h2>{title}</h2>
      <div class="fields">
        <label>
          "Place"
          <select autofocus value={edit @draft.place}>
            for place in Place.all { <option value={place.name}>{place.label}</option> }
          </select>
        </label>
        <label>"Reason" <input autocomplete="off" value={edit @draft.reason}/></label>
      </div>
      <div class="fields">
        <label>"First day" <input type="date" value={edit @draft.first_day}/></label>
        <label>"Last day, if any" <input type="date" value={edit @draft.last_day}/></label>
      </div>
      <fieldset class="weekdays">
        <legend>"Weekdays"</legend>
        for weekday in every_weekday {
          <label>
            <input
              type="checkbox"
              checked={@draft.weekdays.has(weekday)}
              on.change={@draft.set_weekday(weekday, checked)}
            />
            {locale.weekday_name(weekday, short: true)}
          </label>
        }
      </fieldset>
      <div class="fields">
        <label>"From" <select value={edit @draft.from}><QuarterOptions/></select></label>
        <label>"To" <select value={edit @draft.to}><QuarterOptions/></select></label>
      </div>
      if @saver.problem is some(message) { <p class="alert danger" role="alert">{message}</p> }
      <footer>
        <button type="button" on.click={on.close()}>"Cancel"</button>
        <button class="primary">"Save"</button>
      </footer>
    </form>
  </dialog.AlertDialog>
}
