// The dialog that checks a guest in, or changes one.
import browser
import widgets/dialog
import ../clock
import ../desk { Entry }
import ../fit_words { package_text }
import ../guest_draft { GuestDraft, draft_of }
import ../messages
import ../preference { Preference }
import ../rules/fit { Fit, fit_if_changed, fit_if_checked_in }
import ../rules/guest { Guest, Language, Package, bought }
import ../rules/tally { package_tally }
import ../selection
import ../store
import ../words { date_of, name_of, treatments_text }
import ./forms { FitNote, form_saver }
import ./quarter_options { QuarterOptions }

// `entry` is none for a new guest. A click outside does nothing, so it can't lose what was typed.
pub view GuestForm(entry: Entry?, on.close) {
  // `entry` follows another tab's changes, and this stays as it was when the draft was made.
  var seen = entry
  var draft = entry.map(it => draft_of(it.guest))
    else GuestDraft { first_day: date_of(clock.read_clock().day) }
  var are_days_chosen = entry is not none
  var preference = Preference.late_morning
  live saver = form_saver()

  action submit(handle: EventHandle) {
    skip if running

    pressed = browser.event_of(handle)?.as<SubmitEvent>()?.submitter
    plan_for = if pressed?.id == "plain-check-in" { none } else { some(@preference) }
    is_saved = await @saver.attempt(() => await save(@seen, @draft, plan_for))
    if is_saved { await on.close() }
  }

  action remove(known: Entry) {
    skip if running

    tally = package_tally(store.spa, known.id)
    booked = tally.booked.with_noun("booked treatment", "booked treatments")
    is_yes = await dialog.confirm(
      "Remove {known.guest.name}?",
      detail: "Their {tally.used} used and {booked} will go too.",
      accept: "Remove",
      is_destructive: true,
    )
    if not is_yes { return }

    desk.remove_guest(known, tally) catch objection {
      messages.refuse(objection)

      // Any other refusal means that the form is out of date.
      if objection != :unreadable { await on.close() }
      return
    }

    messages.announce("Removed {known.guest.name} and their bookings. Undo brings them back.")
    await on.close()
  }

  title = if entry is none { "Check a guest in" } else { "Change a guest" }

  <dialog.AlertDialog class="guest-form" aria-label={title} on.close={on.close()}>
    <form on.submit={submit(event.handle)} on.input={@saver.forget_problem()}>
      <h2>{title}</h2>
      <div class="fields">
        <label>"Name" <input autofocus autocomplete="off" value={edit @draft.name}/></label>
        <label>"Room" <input autocomplete="off" value={edit @draft.room}/></label>
        <label>
          "Card language"
          <select value={edit @draft.language}>
            for language in Language.all { <option value={language.name}>{language.label}</option> }
          </select>
        </label>
      </div>
      <PackagePicker
        chosen={@draft.package}
        on.choose={
          @draft.package = value
          if not @are_days_chosen { @draft.days = value.usual_days }
        }
      />
      <div class="fields">
        <label>"First day" <input type="date" value={edit @draft.first_day}/></label>
        <label>
          "Days"
          <input inputmode="numeric" value={edit @draft.days} on.input={@are_days_chosen = true}/>
        </label>
        <label>
          "Arrives at"
          <select value={edit @draft.arrives}><option value=""></option><QuarterOptions/></select>
        </label>
        <label>
          "Leaves at"
          <select value={edit @draft.leaves}><option value=""></option><QuarterOptions/></select>
        </label>
        if entry is none {
          <label class="time-of-day">
            "Time of day to plan for"
            <select value={edit @preference}>
              for it in Preference.all { <option value={it.name}>{it.caption()}</option> }
            </select>
          </label>
        }
      </div>
      if @saver.problem is some(message) {
        <p class="alert danger" role="alert">{message}</p>
      } else {
        <DraftFit seen={@seen} draft={@draft}/>
      }
      <footer>
        if @seen is some(it) {
          <button type="button" class="ghost danger" on.click={remove(it)}>"Remove guest"</button>
        }
        <button type="button" on.click={on.close()}>"Cancel"</button>
        if entry is none {
          // Enter presses a form's first button, so this one stands in for the main one.
          <button hidden>"Check in and plan"</button>
          <button id="plain-check-in">"Check in"</button>
        }
        <button class="primary">
          if entry is none { "Check in and plan" } else { "Save" }
        </button>
      </footer>
    </form>
  </dialog.AlertDialog>
}

// Returns false after a no to the rebooking that it would take.
fn save(seen: Entry?, draft: GuestDraft, plan_for: Preference?) -> Bool {
  if seen is some(known) {
    if not await desk.change_guest(known, draft.finish(none)) { return false }
    selection.show_guest(known.id)
  } else if plan_for is some(preference) {
    check_in_and_plan(draft.finish(clock.now.day), preference)
  } else {
    selection.show_guest(desk.check_in(draft.finish(clock.now.day)))
  }

  true
}

fn check_in_and_plan(guest: Guest, preference: Preference) {
  id = desk.check_in_and_plan(guest, preference.minute())
  selection.show_guest(id)

  tally = package_tally(store.spa, id)
  done = "Checked in {guest.name} and booked {treatments_text(tally.booked)}."
  if tally.unplaced > 0 {
    messages.announce("{done} {tally.unplaced} didn't fit.", kind: :warning)
  } else {
    messages.announce(done, kind: :success)
  }
}

view PackagePicker(chosen: Package, on.choose: Package) {
  <fieldset class="packages">
    <legend>"Package"</legend>
    for package in Package.all {
      <label>
        <input
          type="radio"
          name="package"
          aria-label={package.label}
          checked={package == chosen}
          on.change={on.choose(package)}
        />
        <span>
          <strong>{package.label}</strong>
          "{package.size()} treatments in {package.usual_days} days"
          <small>{contents(package)}</small>
        </span>
      </label>
    }
  </fieldset>
}

fn contents(package: Package) -> Text {
  parts =
    package.treatments().map(it => bought(package, it).with_noun(name_of(it), "{name_of(it)}s"))

  // No-break spaces keep each count with its treatment.
  parts.map(part => part.replace(" ", "\u{a0}")).join(", ")
}

// Says whether the package would fit before it's sold, given everyone else's bookings.
view DraftFit(seen: Entry?, draft: GuestDraft) {
  live trial: Guest? = some(draft.unnamed()) catch _ { none }
  live outlook: Fit? = @trial.map(guest => match seen {
    some(known) => fit_if_changed(store.spa, known.id, known.guest, guest, clock.now)
    none => fit_if_checked_in(store.spa, guest, clock.now)
  }) catch _ {
    none
  }

  if @trial?.stay is some(stay) and @outlook is some(fit) {
    <FitNote fit={fit} text={package_text(fit, stay)}/>
  }
}
