// What's done to the board as a whole: backing it up, restoring it and starting over.
import browser
import icons { Icon }
import json
import widgets/dialog
import widgets/menus
import ../clock
import ../desk
import ../messages
import ../rules/spa { Spa }
import ../selection
import ../store
import ../welcome
import ../words { date_of }

pub view BoardMenu() {
  var is_restoring = false

  <menus.Menu class="icon ghost" aria-label="More">
    view label() { <Icon name={icons.ellipsis}/> }
    <menus.MenuItem on.click={download_backup()}>
      <Icon name={icons.download}/>"Download a backup"
    </menus.MenuItem>
    // A page that was open already has the last board that it could read, and no other copy may.
    if store.status is :unreadable(_) and losses(store.spa) is not none {
      <menus.MenuItem on.click={download(json.encode(store.spa))}>
        <Icon name={icons.download}/>"Download the board as shown"
      </menus.MenuItem>
    }
    <menus.MenuItem on.click={@is_restoring = true}>
      <Icon name={icons.upload}/>"Restore a backup"
    </menus.MenuItem>
    <menus.MenuItem on.click={load_sample()}>
      <Icon name={icons.users}/>"Load the sample week"
    </menus.MenuItem>
    <menus.MenuItem on.click={replace_board(Spa(), "Clear")}>
      <Icon name={icons.trash_2}/>"Clear the board"
    </menus.MenuItem>
  </menus.Menu>
  if @is_restoring { <RestoreDialog on.close={@is_restoring = false}/> }
}

pub fn load_sample() {
  if welcome.sample_week() is some(sample) { replace_board(sample, "Replace") }
}

action replace_board(spa: Spa, verb: Text) {
  skip if running

  var unreadable = store.find_unreadable()
  seen = copy store.spa
  if unreadable is none and losses(seen) is some(detail) {
    if not await ask(verb, detail) { return }

    // That yes doesn't cover a board that has become unreadable since the question.
    unreadable = store.find_unreadable()
  }

  if unreadable is some(text) {
    if not await ask_to_lose_unreadable(verb, seen) { return }
    store.replace_unreadable(text, spa) catch objection { messages.refuse(objection) }
  } else {
    desk.replace_all(seen, spa) catch objection { messages.refuse(objection) }
  }

  selection.show_day(clock.now.day)
}

// What would go with this board, unless it's empty.
fn losses(spa: Spa) -> Text? {
  (count, closures) = (spa.guests.size, spa.closures.size)
  if count == 0 and closures == 0 { return none }
  also = if closures > 0 { ", and {closures.with_noun("closure", "closures")}" } else { "" }
  "This removes {count.with_noun("guest", "guests")} and their bookings{also}."
}

fn ask(verb: Str, detail: Str) -> Bool {
  await dialog.confirm("{verb} the board?", detail: detail, accept: verb, is_destructive: true)
}

fn ask_to_lose_unreadable(verb: Str, shown: Spa) -> Bool {
  claim if result { dialog.confirm returned true }

  warning = "The saved board that can't be read will go, and Undo won't bring it back. A backup would keep it."
  await ask(verb, if losses(shown) is some(also) { "{warning} {also}" } else { warning })
}

// Text that can't be read goes out as it is, so that someone can mend it and restore it.
fn download_backup() {
  download(store.find_unreadable() else json.encode(store.spa))
}

fn download(text: Str) {
  Files.download(File([text], "spa-{date_of(clock.now.day)}.json"))
}

view RestoreDialog(on.close) {
  var refusals = 0

  action restore(file: File) {
    skip if running

    text = await Files.read_text(file) else ""
    if json.try_decode<Spa>(text) is some(spa) {
      replace_board(spa, "Replace")
      await on.close()
    } else {
      @refusals += 1
    }
  }

  <dialog.Dialog aria-label="Restore a backup" on.close={on.close()}>
    <div class="stack">
      <h2>"Restore a backup"</h2>
      <label>
        "Backup file"
        // A new key empties the field, so that the same file can be chosen again.
        <input
          type="file"
          accept=".json"
          key={@refusals}
          on.change={for file in event.files { restore(file) }}
        />
      </label>
      if @refusals > 0 {
        <p class="alert danger" role="alert">
          "That file isn't a backup, or it breaks a house rule."
        </p>
      }
      <button on.click={on.close()}>"Cancel"</button>
    </div>
  </dialog.Dialog>
}
