// What's done to the board as a whole: backing it up, restoring it and starting over.
import browser
import icons { Icon }
import json
import widgets/dialog
import widgets/menus
import ../clock
import ../desk
import ../rules/spa { Spa }
import ../selection
import ../words { date_of }

pub view BoardMenu() {
  var is_restoring = false

  <menus.Menu class="icon ghost" aria-label="More">
    view label() { <Icon name={icons.ellipsis}/> }
    <menus.MenuItem on.click={download_backup()}>
      <Icon name={icons.download}/>"Download a backup"
    </menus.MenuItem>
    <menus.MenuItem on.click={@is_restoring = true}>
      <Icon name={icons.upload}/>"Restore a backup"
    </menus.MenuItem>
    <menus.MenuItem on.click={load_sample()}>
      <Icon name={icons.users}/>"Load the sample week"
    </menus.MenuItem>
    <menus.MenuItem on.click={replace_board(Spa(), "Clear")}>
      <Icon name={icons.trash_2}/>"Clear the board"
    </menus.MenuItem>
  </menus.Menu>
  if @is_restoring { <RestoreDialog on.close={@is_restoring = false}/> }
}

pub fn load_sample() {
  if desk.sample_week() is some(sample) { replace_board(sample, "Replace") }
}

action replace_board(spa: Spa, verb: Text) {
  skip if running

  seen = copy desk.spa
  count = seen.guests.size
  closures = seen.closures.size
  also = if closures > 0 { ", and {closures.with_noun("closure", "closures")}" } else { "" }
  detail = "This removes {count.with_noun("guest", "guests")} and their bookings{also}."
  if (count == 0 and closures == 0)
      or await dialog.confirm(
        "{verb} the board?",
        detail: detail,
        accept: verb,
        is_destructive: true,
      ) {
    desk.replace_all(seen, spa)
    selection.show_day(clock.now.day)
  }
}

fn download_backup() {
  Files.download(File([desk.backup_text()], "spa-{date_of(clock.now.day)}.json"))
}

view RestoreDialog(on.close) {
  var refusals = 0

  action restore(file: File) {
    skip if running

    text = await Files.read_text(file) else ""
    if json.try_decode<Spa>(text) is some(spa) {
      replace_board(spa, "Replace")
      await on.close()
    } else {
      @refusals += 1
    }
  }

  <dialog.Dialog aria-label="Restore a backup" on.close={on.close()}>
    <div class="stack">
      <h2>"Restore a backup"</h2>
      <label>
        "Backup file"
        // A new key empties the field, so that the same file can be chosen again.
        <input
          type="file"
          accept=".json"
          key={@refusals}
          on.change={for file in event.files { restore(file) }}
        />
      </label>
      if @refusals > 0 {
        <p class="alert danger" role="alert">
          "That file isn't a backup, or it breaks a house rule."
        </p>
      }
      <button on.click={on.close()}>"Cancel"</button>
    </div>
  </dialog.Dialog>
}
