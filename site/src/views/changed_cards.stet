// The dialog that offers to print the cards that a rebooking has changed.
import icons { Icon }
import widgets/dialog
import ../desk
import ./card { Card }

// An open dialog is printed in place of the page, so these are the only cards that come out.
pub view ChangedCards() {
  live cards = desk.register.flat_map(entry => {
    desk.changed_cards.filter(it => it.guest == entry.id).map(it => (copy entry, it.day))
  })

  if desk.changed_cards.is_empty() { return }

  title = "Print the cards that changed?"

  <dialog.AlertDialog
    class="changed-cards"
    aria-label={title}
    on.close={desk.forget_changed_cards()}
  >
    <header class="row">
      <h2>{title}</h2>
      <button class="end" on.click={desk.forget_changed_cards()}>"Close"</button>
      <button autofocus class="primary" on.click={Window.print()}>
        <Icon name={icons.printer}/>"Print {@cards.size.with_noun("card", "cards")}"
      </button>
    </header>
    <div class="day-cards">
      for (entry, day) in @cards key (entry.id, day) { <Card entry={entry} day={day}/> }
    </div>
  </dialog.AlertDialog>
}
