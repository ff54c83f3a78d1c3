// The dialog that offers to print the cards that a rebooking has changed.
import icons { Icon }
import widgets/dialog
import ../desk
import ../reprints
import ./card { Card }

// An open dialog is printed in place of the page, so these are the only cards that come out.
pub view ChangedCards() {
  live cards = desk.register.flat_map(entry => {
    reprints.cards.filter(it => it.guest == entry.id).map(it => (copy entry, it.day))
  })

  if reprints.cards.is_empty() { return }

  title = "Print the cards that changed?"

  <dialog.AlertDialog class="changed-cards" aria-label={title} on.close={reprints.dismiss()}>
    <header class="row">
      <h2>{title}</h2>
      <button class="end" on.click={reprints.dismiss()}>"Close"</button>
      <button autofocus class="primary" on.click={Window.print()}>
        <Icon name={icons.printer}/>"Print {@cards.size.with_noun("card", "cards")}"
      </button>
    </header>
    <div class="day-cards">
      for (entry, day) in @cards key (entry.id, day) { <Card entry={entry} day={day}/> }
    </div>
  </dialog.AlertDialog>
}
