// The dialog that lists what a closure or an absence would move or return, and asks.
import fields
import extra/data_table { column }
import widgets/dialog
import ../question
import ../rules/amendment { Move }
import ../rules/booking { Booking }
import ../words { dated_weekday, time_text }

// A new list gets a new dialog, so that a double press of Yes can't accept it unread.
pub view RebookingQuestion() {
  if question.open is some(it) {
    <Asking key={it.round} moves={it.moves} is_again={it.round > 1}/>
  }
}

data Line {
  position: Int,
  guest: Text,
  room: Text,
  treatment: Text,
  old_slot: Text,
  new_slot: Text,
}

pub Line is fields.Fields

fn line_for(position: Int, move: Move) -> Line {
  Line {
    position,
    guest: move.name,
    room: move.room,
    treatment: move.from.treatment.label,
    old_slot: dated_slot(move.from),
    new_slot: move.to.map(it => dated_slot(it)) else "Back to the package",
  }
}

// A closure can reach over many weeks, so a weekday alone won't do.
fn dated_slot(booking: Booking) -> Text {
  "{dated_weekday(booking.day)}, {time_text(booking.start)}, {booking.place.label}"
}

view Asking(moves: List<Move>, is_again: Bool) {
  live lines = List.filled_by(moves.size, i => line_for(i, moves[i]))
  live columns = [
    column("guest", "Guest"),
    column("room", "Room", width: 80),
    column("treatment", "Treatment", width: 128),
    column("old_slot", "Old slot", sortable: false, width: 216),
    column("new_slot", "New slot", sortable: false, width: 216),
  ]
  live table = data_table.table(@lines, line => "{line.position}", @columns, is_paged: false)

  title = "Change {moves.size.with_noun("booking", "bookings")}?"

  <dialog.AlertDialog class="rebooking" aria-label={title} on.close={question.reply(false)}>
    <div class="stack">
      <h2>{title}</h2>
      if is_again {
        <p class="alert warning" role="alert">
          "The list was out of date, so nothing has changed. This is the new one."
        </p>
      }
      <data_table.Table table={@table} label="Bookings that would change"/>
      <footer class="row">
        <button autofocus on.click={question.reply(false)}>"No"</button>
        <button class="primary" on.click={question.reply(true)}>"Yes"</button>
      </footer>
    </div>
  </dialog.AlertDialog>
}
