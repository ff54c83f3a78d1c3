// Every guest's package in figures, including those who have left.
import fields
import time
import extra/data_table { column }
import widgets/dialog
import ../clock
import ../desk { Entry }
import ../messages
import ../rules/booking { GuestId }
import ../rules/tally { package_tally }
import ../selection
import ../store
import ../words { date_of, stay_text }

data Line {
  id: GuestId,
  name: Text,
  room: Text,
  package: Text,
  arrival: time.Date,
  stay: Text,
  status: Text,
  used: Int,
  booked: Int,
  unplaced: Int,
  bought: Int,
}

pub Line is fields.Fields

fn line_for(entry: Entry) -> Line {
  (guest, tally) = (entry.guest, package_tally(store.spa, entry.id))
  today = clock.now.day
  Line {
    id: entry.id,
    name: guest.name,
    room: guest.room,
    package: guest.package.label,
    arrival: date_of(guest.stay.first_day),
    stay: stay_text(guest.stay),
    status: if guest.stay.has(today) {
      "Staying"
    } else if today < guest.stay.first_day {
      "Expected"
    } else {
      "Left"
    },
    used: tally.used,
    booked: tally.booked,
    unplaced: tally.unplaced,
    bought: guest.package.size(),
  }
}

pub view Ledger() {
  live lines = desk.register.map(entry => line_for(entry))
  live departed = desk.register.filter(it => it.guest.stay.last_day() < clock.now.day)
  live columns = [
    column("name", "Guest"),
    column("room", "Room"),
    column("package", "Package"),
    column("arrival", "Stay", also_shows: ["stay"]),
    column("status", "Status"),
    column("used", "Used", numeric: true, searchable: false),
    column("booked", "Booked", numeric: true, searchable: false),
    column("unplaced", "Unplaced", numeric: true, searchable: false),
    column("bought", "Bought", numeric: true, searchable: false),
  ]
  live table = data_table.table(@lines, line => "{line.id}", @columns)

  <div class="stack reading">
    <div class="row">
      <h2>"Guests and their packages"</h2>
      <data_table.Search table={@table} class="end"/>
      if not @departed.is_empty() {
        <button on.click={forget(@departed)}>"Forget those who have left"</button>
      }
    </div>
    <div class="panel stack">
      <data_table.Table table={@table} label="Packages" empty="No guests yet.">
        view cell(line, field) {
          match field {
            "name" => <button class="link" on.click={show_on_board(line.id)}>{line.name}</button>
            "arrival" => "{line.stay}"
            else => "{@table.cell_text(line, field)}"
          }
        }
      </data_table.Table>
      <data_table.Footer table={@table}/>
    </div>
  </div>
}

fn show_on_board(id: GuestId) {
  selection.show_guest(id)
  selection.show_screen(:board)
}

action forget(entries: List<Entry>) {
  skip if running

  question = "Forget {entries.size.with_noun("guest", "guests")}?"
  if await dialog.confirm(
    question,
    detail: "Their past bookings go too.",
    accept: "Forget",
    is_destructive: true,
  ) {
    desk.remove_guests(entries) catch objection { messages.refuse(objection) }
  }
}
