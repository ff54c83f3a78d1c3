// Every closure, to change or remove.
import fields
import icons { Icon }
import locale
import time
import extra/data_table { column }
import ../desk
import ../messages
import ../rules/closure { Closure, every_weekday }
import ../store
import ../words { date_of, span_text }
import ./closure_form { ClosureForm }

// `position` is the closure's, among the board's.
data Line {
  position: Int,
  place: Text,
  reason: Text,
  first_day: time.Date,
  days: Text,
  weekdays: Text,
  hours: Text,
}

pub Line is fields.Fields

fn line_for(position: Int, closure: Closure) -> Line {
  weekdays = every_weekday.filter(it => closure.weekdays.has(it))
  Line {
    position,
    place: closure.place.label,
    reason: closure.reason,
    first_day: date_of(closure.first_day),
    days: days_text(closure),
    weekdays: if weekdays == every_weekday {
      "Every day"
    } else {
      weekdays.map(it => locale.weekday_name(it, short: true)).join(", ")
    },
    hours: span_text(closure.hours.from, closure.hours.to),
  }
}

fn days_text(closure: Closure) -> Text {
  first = locale.date(date_of(closure.first_day), :medium)
  last_day = closure.last_day else return "From {first}"
  if last_day == closure.first_day { return first }
  "{first} – {locale.date(date_of(last_day), :medium)}"
}

pub view ClosureList() {
  var is_adding = false
  var changing: Closure? = none
  live closures = store.spa.closures
  live lines = List.filled_by(@closures.size, i => line_for(i, @closures[i]))
  live columns = [
    column("place", "Place"),
    column("reason", "Reason"),
    column("first_day", "Days", also_shows: ["days"]),
    column("weekdays", "Weekdays", sortable: false),
    column("hours", "Hours"),
    data_table.actions_column("Change or remove", width: 104),
  ]
  live table = data_table.table(@lines, line => "{line.position}", @columns)

  <div class="stack reading">
    <div class="row">
      <h2>"Closed places"</h2>
      <button class="primary end" on.click={@is_adding = true}>
        <Icon name={icons.door_closed}/>"Close a place"
      </button>
    </div>
    <div class="panel stack">
      <data_table.Table table={@table} label="Closures" empty="Every place is open all day.">
        view cell(line, field) {
          match field {
            "first_day" => "{line.days}"
            "actions" => {
              closure = @closures.get(line.position) else return
              <Actions closure={closure} on.edit={@changing = copy closure}/>
            }
            else => "{@table.cell_text(line, field)}"
          }
        }
      </data_table.Table>
      <data_table.Footer table={@table}/>
    </div>
  </div>
  if @is_adding {
    <ClosureForm key="new" seen={none} on.close={@is_adding = false}/>
  }
  if @changing is not none {
    <ClosureForm key={@changing} seen={@changing} on.close={@changing = none}/>
  }
}

view Actions(closure: Closure, on.edit) {
  name = "{closure.place.label}'s closure for {closure.reason}"

  <span class="closure-actions">
    <button
      class="icon ghost small"
      aria-label="Change {name}"
      data-tip="Change"
      on.click={on.edit()}
    >
      <Icon name={icons.pencil}/>
    </button>
    <button
      class="icon ghost small"
      aria-label="Remove {name}"
      data-tip="Remove"
      data-removes-row=""
      on.click={remove(closure, name)}
    >
      <Icon name={icons.trash_2}/>
    </button>
  </span>
}

fn remove(closure: Closure, name: Str) {
  desk.remove_closure(closure) catch objection { return messages.refuse(objection) }
  messages.announce("Removed {name}. Undo brings it back.")
}
