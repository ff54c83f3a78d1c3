// The house's rules for people to read. Its figures come from the same tables as the board's.
import fields
import icons { Icon }
import extra/data_table { column }
import ../rules/house {
  Treatment, closing_time, cooling_minutes, max_hot_per_day, max_per_day, opening_time,
}
import ../rules/rebooking { notice_minutes }
import ../words { name_of, time_text }
import ./treatment_icon { TreatmentIcon }

pub view HouseRules() {
  <div class="stack reading">
    <h2>"The rules of the house"</h2>
    <ul class="house-rules">
      <Rule icon={icons.bath} title="Soak before massage">
        "A massage comes after a soak on the same day. The soaks are {names(it => it.is_soak())}."
      </Rule>
      <Rule icon={icons.bed} title="Rest holds the guest">
        "Nothing is booked for a guest who's resting. Their room doesn't wait for them: once it's clean, it takes the next guest."
      </Rule>
      <Rule icon={icons.sparkles} title="Cleaning holds the room">
        "Nobody goes in while a place is cleaned. The guest doesn't wait for it: once they've rested, they're free."
      </Rule>
      <Rule icon={icons.flame} title="Go easy on the heat">
        "At most {max_hot_per_day} hot treatments a day, with {cooling_minutes / 60} hours between them. The hot ones are {names(it => it.is_hot())}."
      </Rule>
      <Rule icon={icons.calendar_days} title="Spread the cure">
        "At most {max_per_day} treatments a day, and none twice. There's a clear day between {names(it => it.days_apart > 1, last_joint: ", and between ")}."
      </Rule>
      <Rule icon={icons.clock} title="Keep the hours">
        "The baths open at {time_text(opening_time)}. Treatments, rests and cleaning are all over by {time_text(closing_time)}."
      </Rule>
      <Rule icon={icons.door_closed} title="A closure holds the room">
        "No treatment or cleaning runs into a closure, though a guest may rest through one. Close a place under Closures, with a reason, its days and weekdays, and the hours. A booking may end just as a closure begins, or begin as it ends."
      </Rule>
      <Rule icon={icons.footprints} title="An absence holds the guest">
        "No treatment or rest comes before a guest arrives, after they leave or during an outing, though the cleaning may. The guest form has the times to arrive and leave, and outings are under the guest's package."
      </Rule>
      <Rule icon={icons.calendar_sync} title="What's in the way is rebooked">
        "It keeps its time if another place is free. Otherwise it takes the nearest open slot that's at least {notice_minutes} minutes off, or returns to its package, and so does a massage that loses its soak. You see the list first. If one is used or has started, the change is refused."
      </Rule>
      <Rule icon={icons.arrow_left_right} title="One treatment for another">
        "Exchange a treatment, under the guest's package, gives up an unplaced one for any other kind. No booking changes, and the package keeps its name. The form says whether the rest would fit, and you can save it either way."
      </Rule>
      <Rule icon={icons.list_checks} title="An exchange keeps the rules">
        "What's got is placed, planned, rebooked and stamped like any other. So a guest with more massages than soaks has too few soaks, however long they stay. Exchanges are kept through a change of package, which is refused if it has too little for them."
      </Rule>
      <Rule icon={icons.undo_2} title="Taking an exchange back">
        "Take back gives the guest the first treatment again in place of the second. They need an unplaced one of that second kind, so return a booking to the package first if they have none. A used one can't be given back."
      </Rule>
    </ul>
    <div class="panel"><Timings/></div>
  </div>
}

fn names(is_wanted: fn(Treatment) -> Bool, last_joint: Str = " and ") -> Text {
  plurals = Treatment.all.filter(is_wanted).map(it => "{name_of(it)}s")
  last = plurals.last() else return "none"
  "{plurals[..plurals.size - 1].join(", ")}{last_joint}{last}"
}

view Rule(icon: icons.Drawing, title: Str, children: view()) {
  <li class="panel"><h3><Icon name={icon}/>{title}</h3><p>children()</p></li>
}

data Timing { treatment: Treatment, minutes: Int, rest: Int, cleaning: Int, places: Text }

pub Timing is fields.Fields

view Timings() {
  live timings = Treatment.all.map(it => Timing {
    treatment: it,
    minutes: it.minutes,
    rest: it.rest,
    cleaning: it.cleaning,
    places: it.places().map(place => place.label).join(", "),
  })

  live columns = [
    column("treatment", "Treatment", sortable: false),
    column("places", "Where, or with whom", sortable: false),
    column("minutes", "Minutes", numeric: true),
    column("rest", "Rest", numeric: true),
    column("cleaning", "Cleaning", numeric: true),
  ]
  live table = data_table.table(@timings, it => it.treatment.name, @columns)

  <data_table.Table table={@table} label="Treatments">
    view cell(timing, field) {
      if field == "treatment" {
        <span class="row">
          <span class="chips">
            <span data-treatment={timing.treatment.name}>
              <TreatmentIcon treatment={timing.treatment}/>
            </span>
          </span>
          {timing.treatment.label}
        </span>
      } else {
        "{@table.cell_text(timing, field)}"
      }
    }
  </data_table.Table>
}
