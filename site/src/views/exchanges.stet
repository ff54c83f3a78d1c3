// A guest's exchanges, each of which can be taken back, and the dialog that makes one.
import icons { Icon }
import widgets/dialog
import ../clock
import ../desk { Entry }
import ../fit_words { outlook_text }
import ../messages
import ../reasons { reason }
import ../rules/exchange { Exchange }
import ../rules/fit { Fit, fit_if_exchanged }
import ../rules/house { Treatment }
import ../rules/tally { tally }
import ../selection
import ../store
import ./forms { FitNote }

// The guest as they were when the form was opened, and the kinds that they then had unplaced.
data Subject { seen: Entry, unplaced: List<Treatment> }

pub view Exchanges(entry: Entry) {
  var subject: Subject? = none
  live unplaced = Treatment.all.filter(it => tally(store.spa, entry.id, it).unplaced > 0)

  fn open() {
    selection.show_guest(entry.id)
    @subject = Subject { seen: entry, unplaced: @unplaced }
  }

  <div class="exchanges" tabindex="-1">
    if not entry.guest.exchanges.is_empty() {
      <ol aria-label="Exchanges">
        for position, exchange in entry.guest.exchanges key position {
          line = "{exchange.gave.label} → {exchange.got.label}"
          <li>
            <span>{line}</span>
            <button
              class="ghost small"
              aria-label="Take back {line}"
              data-removes-row=""
              on.click={take_back(entry, position)}
            >
              "Take back"
            </button>
          </li>
        }
      </ol>
    }
    if not @unplaced.is_empty() {
      <button class="ghost small" on.click={open()}>
        <Icon name={icons.arrow_left_right}/>"Exchange a treatment"
      </button>
    }
  </div>
  if @subject is some(it) {
    <ExchangeForm
      key={it.seen.id}
      seen={it.seen}
      unplaced={it.unplaced}
      on.close={@subject = none}
    />
  }
}

fn take_back(seen: Entry, position: Size) {
  desk.take_back_exchange(seen, position) catch objection { messages.refuse(objection) }
}

view ExchangeForm(seen: Entry, unplaced: [Treatment], on.close) {
  var exchange = giving_up(unplaced[0], none)
  var problem: Text? = none

  // There's none once another tab has ruled the exchange out, and Save then says why.
  live outlook: Fit? = some(
    fit_if_exchanged(store.spa, seen.id, seen.guest, @exchange, clock.now)
  ) catch _ {
    none
  }

  fn save() {
    desk.exchange(seen, @exchange) catch objection {
      @problem = reason(objection)
      return
    }

    on.close()
  }

  <dialog.AlertDialog class="exchange-form" aria-label="Exchange a treatment" on.close={on.close()}>
    <form on.submit={save()} on.input={@problem = none}>
      <h2>"Exchange a treatment for {seen.guest.name}"</h2>
      <div class="fields">
        <label>
          "Give up"
          <select
            autofocus
            value={@exchange.gave}
            on.change={@exchange = giving_up(value, @exchange.got)}
          >
            for it in unplaced { <option value={it.name}>{it.label}</option> }
          </select>
        </label>
        <label>
          "Get"
          <select value={@exchange.got} on.change={@exchange = giving_up(@exchange.gave, value)}>
            for it in other_than(@exchange.gave) { <option value={it.name}>{it.label}</option> }
          </select>
        </label>
      </div>
      if @problem is some(message) {
        <p class="alert danger" role="alert">{message}</p>
      } else if @outlook is some(fit) {
        <FitNote fit={fit} text={outlook_text(fit)}/>
      }
      <footer>
        <button type="button" on.click={on.close()}>"Cancel"</button>
        <button class="primary">"Save"</button>
      </footer>
    </form>
  </dialog.AlertDialog>
}

fn other_than(gave: Treatment) -> List<Treatment> { Treatment.all.filter(it => it != gave) }

// It's for the kind that's wanted, unless that's the one that's given up.
fn giving_up(gave: Treatment, wanted: Treatment?) -> Exchange {
  others = other_than(gave)
  Exchange { gave, got: others.first_where(it => it == wanted) else others[0] }
}
