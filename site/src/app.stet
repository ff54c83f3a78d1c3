// A booking board for the bath house of a thermal hotel.
import icons { Icon }
import widgets/dialog
import widgets/shortcuts
import widgets/toasts
import widgets/tooltips
import ./desk
import ./hand
import ./selection
import ./views/board { Board }
import ./views/day_bar { DayBar }
import ./views/guest_list { GuestList }
import ./views/open_slots { HandBar }
import ./views/package_panel { PackagePanel }
import ./views/stay_strip { StayStrip }

type Command = undo | redo | put_down

const commands = [
  shortcuts.Command { id: Command.undo, label: "Undo", keys: "mod+z" },
  shortcuts.Command { id: Command.redo, label: "Redo", keys: "mod+shift+z" },
  shortcuts.Command { id: Command.put_down, label: "Put the treatment down", keys: "escape" },
]

fn run(command: Command) {
  match command {
    :undo => desk.undo_change()
    :redo => desk.redo_change()
    :put_down => hand.put_down()
  }
}

view Page() {
  var listener = shortcuts.Listener()

  <div
    class="app"
    on.keydown={if @listener.press(event, commands) is some(command) { run(command) }}
  >
    <header class="masthead">
      <h1><Icon name={icons.waves}/>"Spa Treatment Cards"</h1>
      <div class="row tools">
        <button
          class="icon ghost"
          aria-label="Undo"
          data-tip="Undo"
          disabled={not desk.can_undo}
          on.click={run(:undo)}
        >
          <Icon name={icons.undo_2}/>
        </button>
        <button
          class="icon ghost"
          aria-label="Redo"
          data-tip="Redo"
          disabled={not desk.can_redo}
          on.click={run(:redo)}
        >
          <Icon name={icons.redo_2}/>
        </button>
      </div>
    </header>
    <main class="workspace">
      <GuestList/>
      <section class="day" aria-label="Booking board">
        <DayBar/>
        if selection.entry is some(entry) { <StayStrip entry={entry}/> }
        <HandBar/>
        <Board/>
      </section>
      if selection.entry is some(entry) { <aside><PackagePanel entry={entry}/></aside> }
    </main>
    <dialog.ConfirmDialog/>
    <toasts.ToastList/>
    <tooltips.Tooltips/>
  </div>
}
