// A booking board for the bath house of a thermal hotel.
import browser
import icons { Icon }
import site
import widgets/dialog
import widgets/shortcuts
import widgets/tabs
import widgets/toasts
import widgets/tooltips
import ./clock
import ./desk
import ./hand
import ./history
import ./messages
import ./presses
import ./question
import ./rules/fit
import ./rules/forecast
import ./rules/missed
import ./rules/rebooking
import ./rules/slots
import ./rules/spa
import ./sample
import ./selection { Screen }
import ./store
import ./views/board_menu { BoardMenu }
import ./views/card { CardsScreen }
import ./views/carry
import ./views/changed_cards { ChangedCards }
import ./views/closure_list { ClosureList }
import ./views/house_rules { HouseRules }
import ./views/ledger { Ledger }
import ./views/rebooking_question { RebookingQuestion }
import ./views/workspace { Workspace }
import ./welcome

// The released page works from any folder.
const config = site.Config { base: "./" }

// A slot is judged by the time now, and not by the last tick of a tab that may have slept.
claim before slots.take_slot(_, _, _, now) { clock.read_clock() returned now }

// So are a plan and a stamp, except in the sample week, which begins with that guest and has a
// past.
claim before forecast.plan_the_rest(_, _, _, now) {
  clock.read_clock() returned now or sample.add_half_planned_guest called
}

claim before spa.Spa.set_used(_, _, _, now) {
  clock.read_clock() returned now or sample.add_half_planned_guest called
}

// Nothing is booked or moved in any other way.
claim never uses spa.Spa.book except [
  slots.take_slot,
  forecast.plan_the_rest,
  rebooking.rebook,
  sample.sample_spa,
]

claim never uses spa.Spa.move except [slots.take_slot]

// Whether a treatment has started is judged by the time now when it's returned too.
claim before spa.Spa.return_to_package(_, _, now) { clock.read_clock() returned now }

// It counts as missed only after a yes to the question about that very treatment.
claim before missed.Missed.add(_, booking) {
  question.ask_if_missed(booking) returned true and dialog.confirm returned true
}

// A rebooking goes by the time now, and by no list but one that has had a yes.
claim before rebooking.amend(_, _, agreed, now) {
  clock.read_clock() returned now
    and (agreed.is_empty() or question.ask_to_rebook(agreed) returned true)
}

claim never uses spa.Spa.make_way except [rebooking.amend, fit.fit_if_changed]

// Only these save, and none writes over work of another tab's that this one hasn't seen.
claim never uses Storage.set except [store.save, store.move_earlier_board, store.replace_unreadable]

// Nothing is saved over a board that can't be read, except after a yes to the question about that.
claim before store.save(_) { store.find_unreadable() returned none }

claim before store.replace_unreadable(text, _) {
  store.find_unreadable() returned some(text)
    and board_menu.ask_to_lose_unreadable returned true
    and dialog.confirm returned true
}

// A change is confirmed only by `announce`, which says if it isn't saved. The others give refusals.
claim never uses toasts.show except [
  messages.announce,
  messages.refuse,
  welcome.sample_week,
  carry.release,
]

type Command = undo | redo | put_down

fn commands() -> List<shortcuts.Command<Command>> {
  [
    shortcuts.Command { id: Command.undo, label: "Undo", keys: "mod+z" },
    shortcuts.Command { id: Command.redo, label: "Redo", keys: "mod+shift+z" },
    shortcuts.Command { id: Command.put_down, label: "Put the treatment down", keys: "escape" },
  ]
}

fn run(command: Command) {
  match command {
    :undo => retrace(:undo)
    :redo => retrace(:redo)
    :put_down => hand.put_down()
  }
}

fn retrace(direction: history.Direction) {
  desk.retrace(direction) catch objection { messages.refuse(objection) }
}

view Page() {
  var listener = shortcuts.Listener()

  <div
    class="app"
    on.mount={presses.drop_stray_presses(element)}
    on.keydown={if @listener.press(event, commands()) is some(command) { run(command) }}
  >
    <Masthead/>
    <main>
      if store.status is :unreadable(_) {
        <p class="alert danger" role="alert">
          "The saved board couldn't be read. Download a backup from the ⋯ menu to keep it, and then restore an earlier one or start again."
        </p>
      }
      if store.status.has_unsaved_changes() {
        <p class="alert danger unsaved" role="alert">
          "Your changes couldn't be saved on this device. Work in this tab alone until they're saved. Download a backup from the ⋯ menu before you close or reload the page."
        </p>
      }
      <tabs.Panel id="screens">
        match selection.screen {
          :board => <Workspace/>
          :cards => <CardsScreen/>
          :guests => <Ledger/>
          :closures => <ClosureList/>
          :rules => <HouseRules/>
        }
      </tabs.Panel>
    </main>
    <RebookingQuestion/>
    <ChangedCards/>
    <dialog.ConfirmDialog/>
    <toasts.ToastList/>
    <tooltips.Tooltips/>
  </div>
}

view Masthead() {
  <header class="masthead">
    <h1><Icon name={icons.waves}/>"Spa Treatment Cards"</h1>
    <tabs.Tabs
      id="screens"
      aria-label="Screens"
      items={Screen.all}
      selected={selection.screen}
      on.select={selection.show_screen(value)}
    >
      view label(screen) { {screen.label} }
    </tabs.Tabs>
    <div class="row tools">
      <button
        class="icon ghost"
        aria-label="Undo"
        data-tip="Undo"
        disabled={not history.can_undo}
        on.click={run(:undo)}
      >
        <Icon name={icons.undo_2}/>
      </button>
      <button
        class="icon ghost"
        aria-label="Redo"
        data-tip="Redo"
        disabled={not history.can_redo}
        on.click={run(:redo)}
      >
        <Icon name={icons.redo_2}/>
      </button>
      <BoardMenu/>
    </div>
  </header>
}
