// The main screen: the guests, the day's board, and the chosen guest's package and card.
import ../selection
import ./board { Board }
import ./board_menu { load_sample }
import ./card { CardPanel }
import ./carry
import ./day_bar { DayBar }
import ./guest_list { GuestList }
import ./open_slots { HandBar }
import ./package_panel { PackagePanel }
import ./stay_strip { StayStrip }

pub view Workspace() {
  <div class="workspace" on.touchmove={if carry.is_lifted { event.prevent_default() }}>
    <GuestList/>
    if selection.entry is some(entry) {
      <PackagePanel key={entry.id} entry={entry}/>
    } else {
      <NoGuests/>
    }
    <section class="day" aria-label="Booking board">
      <DayBar/>
      if selection.entry is some(entry) {
        <StayStrip entry={entry}/>
        <HandBar/>
      }
      <Board/>
    </section>
    if selection.entry is some(entry) { <CardPanel entry={entry}/> }
    <carry.Carried/>
  </div>
}

view NoGuests() {
  <section class="panel package">
    <h2>"The baths are quiet"</h2>
    <p class="muted">
      "Press New guest to sell a package, and its treatments will be here to place."
    </p>
    <button on.click={load_sample()}>"Try a sample week"</button>
  </section>
}
