// A booking board for the bath house of a thermal hotel.
import icons { Icon }
import widgets/tooltips
import ./selection
import ./views/board { Board }
import ./views/day_bar { DayBar }
import ./views/guest_list { GuestList }
import ./views/package_panel { PackagePanel }

view Page() {
  <div class="app">
    <header class="masthead">
      <h1><Icon name={icons.waves}/>"Spa Treatment Cards"</h1>
    </header>
    <main class="workspace">
      <GuestList/>
      <section class="day" aria-label="Booking board">
        <DayBar/>
        <Board/>
      </section>
      if selection.entry is some(entry) { <aside><PackagePanel entry={entry}/></aside> }
    </main>
    <tooltips.Tooltips/>
  </div>
}
