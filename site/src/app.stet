// A booking board for the bath house of a thermal hotel.
import icons { Icon }
import widgets/dialog
import widgets/toasts
import widgets/tooltips
import ./hand
import ./selection
import ./views/board { Board }
import ./views/day_bar { DayBar }
import ./views/guest_list { GuestList }
import ./views/open_slots { HandBar }
import ./views/package_panel { PackagePanel }
import ./views/stay_strip { StayStrip }

view Page() {
  <div class="app" on.keydown.escape={hand.put_down()}>
    <header class="masthead">
      <h1><Icon name={icons.waves}/>"Spa Treatment Cards"</h1>
    </header>
    <main class="workspace">
      <GuestList/>
      <section class="day" aria-label="Booking board">
        <DayBar/>
        if selection.entry is some(entry) { <StayStrip entry={entry}/> }
        <HandBar/>
        <Board/>
      </section>
      if selection.entry is some(entry) { <aside><PackagePanel entry={entry}/></aside> }
    </main>
    <dialog.ConfirmDialog/>
    <toasts.ToastList/>
    <tooltips.Tooltips/>
  </div>
}
