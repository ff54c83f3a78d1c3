// A booking board for the bath house of a thermal hotel.
import icons { Icon }
import widgets/tooltips
import ./views/board { Board }
import ./views/day_bar { DayBar }

view Page() {
  <div class="app">
    <header class="masthead">
      <h1><Icon name={icons.waves}/>"Spa Treatment Cards"</h1>
    </header>
    <main class="workspace">
      <section class="day" aria-label="Booking board">
        <DayBar/>
        <Board/>
      </section>
    </main>
    <tooltips.Tooltips/>
  </div>
}
