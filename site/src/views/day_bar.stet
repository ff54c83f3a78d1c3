import icons { Icon }
import ../clock
import ../selection
import ../words { long_day }

// The day that's shown, with the buttons that change it.
pub view DayBar(children: view()) {
  <div class="row day-bar">
    <button
      class="icon ghost"
      aria-label="Previous day"
      on.click={selection.show_day(selection.day - 1)}
    >
      <Icon name={icons.chevron_left}/>
    </button>
    <button
      class="icon ghost"
      aria-label="Next day"
      on.click={selection.show_day(selection.day + 1)}
    >
      <Icon name={icons.chevron_right}/>
    </button>
    <h2>{long_day(selection.day)}</h2>
    if selection.day == clock.now.day {
      <span class="badge primary">"Today"</span>
    } else {
      <button class="small" on.click={selection.show_day(clock.now.day)}>"Back to today"</button>
    }
    children()
  </div>
}
