// The guests who are here or expected, with how far each one's package has got.
import icons { Icon }
import text_search
import ../clock
import ../desk { Entry }
import ../rules/forecast { Forecast }
import ../rules/tally { Tally, count_unstamped, package_tally }
import ../selection
import ../store
import ./guest_form { GuestForm }

pub view GuestList() {
  var search = ""
  var is_checking_in = false
  live found = desk.current.filter(
    it => text_search.contains("{it.guest.name} {it.guest.room}", @search.trim())
  )

  <section class="guest-list" aria-label="Guests">
    <button class="new-guest" on.click={(@is_checking_in, @search) = (true, "")}>
      <Icon name={icons.user_plus}/>"New guest"
    </button>
    <input type="search" aria-label="Find a guest" placeholder="Name or room" value={edit @search}/>
    <ul>
      for entry in @found { <li><GuestButton entry={entry}/></li> }
    </ul>
    if desk.current.is_empty() {
      <p class="muted">"Nobody is staying."</p>
    } else if @found.is_empty() {
      <p class="muted">"No guest has that name or room."</p>
    }
  </section>
  if @is_checking_in {
    <GuestForm key="new" entry={none} on.close={@is_checking_in = false}/>
  }
}

view GuestButton(entry: Entry) {
  live tally = package_tally(store.spa, entry.id)
  live unstamped = count_unstamped(store.spa, entry.id, clock.now)
  live left_over = Forecast(store.spa, entry.id, clock.now).left_over()

  <button
    class="plain guest"
    aria-pressed={entry.id == selection.entry?.id}
    on.click={selection.show_guest(entry.id)}
  >
    <strong>{entry.guest.name}</strong>
    <small>{entry.guest.room}</small>
    <Pips tally={@tally}/>
    if @left_over > 0 {
      <small class="need bad">"{@left_over} won't fit"</small>
    }
    if @unstamped > 0 {
      <small class="need">"{@unstamped} unstamped"</small>
    } else if @left_over == 0 and @tally.unplaced > 0 {
      <small class="need">"{@tally.unplaced} to place"</small>
    }
  </button>
}

// A dot for each treatment that was bought.
pub view Pips(tally: Tally) {
  <span
    class="pips"
    role="img"
    aria-label="{tally.used} used, {tally.booked} booked, {tally.unplaced} unplaced"
  >
    for i in 0..tally.used key i { <i class="pip used"></i> }
    for i in 0..tally.booked key i { <i class="pip booked"></i> }
    for i in 0..tally.unplaced key i { <i class="pip unplaced"></i> }
  </span>
}
