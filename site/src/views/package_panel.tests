import test_tabs { BrowserTab, css, wait }
import ../pages { choose_guest, guest_day, hint, open_spa, open_with, outlook, pick, sum }
import ../rules/booking { Now }
import ../rules/fixtures {
  anna_with_mud_for, at, closed, fill_mud_room, guest_with, monday, outing, spa_of, spa_with,
}
import ../rules/guest { Guest }
import ../rules/house { Place }
import ../rules/spa { Spa }

with test_tabs

test "the package is counted for the chosen guest alone" {
  tab = open_with([
    at(10_00, :mud, :heviz),
    at(9_00, :herbal, :sisi, day: 1),
    at(13_00, :mud, :heviz, guest: 2),
  ])
  expect tab.is_visible("Room 12 · Classic cure · Mar 1 – Mar 5")
  expect sum(tab) == "0 2 8 10"
  expect tab.count(css(".ticket[data-treatment=mud] .pip.booked")) == 1
  expect tab.count(css(".ticket[data-treatment=mud] .pip.unplaced")) == 2
  expect tab.texts(css(".need")) == ["8 to place", "3 to place"]
  choose_guest(tab, "Béla Papp")
  expect sum(tab) == "0 1 3 4"
}

test "a warning comes by itself when the day's last mud slot passes" {
  set_time_limit(120s)

  tab = open_with([])
  wait(390m)
  expect tab.is_visible(
    "The rest still fits in the stay. 1 other guest has treatments still to place in these days."
  )
  wait(61s)
  expect tab.is_visible("Too few days: 1 treatment won't fit.")
  expect tab.texts(css(".need")) == ["1 won't fit", "4 to place"]
}

test "other guests are mentioned only while both they and this one have treatments to place" {
  tab = open_with([])
  for target in ["Plan the rest", "Early, from about 08:00"] { tab.click(target) }
  expect outlook(tab) == "The whole package is placed."
  choose_guest(tab, "Béla Papp")
  expect outlook(tab) == "The rest still fits in the stay."
}

test "a guest is found by room, or by name without its accents" {
  tab = open_with([])
  tab.type("Find a guest", each("bela", "7"))
  expect tab.texts(css(".guest strong")) == ["Béla Papp"]
  tab.type("Find a guest", "zz")
  expect tab.is_visible("No guest has that name or room.")
}

test "the rest is planned around what's booked, as one step" {
  tab = open_with([at(10_00, :mud, :heviz)])
  tab.click("Plan the rest")
  tab.click("Afternoon, from about 13:00")
  expect tab.is_visible("Booked 9 treatments over the stay.") and sum(tab) == "0 10 0 10"
  expect tab.is_visible("The whole package is placed.") and not tab.is_visible("Plan the rest")
  expect guest_day(tab)[..2] == ["Mud pack 10:00", "Thermal bath 13:00"]
  expect tab.is_disabled("Place a mud pack, 0 left")
  tab.click("Undo")
  expect sum(tab) == "0 1 9 10"
}

test "what won't fit stays unplaced" {
  tab = open_with([at(10_00, :mud, :heviz, day: 1)])
  tab.click("Plan the rest")
  tab.click("Early, from about 08:00")
  expect sum(tab) == "0 9 1 10" and tab.is_visible("Too few days: 1 treatment won't fit.")
  expect guest_day(tab)[0] == "Thermal bath 09:00"
}

test "picking a treatment that has no slot today turns to a day that suits it" {
  tab = open_with([at(10_00, :mud, :heviz)])
  pick(tab, :mud)
  expect tab.texts(css(".day-bar h2")) == ["Wednesday, March 3, 2027"]
}

test "a treatment that's over is pointed out until it's stamped" {
  tab = open_with([at(8_30, :mud, :heviz), at(8_45, :thermal, :sisi, guest: 2)])
  expect tab.texts(css(".need")) == ["1 unstamped", "3 to place"]
  tab.click("Stamp Anna Tóth's mud pack as used")
  expect tab.texts(css(".need")) == ["9 to place", "3 to place"]
}

test "a missed treatment is pointed out whatever else its guest needs" {
  missed = at(8_00, :thermal, :sisi)
  rest = [at(11_00, :massage, :ilona), at(13_00, :mud, :heviz), at(9_00, :herbal, :sisi, day: 1)]
  cases: List<(Spa, List<Text>)> = [
    (spa_with(:weekend, 2, [missed] + rest), ["1 unstamped"]),
    (spa_with(:weekend, 2, [missed]), ["1 unstamped"]),
    (spa_with(:weekend, 1, [missed]), ["1 won't fit", "1 unstamped"]),
    (spa_with(:weekend, 1), ["1 won't fit"]),
  ]
  (spa, notes) = cases[each(0..cases.size)]
  expect open_spa(spa).texts(css(".need")) == notes
}

test "it passes over a day that's open but would cost a treatment" {
  set_time_limit(120s)

  // Tuesday is the only day left for the mud, and has room for just one more hot treatment.
  var spa = spa_with(:weekend, 3, [at(8_00, :thermal, :sisi, day: 1)])
  fill_mud_room(edit spa, 2)

  tab = open_spa(spa)
  wait(8h)
  pick(tab, :herbal)
  expect tab.texts(css(".stay-day small")) == ["no slots", "1 won't fit", "open"]
  expect tab.texts(css(".day-bar h2")) == ["Wednesday, March 3, 2027"]
}

test "too few soaks comes ahead of the other causes, wherever one is given" {
  set_time_limit(120s)

  var spa = spa_of(anna_with_mud_for(:massage, 2))
  for place in [Place.ilona, :bence] {
    for day in 0..2 { spa.set_closure(none, closed(place, 8_00, 17_00, day: day)) }
  }

  tab = open_spa(spa)
  expect outlook(tab) == "Too few soaks: 2 treatments won't fit."
  pick(tab, :mud)
  expect hint(tab) == "Too few soaks: no slot lets the whole package fit."
  tab.hover("Hévíz at 10:00, 2 won't fit")
  expect hint(tab) == "Mon 10:00, Hévíz. Too few soaks: 2 treatments won't fit."

  tab.click("Change guest")
  tab.type("Days", "14")
  expect tab.is_visible("Too few soaks: 1 treatment won't fit in Mar 1 – Mar 14.")
}

// A weekend guest who stays a fortnight, and has used both soaks by noon on Monday.
fn after_both_soaks() -> Spa {
  baths = [at(8_00, :thermal, :sisi), at(11_00, :herbal, :sisi)]
  var spa = spa_with(:weekend, 14, baths)
  for bath in baths {
    spa.set_used(bath, true, Now { day: monday, minute: 12 * 60 })
  }

  spa
}

test "soaks that can no longer have a massage are too few, until an exchange gives another" {
  set_time_limit(120s)

  tab = open_spa(after_both_soaks())
  wait(3h)
  expect outlook(tab) == "The rest still fits in the stay."
  for passed in [270m, 16h] {
    wait(passed)
    expect outlook(tab) == "Too few soaks: 1 treatment won't fit."
  }

  tab.click("Change guest")
  expect tab.is_visible("Too few soaks: 1 treatment won't fit in Mar 1 – Mar 14.")
  for target in ["Cancel", "Exchange a treatment"] { tab.click(target) }
  tab.type("Give up", "Mud pack")
  for (got, note) in [
    ("Weight bath", "Too few soaks: 1 treatment won't fit."),
    ("Thermal bath", "The rest still fits in the stay."),
  ] {
    tab.type("Get", got)
    expect tab.texts(css(".fit-note")) == [note]
  }

  for target in ["Save", "Plan the rest", "Early, from about 08:00"] { tab.click(target) }
  expect sum(tab) == "2 2 0 4"
}

test "soaks aren't blamed for closed therapists, or for a short stay" {
  var spa = after_both_soaks()
  for place in [Place.ilona, :bence] { spa.set_closure(none, closed(place, 8_00, 17_00)) }
  (board, cause) = each((spa, "Too few free slots"), (spa_with(:classic, 4), "Too few days"))
  tab = open_spa(board)
  wait(3h)
  expect outlook(tab) == "{cause}: 1 treatment won't fit."
}

fn move_block(tab: BrowserTab, place: Str) {
  for target in [css("[data-place={place}] .block"), "Move"] { tab.click(target) }

  // The pointer would otherwise be left on a slot.
  tab.hover(css("h1"))
}

test "soaks aren't blamed for a move that would let the rest fit" {
  set_time_limit(120s)

  // Both soaks are too late for a massage, and an outing rules out an earlier one on Monday.
  anna = Guest { ..guest_with(:weekend, 3), outings: [outing(8_00, 15_30)] }
  tab = open_spa(spa_of(anna, [at(16_00, :thermal, :sisi), at(16_00, :herbal, :margit, day: 1)]))
  expect outlook(tab) == "Too few soaks: 1 treatment won't fit."
  move_block(tab, "sisi")
  expect hint(tab) == "Every slot on this day leaves too few days for the rest of the package."
  tab.hover("Sisi at 15:30, 1 won't fit")
  expect hint(tab) == "Mon 15:30, Sisi. Too few soaks: 1 treatment won't fit."
  tab.click("Next day")
  expect hint(tab).starts_with("Choose a slot for the thermal bath.")
  tab.hover("Sisi at 10:00")
  expect hint(tab) == "Tue 10:00, Sisi. The rest of the package still fits."
}

test "soaks aren't blamed for a move that would end their shortage, though closures still block it" {
  set_time_limit(120s)

  var spa = spa_with(:weekend, 2, [at(16_00, :thermal, :sisi), at(16_00, :herbal, :margit, day: 1)])
  for place in [Place.ilona, :bence] {
    for day in 0..2 { spa.set_closure(none, closed(place, 8_00, 17_00, day: day)) }
  }

  tab = open_spa(spa)
  move_block(tab, "sisi")
  expect hint(tab) == "Every slot on this day leaves too few days for the rest of the package."
  tab.hover("Sisi at 10:00, 1 won't fit")
  expect hint(tab) == "Mon 10:00, Sisi. Leaves too few days: 1 treatment won't fit."
}

test "soaks are still blamed for a move that can't help" {
  set_time_limit(120s)

  bookings = [at(10_00, :thermal, :sisi), at(12_00, :massage, :ilona)]
  tab = open_spa(spa_of(anna_with_mud_for(:massage, 2), bookings))
  move_block(tab, each("sisi", "ilona"))
  expect hint(tab) == "Too few soaks: no slot lets the whole package fit."
}
