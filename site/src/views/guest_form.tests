import json
import test_tabs { css, open_tab, wait }
import ../pages {
  accept_list, begin_check_in, check_in_klaus, guest_day, listed_moves, open_spa, open_with,
  outlook, save_text, saved_spa, saved_text, stamp, sum,
}
import ../rules/fixtures { anna_with_mud_for, at, fill_mud_room, spa_of, spa_with, three_guests }

with test_tabs

const still_to_place = "treatments still to place in these days."

test "a guest is checked in, and the board turns to their stay" {
  tab = open_with([])
  tab.click("New guest")
  tab.type("Name", " Klaus Weber ")
  tab.type("Room", "301")
  tab.click("Back and joints")
  tab.type("First day", "2027-03-04")
  tab.type("Card language", "Deutsch")
  expect tab.is_visible("The package fits in Mar 4 – Mar 10. 1 other guest has {still_to_place}")
  tab.click("Check in")
  expect tab.is_visible("Room 301 · Back and joints · Mar 4 – Mar 10") and sum(tab) == "0 0 12 12"
  expect tab.texts(css(".day-card header > *"))
    == ["Kurkarte", "Klaus Weber", "Donnerstag, 4. März"]
}

test "a new guest's first day is today, though the board has turned by itself" {
  set_time_limit(120s)

  tab = open_tab("/")
  tab.click("Place a thermal bath, 1 left")
  tab.press("escape")
  expect tab.is_visible("Tuesday, March 2, 2027")
  begin_check_in(tab)
  expect tab.value("First day") == "2027-03-01"
  tab.click("Check in")
  expect tab.is_visible("Room 301 · Classic cure · Mar 1 – Mar 6")

  for _ in 0..2 { tab.click("Next day") }
  expect tab.is_visible("Thursday, March 4, 2027")
  begin_check_in(tab)
  expect tab.value("First day") == "2027-03-01"
  tab.type("First day", "2027-03-04")
  tab.click("Check in")
  expect tab.is_visible("Room 301 · Classic cure · Mar 4 – Mar 9")
}

test "a new guest starts today, whichever day is shown and however long the page has been open" {
  set_time_limit(5m)

  tab = open_with([])
  (button, presses) = each(("Previous day", 1), ("Next day", 0), ("Next day", 1), ("Next day", 9))
  for _ in 0..presses { tab.click(button) }
  (passed, today) = each((0s, "2027-03-01"), (15h, "2027-03-02"))
  wait(passed)
  tab.click("New guest")
  expect tab.value("First day") == today
}

test "a package is booked as it's sold, from late morning, and one Undo takes it all away" {
  tab = open_with([])
  before = saved_text(tab)
  begin_check_in(tab)
  expect tab.texts(css("dialog .primary")) == ["Check in and plan"]
  if each(true, false) { tab.click("Check in and plan") } else { tab.press_in("Room", "enter") }
  expect tab.is_visible("Checked in Klaus and booked 10 treatments.") and sum(tab) == "0 10 0 10"
  expect guest_day(tab)[0].ends_with("10:00") and tab.count(css("dialog")) == 0
  tab.click("Undo")
  expect saved_text(tab) == before and tab.is_disabled("Undo")
}

test "a plain check-in books nothing, and Plan the rest then gives the same board" {
  set_time_limit(120s)

  time = Preference.all[each(0..3)].caption()
  tab = open_with([at(10_00, :mud, :heviz), at(13_00, :thermal, :sisi, guest: 2)])
  check_in_klaus(tab)
  expect sum(tab) == "0 0 10 10"
  for target in ["Plan the rest", time] { tab.click(target) }
  in_two_steps = saved_text(tab)

  for _ in 0..2 { tab.click("Undo") }
  begin_check_in(tab)
  tab.type("Time of day to plan for", time)
  tab.click("Check in and plan")
  expect saved_text(tab) == in_two_steps
}

test "a check-in says how many didn't fit, and if it isn't saved" {
  tab = open_with([])
  (is_full, ending) = each((false, ""), (true, " This change isn't saved."))
  tab.set_storage_full(is_full)
  begin_check_in(tab, days: 4)
  expect tab.is_visible("Too few days: 1 treatment won't fit in Mar 1 – Mar 4.")
  tab.click("Check in and plan")
  expect tab.is_visible("Checked in Klaus and booked 9 treatments. 1 didn't fit.{ending}")
  expect sum(tab) == "0 9 1 10"
}

test "a check-in is planned around a booking that this tab hasn't heard of" {
  tab = open_spa(spa_with(:classic, 5))
  begin_check_in(tab)
  mud = at(10_00, :mud, :heviz, day: 2)
  save_text(tab, json.encode(spa_with(:classic, 5, [mud])), is_heard: false)
  tab.click("Check in and plan")
  expect sum(tab) == "0 10 0 10" and saved_text(tab).contains(json.encode(mud))
}

test "neither button checks in a guest whose year is half typed" {
  tab = open_with([])
  begin_check_in(tab)
  tab.type("First day", "0027-03-01")
  tab.click(each("Check in", "Check in and plan"))
  expect tab.count(css("dialog input:invalid")) == 1 and tab.count(css(".guest")) == 2
}

test "a package that fits is told how many other guests are waiting for those days" {
  tab = open_with([])
  tab.click("New guest")
  expect tab.is_visible("The package fits in Mar 1 – Mar 6. 2 other guests have {still_to_place}")
  tab.type("First day", "2027-03-03")
  expect tab.is_visible("The package fits in Mar 3 – Mar 8. 1 other guest has {still_to_place}")
  tab.type("First day", "2027-03-06")
  expect tab.texts(css(".fit-note")) == ["The package fits in Mar 6 – Mar 11."]

  // A guest who's being changed isn't one of the others.
  for target in ["Cancel", "Change guest"] { tab.click(target) }
  expect tab.is_visible("The package fits in Mar 1 – Mar 5. 1 other guest has {still_to_place}")
}

test "the form and the panel say when it's a full room that's in the way" {
  var spa = spa_with(:classic, 5)
  fill_mud_room(edit spa, 2)
  tab = open_spa(spa)
  expect outlook(tab) == "Too few free slots: 1 treatment won't fit."
  begin_check_in(tab, days: 5)
  expect tab.is_visible("Too few free slots: 1 treatment won't fit in Mar 1 – Mar 5.")
  tab.type("Days", "4")
  expect tab.is_visible("Too few days: 1 treatment won't fit in Mar 1 – Mar 4.")
}

test "the form's buttons are in view on a laptop" {
  tab = open_with([])
  tab.resize(1280, 720)
  tab.click("New guest")
  (form, button) = (tab.bounding_box(css("dialog")), tab.bounding_box("Check in and plan"))
  expect button.y + button.height < form.y + form.height
}

test "days that were typed are kept, and too few are warned of" {
  tab = open_with([])
  tab.click("New guest")
  tab.type("Days", "6")
  tab.click("Back and joints")
  expect tab.is_visible("Too few days: 1 treatment won't fit in Mar 1 – Mar 6.")
}

test "a mistake is named, and a canceled form leaves nothing behind" {
  set_time_limit(120s)
  tab = open_with([])
  begin_check_in(tab)
  (field, typed, message) = each(
    ("Name", " ", "Give the guest's name."),
    ("Room", "", "Give the guest's room."),
    ("Days", "15", "A stay is from 1 to 14 days."),
    ("Days", "", "A stay is from 1 to 14 days."),
    ("First day", "", "Choose the first day."),
    ("First day", "1927-03-01", "Check the first day's year."),
    ("First day", "2027-02-23", "That stay is already over."),
  )
  tab.type(field, typed)
  tab.click("Check in")
  expect tab.is_visible(message)
  tab.click("Cancel")
  expect tab.count(css(".guest")) == 2
  tab.click("New guest")
  expect tab.value("Name") == ""
}

test "a stay can grow to fit the package, but can't shrink past a booking" {
  tab = open_with([at(10_00, :mud, :heviz, day: 3)])
  expect tab.is_visible("Too few days: 1 treatment won't fit.")
  tab.click("Change guest")
  tab.type("Days", "3")
  tab.click("Save")
  expect tab.is_visible("The mud pack on Mar 4 would be outside the stay.")
  tab.type("Days", "6")
  tab.click("Save")
  expect tab.is_visible("The rest still fits in the stay. 1 other guest has {still_to_place}")
  expect tab.count(css("dialog")) == 0
}

test "a removed guest's slots are freed, and Undo brings them back" {
  tab = open_with([at(10_00, :mud, :heviz)])
  tab.click("Change guest")
  tab.click("Remove guest")
  expect tab.is_visible("Their 0 used and 1 booked treatment will go too.")
  tab.click("Remove")
  expect tab.texts(css(".guest strong")) == ["Béla Papp"]
  expect tab.count(css(".block")) == 0 and tab.count(css("dialog")) == 0
  tab.click("Undo")
  expect sum(tab) == "0 1 9 10"
}

test "Remove guest asks first, and a no goes back to the form" {
  tab = open_with([at(8_00, :thermal, :sisi), at(11_00, :mud, :heviz)])
  stamp(tab, "thermal bath")
  for target in ["Change guest", "Remove guest"] { tab.click(target) }
  expect tab.is_visible("Remove Anna Tóth?")
  expect tab.is_visible("Their 1 used and 1 booked treatment will go too.")
  if each(true, false) { tab.click("Cancel") } else { tab.press("escape") }
  expect sum(tab) == "1 1 8 10"

  for target in ["Remove guest", "Remove"] { tab.click(target) }
  expect tab.texts(css(".guest strong")) == ["Béla Papp"] and tab.count(css(".block")) == 0
  tab.click("Undo")
  expect sum(tab) == "1 1 8 10" and guest_day(tab) == ["Thermal bath 08:00", "Mud pack 11:00"]
}

test "a yes doesn't remove a treatment that another tab has booked since the question" {
  tab = open_spa(spa_with(:classic, 5))
  for target in ["Change guest", "Remove guest"] { tab.click(target) }
  newer = json.encode(spa_with(:classic, 5, [at(10_00, :mud, :heviz)]))
  save_text(tab, newer, is_heard: each(true, false))
  tab.click("Remove")
  expect tab.is_visible("That has been changed in another tab.") and saved_text(tab) == newer
  expect tab.count(css("dialog")) == 0
}

test "the date field itself stops a year that's half typed" {
  tab = open_with([])
  tab.click("Change guest")
  tab.type("First day", "0027-03-01")
  tab.click("Save")
  expect tab.count(css("dialog input:invalid")) == 1
}

test "a form that was left open doesn't take back a package that another tab has sold" {
  tab = open_spa(spa_with(:classic, 5))
  tab.click("Change guest")
  tab.type("Room", "99")
  save_text(tab, json.encode(spa_with(:grand, 10)))
  tab.click("Save")
  expect sum(tab) == "0 0 16 16"
  expect tab.is_visible("That has been changed in another tab.") and tab.value("Room") == "99"
}

test "a board that has run out of guest numbers refuses a check-in" {
  tab = open_with([])
  save_text(tab, saved_text(tab).replace(`"next_guest":3`, `"next_guest":9223372036854775807`))
  check_in_klaus(tab)
  expect tab.is_visible("This board has no guest numbers left.") and tab.count(css(".guest")) == 2
}

test "the forecast and the plan go by when the guest arrives and leaves" {
  set_time_limit(120s)

  tab = open_spa(three_guests([]))
  begin_check_in(tab, days: 2)
  tab.click("Weekend soak")
  tab.type("Arrives at", "14:00")
  (leaves, note, counts) = each(
    ("11:00", "Too few days: 1 treatment won't fit in Mar 1 – Mar 2.", "0 3 1 4"),
    ("11:15", "The package fits in Mar 1 – Mar 2.", "0 4 0 4"),
  )
  tab.type("Leaves at", leaves)
  expect tab.has_text(css(".fit-note"), note)
  tab.click("Check in and plan")
  expect sum(tab) == counts
  expect tab.texts(css(".day-card .when"))[..2] == ["14:00", "14:00–14:30"]
  tab.click("Next day")
  expect tab.texts(css(".day-card .when")).all(it => it[it.size - 5..] <= leaves)
  expect tab.texts(css(".day-card .what")).last() == "Departure"
}

test "a one-day guest has to leave after arriving" {
  tab = open_with([])
  begin_check_in(tab, days: 1)
  tab.type("Arrives at", "14:00")
  tab.type("Leaves at", each("14:00", "11:00"))
  tab.click("Check in")
  expect tab.is_visible("A guest who stays one day has to leave after they arrive.")
  tab.type("Leaves at", "14:15")
  tab.click("Check in")
  expect tab.count(css(".guest")) == 3
}

test "an earlier leaving time rebooks after a yes, and a blank one moves nothing" {
  tab = open_spa(three_guests([0, 2, 4].map(day => at(10_00, :mud, :heviz, day: day))))
  before = saved_text(tab)
  tab.click("Change guest")
  tab.type("Leaves at", "09:15")
  expect tab.is_visible("Too few days: 1 treatment won't fit in Mar 1 – Mar 5.")
  tab.type("Leaves at", "11:00")
  expect tab.has_text(css(".fit-note"), "The package fits")
  for target in ["Save", "No"] { tab.click(target) }
  expect saved_text(tab) == before and tab.value("Leaves at") == "660"

  tab.click("Save")
  expect listed_moves(tab)
    == ["Anna Tóth | 12 | Mud pack | Fri Mar 5, 10:00, Hévíz | Fri Mar 5, 09:30, Hévíz"]
  accept_list(tab)
  moved = saved_spa(tab).bookings
  expect moved[2] == at(9_30, :mud, :heviz, day: 4)

  tab.click("Change guest")
  tab.type("Leaves at", "")
  tab.click("Save")
  expect saved_spa(tab).bookings == moved and saved_spa(tab).guests == three_guests([]).guests
}

test "exchanges stay with a guest through a change of room, and of package" {
  tab = open_spa(spa_of(anna_with_mud_for(:massage, 1)))
  tab.click("Change guest")
  tab.type("Room", "99")
  tab.click("Save")
  expect tab.is_visible("Room 99 · Classic cure · Mar 1 – Mar 5")
  expect tab.is_visible("Place a mud pack, 2 left") and tab.is_visible("Place a massage, 4 left")

  for target in ["Change guest", "Grand cure"] { tab.click(target) }
  tab.type("Days", "10")
  tab.click("Save")
  expect tab.is_visible("Place a mud pack, 3 left") and tab.is_visible("Place a massage, 5 left")
  expect sum(tab) == "0 0 16 16"
}

test "a package is refused if the guest's exchanges leave it too few of a kind" {
  tab = open_spa(
    each(
      spa_of(anna_with_mud_for(:weight, 2)),
      spa_of(anna_with_mud_for(:weight, 1), [at(10_00, :mud, :heviz)]),
    )
  )
  before = saved_text(tab)
  for target in ["Change guest", "Weekend soak", "Save"] { tab.click(target) }
  expect tab.is_visible(
    "With the guest's exchanges, that package has too few mud packs. Take an exchange back first."
  )
  expect saved_text(tab) == before
}
