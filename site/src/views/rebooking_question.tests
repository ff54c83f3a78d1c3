import json
import test_tabs { BrowserTab, css, open_tab, wait }
import ../pages {
  accept_list, choose_guest, close_place, listed_moves, open_spa, outlook, pick, save_text,
  saved_spa, saved_text, show_screen, sum,
}
import ../rules/fixtures {
  at, closed, fill_mud_room, guest_with, three_guests, two_massages_with_ilona,
}
import ../rules/guest { Guest }

with test_tabs

const out_of_date = "The list was out of date, so nothing has changed. This is the new one."

test "the bookings that would move are listed, a no changes nothing, and a yes is one step" {
  set_time_limit(120s)

  tab = open_spa(two_massages_with_ilona())
  before = saved_text(tab)
  close_place(tab, "Ilona", 2)
  expect listed_moves(tab) == [
    "Béla Papp | 7 | Massage | Tue Mar 2, 11:00, Ilona | Tue Mar 2, 11:00, Bence",
    "Anna Tóth | 12 | Massage | Tue Mar 2, 10:00, Ilona | Tue Mar 2, 12:00, Bence",
  ]
  expect saved_text(tab) == before and not tab.is_visible(out_of_date)
  if each(true, false) { tab.click("No") } else { tab.press("escape") }
  expect tab.value("Reason") == "Repairs"
  tab.click("Cancel")
  expect saved_text(tab) == before and tab.is_disabled("Undo")

  close_place(tab, "Ilona", 2)
  accept_list(tab)
  after = saved_spa(tab)
  expect after.closures == [closed(:ilona, 8_00, 17_00, day: 1)] and after.bookings.size == 6
  expect after.bookings[4..]
    == [at(11_00, :massage, :bence, day: 1, guest: 2), at(12_00, :massage, :bence, day: 1)]
  tab.click("Undo")
  expect saved_text(tab) == before and tab.is_disabled("Undo")
}

test "a mud pack with no slot returns to its package, and fits again once the closure goes" {
  tab = open_spa(three_guests([0, 2, 4].map(day => at(10_00, :mud, :heviz, day: day))))
  close_place(tab, "Hévíz", 3)
  expect listed_moves(tab)
    == ["Anna Tóth | 12 | Mud pack | Wed Mar 3, 10:00, Hévíz | Back to the package"]
  accept_list(tab)
  show_screen(tab, "Board")
  expect sum(tab) == "0 2 8 10" and tab.is_visible("Too few free slots: 1 treatment won't fit.")

  show_screen(tab, "Closures")
  tab.click("Remove Hévíz's closure for Repairs")
  show_screen(tab, "Board")
  expect sum(tab) == "0 2 8 10" and outlook(tab).starts_with("The rest still fits in the stay.")
}

test "a closure over the cleaning of a treatment that has started is refused, naming it" {
  tab = open_spa(three_guests([at(9_00, :mud, :heviz)]))
  before = saved_spa(tab)
  wait(35m)
  close_place(tab, "Hévíz", 1, from: "09:45", to: "12:00")
  expect tab.is_visible("Anna Tóth's mud pack at 09:00 on Mar 1 is in the way, and it has started.")
  expect saved_spa(tab) == before

  tab.type("From", "10:00")
  tab.click("Save")
  expect tab.count(css("dialog")) == 0 and saved_spa(tab).bookings == before.bookings
  expect saved_spa(tab).closures == [closed(:heviz, 10_00, 12_00)]
}

fn mud_goes_to(time: Str) -> List<Text> {
  ["Anna Tóth | 12 | Mud pack | Mon Mar 1, 10:30, Hévíz | Mon Mar 1, {time}, Hévíz"]
}

fn ask_about_mud() -> BrowserTab {
  tab = open_spa(three_guests([at(10_30, :mud, :heviz)]))
  close_place(tab, "Hévíz", 1, from: "10:30", to: "12:00")
  expect listed_moves(tab) == mud_goes_to("09:30")
  tab
}

test "a yes to a list that the clock has made wrong gets the new list" {
  set_time_limit(120s)

  tab = ask_about_mud()
  before = saved_text(tab)
  wait(1m)
  if each(true, false) { tab.click("Yes") } else { tab.double_click("Yes") }
  expect listed_moves(tab) == mud_goes_to("12:00") and tab.is_visible(out_of_date)
  expect saved_text(tab) == before
  wait(1m)
  tab.click("Yes")
  expect saved_spa(tab).bookings == [at(12_00, :mud, :heviz)] and saved_spa(tab).closures.size == 1
}

test "a yes is refused if a listed treatment has started by then" {
  tab = ask_about_mud()
  before = saved_text(tab)
  wait(90m)
  tab.click("Yes")
  expect tab.is_visible("Anna Tóth's mud pack at 10:30 on Mar 1 is in the way, and it has started.")
  expect saved_text(tab) == before and listed_moves(tab).is_empty()
}

test "a yes gets a new list if another tab has taken the new slot" {
  set_time_limit(120s)

  first = ask_about_mud()
  second = open_tab("/")
  choose_guest(second, "Clara Roth")
  pick(second, :mud)
  second.click("Hévíz at 09:30")
  newer = saved_text(second)
  first.click("Yes")
  expect listed_moves(first) == mud_goes_to("12:00") and saved_text(first) == newer
}

test "a yes gets a new list if a listed guest has changed rooms, even before this tab hears" {
  tab = ask_about_mud()
  var newer = saved_spa(tab)
  newer.change_guest(1, guest_with(:classic, 5), Guest { ..guest_with(:classic, 5), room: "99" })
  save_text(tab, json.encode(newer), is_heard: each(true, false))
  tab.click("Yes")
  expect listed_moves(tab) == [mud_goes_to("09:30")[0].replace("| 12 |", "| 99 |")]
  expect saved_spa(tab) == newer
}

test "a yes changes nothing if another tab has left nothing to list" {
  tab = ask_about_mud()
  newer = three_guests([at(14_00, :mud, :heviz)])
  save_text(tab, json.encode(newer))
  tab.click("Yes")
  expect tab.is_visible("The list was out of date, so nothing has changed. Save again to go ahead.")
  expect saved_spa(tab) == newer
  tab.click("Save")
  expect saved_spa(tab).closures.size == 1 and tab.count(css("dialog")) == 0
}

test "a yes keeps what another tab has booked elsewhere" {
  tab = ask_about_mud()
  bath = at(14_00, :thermal, :sisi, guest: 3)
  save_text(tab, json.encode(three_guests([at(10_30, :mud, :heviz), bath])), is_heard: false)
  tab.click("Yes")
  expect saved_spa(tab).bookings == [bath, at(9_30, :mud, :heviz)]
}

test "a long list opens at its top, with the question and its answers in view" {
  set_time_limit(120s)

  var spa = three_guests([])
  for day in 1..=4 { fill_mud_room(edit spa, day) }
  tab = open_spa(spa)
  (width, height) = each((1280, 720), (390, 800))
  tab.resize(width, height)
  close_place(tab, "Hévíz", 1)
  tab.click("Change Hévíz's closure for Repairs")
  tab.type("Last day, if any", "")
  tab.click("Save")
  (title, yes) =
    (tab.bounding_box(css(".rebooking h2", text: "Change 32 bookings?")), tab.bounding_box("Yes"))
  expect title.y > 0.0 and yes.y + yes.height < F64(height)
}
