import json
import test_tabs { BrowserTab, css, wait }
import ../pages {
  accept_list, close_place, listed_moves, messages, open_spa, save_text, saved_spa, saved_text,
  show_screen,
}
import ../rules/fixtures { at, closed, lunch, three_guests }
import ../rules/spa { Spa }

with test_tabs

fn open_closures(spa: Spa) -> BrowserTab {
  tab = open_spa(spa)
  show_screen(tab, "Closures")
  tab
}

fn with_lunch() -> Spa {
  var spa = three_guests([at(8_00, :thermal, :sisi), at(13_00, :massage, :ilona)])
  spa.set_closure(none, lunch)
  spa
}

fn cells(tab: BrowserTab) -> List<Text> {
  tab.texts(css("tbody :is(td, th)")).filter(it => it != "")
}

test "a place is closed without a question if nothing is in the way, and is listed" {
  tab = open_closures(three_guests([at(8_00, :thermal, :sisi, day: 1)]))
  expect tab.is_visible("Every place is open all day.")
  tab.click("Close a place")
  for (field, typed) in [
    ("Place", "Ilona"), ("Reason", " Lunch "), ("From", "12:00"), ("To", "13:00"),
  ] {
    tab.type(field, typed)
  }

  for target in ["Sat", "Sun", "Save"] { tab.click(target) }
  expect tab.count(css("dialog")) == 0 and saved_spa(tab).closures == [lunch]
  close_place(tab, "Moll", 3)
  tab.reload()
  show_screen(tab, "Closures")
  expect cells(tab).chunks(5).map(row => row.join(" | ")) == [
    "Ilona | Lunch | From Mar 1, 2027 | Mon, Tue, Wed, Thu, Fri | 12:00–13:00",
    "Moll | Repairs | Mar 3, 2027 | Every day | 08:00–17:00",
  ]
}

const no_day = "That covers no day. Check the first and last days, and the weekdays."

test "a closure with no reason, no hours or no day is refused" {
  set_time_limit(120s)

  tab = open_closures(with_lunch())
  before = saved_text(tab)
  tab.click("Change Ilona's closure for Lunch")
  cases: List<(Text, Text, List<Text>, Text)> = [
    ("From", "13:00", [], "The hours have to end after they start."),
    ("To", "11:45", [], "The hours have to end after they start."),
    ("Last day, if any", "2027-03-05", ["Mon", "Tue", "Wed", "Thu", "Fri", "Sun"], no_day),
    ("Last day, if any", "", ["Mon", "Tue", "Wed", "Thu", "Fri"], no_day),
    ("Last day, if any", "2027-02-28", [], no_day),
    ("First day", "", [], "Choose the first day."),
    ("Reason", " ", [], "Give a reason."),
  ]
  (field, typed, weekdays, message) = cases[each(0..cases.size)]
  tab.type(field, typed)
  for weekday in weekdays { tab.click(weekday) }
  tab.click("Save")
  expect tab.is_visible(message) and saved_text(tab) == before
}

test "a changed closure rebooks, and removing it moves nothing back" {
  tab = open_closures(with_lunch())
  tab.click("Change Ilona's closure for Lunch")
  tab.type("To", "13:15")
  tab.click("Save")
  expect listed_moves(tab)
    == ["Anna Tóth | 12 | Massage | Mon Mar 1, 13:00, Ilona | Mon Mar 1, 13:00, Bence"]
  accept_list(tab)
  changed = saved_spa(tab)
  expect changed.closures.map(it => it.hours.to) == [13 * 60 + 15]

  tab.click("Remove Ilona's closure for Lunch")
  expect saved_spa(tab).closures.is_empty() and saved_spa(tab).bookings == changed.bookings
  tab.click("Undo")
  expect saved_spa(tab) == changed
}

test "a closure that another tab has changed isn't changed or removed from this one" {
  var newer = with_lunch()
  tab = open_closures(newer)
  newer.set_closure(lunch, closed(:moll, 8_00, 9_00))
  is_change = each(true, false)
  if is_change { tab.click("Change Ilona's closure for Lunch") }
  save_text(tab, json.encode(newer), is_heard: is_change)
  tab.click(if is_change { "Save" } else { "Remove Ilona's closure for Lunch" })
  expect tab.is_visible("That has been changed in another tab.") and saved_spa(tab) == newer
}

test "a double click on Remove leaves the next closure, and one on Undo counts twice" {
  var spa = Spa()
  for place in [Place.sisi, Place.heviz] {
    spa.set_closure(none, closed(place, 8_00, 17_00, day: 1))
  }

  tab = open_closures(spa)
  tab.double_click("Remove Sisi's closure for Repairs")
  expect saved_spa(tab).closures == spa.closures[1..]
  expect messages(tab) == ["Removed Sisi's closure for Repairs. Undo brings it back."]
  wait(1s)
  tab.click("Remove Hévíz's closure for Repairs")
  expect saved_spa(tab).closures.is_empty()
  tab.double_click("Undo")
  expect saved_spa(tab) == spa
}
