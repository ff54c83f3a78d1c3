import clock as system_clock
import json
import test_tabs { css, open_blank_tab, open_tab, wait }
import time
import ./pages { guest_day, open_with, saved_text }
import ./rules/fixtures { at }
import ./rules/spa { Spa }

with test_tabs

test "a first visit has a sample week" {
  tab = open_tab("/")
  expect tab.texts(css("[data-place=heviz] .block strong")).has("Anna Tóth")
}

fn clock_at(moment: Str) -> system_clock.FakeClock {
  system_clock.FakeClock { ms: (time.parse(moment) else panic("that isn't a moment")).ms() }
}

test "README.md's example gives the same card on any day and at any hour" {
  set_time_limit(120s)

  (moment, tomorrow) = each(
    ("2027-03-01T00:00", "2027-03-02"),
    ("2027-03-06T12:10", "2027-03-07"),
    ("2028-02-28T16:50", "2028-02-29"),
    ("2027-12-31T23:58", "2028-01-01"),
  )
  with Clock = clock_at("{moment}:00Z") {
    tab = open_tab("/")
    for target in ["More", "Clear the board", "Clear", "New guest"] { tab.click(target) }
    tab.type("Name", "Anna Tóth")
    tab.type("Room", "12")
    tab.click("Weekend soak")
    tab.type("First day", tomorrow)
    expect tab.has_text(css(".fit-note"), "The package fits")
    tab.click("Check in and plan")
    expect tab.is_visible("Checked in Anna Tóth and booked 4 treatments.")
    tab.click("Print this card")
    tab.set_printing(true)
    expect not tab.is_visible(css(".board"))
    expect tab.texts(css(".day-card li")) == [
      "10:00–10:30 Thermal bath Sisi tub",
      "10:30–10:45 Rest",
      "12:30–13:00 Mud pack Hévíz room",
      "13:00–14:00 Rest",
    ]
  }
}

const wrong_date = "The sample week can't be made for today. Check this device's date."

test "a date that rules the sample out leaves a first visit empty, and says to check it" {
  date = each("1969-12-31", "1970-01-01", "2000-01-01", "2000-01-05", "2999-12-31")
  with Clock = clock_at("{date}T09:00:00Z") {
    tab = open_tab("/")
    expect tab.is_visible(wrong_date) and tab.is_visible("The baths are quiet")
    wait(1m)
    expect not tab.is_visible(wrong_date)
    for target in ["More", "Load the sample week"] { tab.click(target) }
    expect tab.is_visible(wrong_date) and saved_text(tab) == "" and tab.is_disabled("Undo")
  }
}

test "a wrong date leaves a board as it was, and the sample loads as soon as the date allows" {
  with Clock = clock_at("2000-01-05T23:59:00Z") {
    tab = open_with([at(10_00, :mud, :heviz)])
    before = saved_text(tab)
    for target in ["More", "Load the sample week"] { tab.click(target) }
    expect tab.is_visible(wrong_date) and tab.count(css("dialog")) == 0
    expect saved_text(tab) == before

    wait(1m)
    for target in ["More", "Load the sample week", "Replace"] { tab.click(target) }
    expect tab.count(css(".guest")) == 11
  }
}

test "on January 6, 2000, the sample has all its guests" {
  with Clock = clock_at("2000-01-06T09:00:00Z") { expect open_tab("/").count(css(".guest")) == 11 }
}

test "a treatment can be placed with the keyboard alone" {
  tab = open_with([])
  tab.press_in("Place a mud pack, 3 left", "enter")
  expect tab.is_focused("Hévíz at 09:00")
  tab.press("tab")
  tab.press("enter")
  expect guest_day(tab) == ["Mud pack 09:15"]
}

test "every screen fits a phone, where a tap brings the slots into view" {
  tab = open_blank_tab()
  tab.add_touch_screen()
  tab.resize(390, 800)
  tab.visit("/")
  for screen in ["Cards", "Guests", "Closures", "House rules", "Board"] {
    tab.tap(css("[role=tab]", text: screen))
    expect not tab.overflows_horizontally(css("html"))
  }

  tab.tap("Place a mud pack, 2 left")
  slot = tab.bounding_box("Hévíz at 08:00")
  expect slot.x + slot.width <= 390.0 and 0.0 < slot.y < 400.0 and slot.height >= 30.0
}

test "a question's detail is clear of its title" {
  tab = open_with([])
  for target in ["More", "Clear the board"] { tab.click(target) }
  expect not tab.bounding_box(css("dialog h2")).overlaps(tab.bounding_box(css("dialog p")))
}

test "random use never panics, and leaves a board that can be read back" {
  set_time_limit(5m)
  tab = open_with([at(9_00, :thermal, :sisi), at(10_00, :massage, :ilona)])
  for _ in 0..250 {
    tab.run_random_steps(1)

    // After a reload, Stet holds the old scroll position until a key, a press or the wheel. A
    // person can't scroll without one, but a step does, and would be pulled back from its target.
    tab.key_down("shift")
    tab.key_up("shift")
  }

  expect json.try_decode<Spa>(saved_text(tab)) is not none
}
