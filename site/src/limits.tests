// The limits that README.md gives, each as the receptionist would meet it.
import test_tabs { css, wait }
import ./pages {
  accept_list, close_place, guest_day, hint, listed_moves, open_spa, outlook, pick, saved_spa,
  saved_text, show_screen, stamp, sum,
}
import ./rules/closure { Closure }
import ./rules/fixtures { at, dawn, exchange, hours, lunch, monday, spa_with }

with test_tabs

test "a slot that would itself cause a shortage of soaks blames the days until it's booked" {
  tab = open_spa(spa_with(:weekend, 3, [at(16_00, :thermal, :sisi)]))
  expect outlook(tab) == "The rest still fits in the stay."
  tab.click("Next day")
  pick(tab, :herbal)
  tab.hover("Sisi at 16:00, 1 won't fit")
  expect hint(tab) == "Tue 16:00, Sisi. Leaves too few days: 1 treatment won't fit."
  tab.click("Sisi at 16:00, 1 won't fit")
  expect outlook(tab) == "Too few soaks: 1 treatment won't fit."
}

test "rebooking takes the nearest slot, even if the rest of the package then won't fit" {
  baths = [at(10_00, :thermal, :sisi), at(10_00, :carbonic, :gellert, day: 1)]
  tab = open_spa(spa_with(:classic, 5, baths))
  expect outlook(tab) == "The rest still fits in the stay."
  close_place(tab, "Gellért", 2)
  expect listed_moves(tab)
    == ["Anna Tóth | 12 | Carbonic bath | Tue Mar 2, 10:00, Gellért | Mon Mar 1, 10:45, Gellért"]
  accept_list(tab)
  show_screen(tab, "Board")
  expect outlook(tab) == "Too few days: 1 treatment won't fit."
}

test "Plan the rest counts a soak that has ended unstamped" {
  set_time_limit(120s)

  tab = open_spa(spa_with(:weekend, 2, [at(8_00, :thermal, :sisi)]))
  wait(4h)
  for target in ["Plan the rest", "Early, from about 08:00"] { tab.click(target) }
  expect guest_day(tab) == ["Thermal bath 08:00", "Mud pack 13:00", "Massage 14:30"]
  expect outlook(tab) == "The whole package is placed."
  expect tab.texts(css(".guest-lane [data-treatment=massage] .no-soak")) == ["Soak not stamped"]
  tab.click("Next day")
  expect guest_day(tab) == ["Herbal bath 08:00"]
}

test "a used exchange rules out a package, and can't be taken back" {
  var spa = spa_with(:weekend, 2)
  exchange(edit spa, :herbal, :carbonic)
  spa.book(at(8_00, :carbonic, :gellert), dawn)
  tab = open_spa(spa)
  stamp(tab, "carbonic bath")
  before = saved_text(tab)
  for target in ["Change guest", "Back and joints", "Save"] { tab.click(target) }
  expect tab.is_visible(
    "With the guest's exchanges, that package has too few herbal baths. Take an exchange back first."
  )
  for target in ["Cancel", "Take back Herbal bath → Carbonic bath"] { tab.click(target) }
  expect tab.is_visible(
    "The guest has no unplaced carbonic bath to give up. Any that they had are booked, used or exchanged."
  )
  expect sum(tab) == "1 0 3 4" and saved_text(tab) == before
}

test "Undo keeps 50 steps" {
  set_time_limit(5m)

  tab = open_spa(spa_with(:classic, 5, [at(8_00, :thermal, :sisi)]))
  for _ in 0..51 { stamp(tab, "thermal bath") }
  for undone in 0..50 {
    expect not tab.is_disabled("Undo") and saved_spa(tab).bookings[0].is_used == (undone % 2 == 0)
    tab.click("Undo")
  }

  expect tab.is_disabled("Undo") and sum(tab) == "1 0 9 10"
}

test "a standing closure can't be widened over a past booking, but can be ended and followed" {
  set_time_limit(120s)

  var spa = spa_with(:classic, 5, [at(10_00, :thermal, :sisi), at(13_00, :massage, :ilona)])
  spa.set_closure(none, lunch)
  tab = open_spa(spa)
  show_screen(tab, "Closures")
  wait(24h)
  tab.click("Change Ilona's closure for Lunch")
  tab.type("To", "13:30")
  tab.click("Save")
  expect tab.is_visible("Anna Tóth's massage at 13:00 on Mar 1 is in the way, and it has started.")

  tab.type("To", "13:00")
  tab.type("Last day, if any", "2027-03-01")
  tab.click("Save")
  expect tab.count(css("dialog")) == 0
  tab.click("Close a place")
  for (field, typed) in [
    ("Place", "Ilona"), ("Reason", "Lunch"), ("First day", "2027-03-02"), ("From", "12:00"),
    ("To", "13:30"),
  ] {
    tab.type(field, typed)
  }

  for target in ["Sat", "Sun", "Save"] { tab.click(target) }
  expect tab.count(css("dialog")) == 0 and saved_spa(tab).bookings == spa.bookings
  expect saved_spa(tab).closures == [
    Closure { ..lunch, last_day: monday },
    Closure { ..lunch, first_day: monday + 1, hours: hours(12_00, 13_30) },
  ]
}
