import test_tabs { css }
import ../pages { choose_guest, hint, open_spa, pick, rows }
import ../rules/closure { Closure }
import ../rules/fixtures { at, closed, guest_with, lunch, outing, three_guests }
import ../rules/guest { Guest }

with test_tabs

test "a closure shows in its lane with its reason, on its own weekdays" {
  var spa = three_guests([])
  spa.set_closure(none, lunch)
  tab = open_spa(spa)
  var shown = List<Text>()
  for _ in 0..8 {
    shown.push(tab.texts(css("[data-place=ilona] .barred")).join(""))
    tab.click("Next day")
  }

  expect shown == ["Lunch", "Lunch", "Lunch", "Lunch", "Lunch", "", "", "Lunch"]
  expect tab.count(css(".barred")) == 1 and rows(tab, ".barred") == "17 / 21"
}

test "closures that overlap are all named" {
  var spa = three_guests([])
  spa.set_closure(none, lunch)
  spa.set_closure(none, Closure { ..closed(:ilona, 8_00, 17_00), reason: "Sick" })
  expect open_spa(spa).texts(css(".barred")) == ["Sick", "Lunch, Sick", "Sick"]
}

test "a barred slot names its closure" {
  var spa = three_guests([at(8_00, :thermal, :sisi)])
  spa.set_closure(none, lunch)
  tab = open_spa(spa)
  pick(tab, :massage)
  expect tab.texts(css("[data-place=ilona] .stretch")) == ["", "Lunch", "Too late"]
  tab.focus("Ilona, no slots 11:15–13:00")
  expect hint(tab) == "Ilona is closed 12:00–13:00: Lunch."
}

test "absences show in their guest's lane, and the slots that they bar name them" {
  var spa = three_guests([])
  away = Guest {
    ..guest_with(:classic, 1),
    arrives: 10 * 60,
    leaves: 16 * 60,
    outings: [outing(12_00, 13_00)],
  }

  spa.change_guest(1, guest_with(:classic, 5), away)
  tab = open_spa(spa)
  expect tab.texts(css(".guest-lane .barred")) == ["Arrives 10:00", "Outing", "Leaves 16:00"]
  expect rows(tab, `.guest-lane [data-tip="The guest leaves at 16:00."]`) == "33 / 37"
  pick(tab, :mud)
  expect tab.texts(css(".stretch")) == ["", "Arrives 10:00", "Outing", "Leaves 16:00"]
  tab.focus("Hévíz, no slots 10:45–13:00")
  expect hint(tab) == "The guest is on an outing 12:00–13:00."

  choose_guest(tab, "Clara Roth")
  expect tab.count(css(".barred")) == 0
}

test "a late arrival doesn't hide why the rest of the day has no slot" {
  var spa = three_guests([])
  spa.change_guest(1, guest_with(:classic, 5), Guest {
    ..guest_with(:classic, 5),
    arrives: 14 * 60,
  })

  tab = open_spa(spa)
  pick(tab, :massage)
  expect hint(tab)
    == "No slot for the massage. The guest arrives at 14:00. A massage needs a soak earlier the same day."
}
