import json
import test_tabs { css, wait }
import ../pages { choose_guest, guest_day, hint, open_spa, open_with, pick, rows, save_text, sum }
import ../rules/fixtures { at, guest_with, spa_with }
import ../rules/guest { Guest }

with test_tabs

test "a treatment is picked, placed in an open slot, and still there after a reload" {
  tab = open_with([])
  pick(tab, :mud)
  expect hint(tab) == "Choose a slot for the mud pack. All of them leave room for the rest."
  tab.click("Hévíz at 10:15")
  expect tab.is_visible("Mud pack: Mon 10:15, Hévíz.") and tab.count(css(".slot")) == 0
  tab.reload()
  expect guest_day(tab) == ["Mud pack 10:15"] and sum(tab) == "0 1 9 10"
}

test "only lawful slots are offered, and the closed stretches say why" {
  tab = open_with([at(10_00, :thermal, :sisi), at(14_00, :mud, :heviz, guest: 2)])
  pick(tab, :mud)
  expect tab.texts(css(".slot")) == ["12:30", "12:45", "13:00", "15:00", "15:15", "15:30"]
  labels = tab.texts(css(".stretch")).filter(label => label != "")
  expect labels == ["Guest is busy", "Time to cool", "Too late"]
  expect tab.count(css(`[data-tip="Hévíz is taken 14:00–15:00, cleaning included."]`)) == 1
  expect rows(tab, `[data-tip^="Hévíz is taken"]`) == "22 / 29"
  expect rows(tab, `[aria-label="Hévíz at 12:30"]`) == "19"
}

test "the keyboard can find out why each stretch is closed" {
  tab = open_with([at(10_00, :thermal, :sisi), at(14_00, :mud, :heviz, guest: 2)])
  tab.press_in("Place a mud pack, 3 left", "enter")
  var reasons = List<Text>()
  for _ in 0..tab.count(css("[data-place=heviz] button.block, .stretch")) {
    tab.press("shift+tab")
    if tab.count(css(".stretch:focus")) == 1 { reasons.push(hint(tab)) }
  }

  expect reasons.reversed() == [
    "That time has passed.",
    "The thermal bath holds the guest 10:00–10:45.",
    "It has to be 2 hours clear of the thermal bath at 10:00, since both are hot.",
    "Hévíz is taken 14:00–15:00, cleaning included.",
    "With its rest and cleaning, it would run past 17:00.",
  ]
}

test "pointing at a slot shows the rest in the guest's lane and the cleaning in the room's" {
  tab = open_with([])
  pick(tab, :mud)
  tab.hover("Hévíz at 10:00")
  expect hint(tab) == "Mon 10:00, Hévíz. The rest of the package still fits."
  expect rows(tab, ".guest-lane .rest") == "11 / 15"
  expect rows(tab, "[data-place=heviz] .cleaning") == "11 / 13"
}

test "a slot that leaves too few days says so, and can still be taken" {
  tab = open_with([])
  pick(tab, :mud)
  tab.click("Next day")
  expect hint(tab) == "Every slot on this day leaves too few days for the rest of the package."
  expect tab.count(css(".slot[data-verdict=worse]")) == 31
  tab.click("Hévíz at 08:00, 1 won't fit")
  expect tab.is_visible("Mud pack: Tue 08:00, Hévíz. Now 1 treatment won't fit.")
  expect tab.is_visible("Too few days: 1 treatment won't fit.")

  pick(tab, :carbonic)
  expect tab.attribute("Gellért at 10:00, 1 won't fit", "data-verdict") == "no_worse"
}

test "a soak that's too late for its massage is marked, and earlier ones aren't" {
  tab = open_with([at(16_00, :herbal, :sisi, day: 1, guest: 2)])
  choose_guest(tab, "Béla Papp")
  pick(tab, :thermal)
  marked = tab.texts(css("[data-place=sisi] [data-verdict=worse]"))
  expect marked == ["15:30 −1", "15:45 −1", "16:00 −1", "16:15 −1"]
}

test "a day with no slots says why" {
  tab = open_with([])
  pick(tab, :massage)
  expect hint(tab) == "No slot for the massage. A massage needs a soak earlier the same day."
}

test "slots close as their time passes" {
  tab = open_with([])
  pick(tab, :mud)
  expect tab.texts(css(".slot"))[0] == "09:00"
  wait(61s)
  expect tab.texts(css(".slot"))[0] == "09:15"
}

test "a treatment can be put down unplaced" {
  tab = open_with([])
  pick(tab, :mud)
  match each(0..4) {
    0 => tab.press("escape")
    1 => tab.click("Put it down")
    2 => pick(tab, :mud)
    else => for name in ["Béla Papp", "Anna Tóth"] { choose_guest(tab, name) }
  }

  expect tab.count(css(".slot")) == 0 and sum(tab) == "0 0 10 10"
}

test "a treatment stays in hand when another tab checks in a guest who's first by name" {
  var spa = spa_with(:classic, 5)
  tab = open_spa(spa)
  pick(tab, :mud)
  _ = spa.check_in(Guest { ..guest_with(:classic, 5), name: "Aaron Bell" })
  save_text(tab, json.encode(spa))
  expect tab.texts(css(".package h2")) == ["Anna Tóth"]
  tab.click("Hévíz at 10:00")
  expect tab.texts(css("[data-place=heviz] .chosen strong")) == ["Anna Tóth"]
}
