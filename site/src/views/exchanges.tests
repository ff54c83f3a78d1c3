import json
import test_tabs { BrowserTab, css }
import ../pages {
  back_up, choose_guest, open_spa, outlook, pick, restore, save_text, saved_spa, saved_text, sum,
}
import ../rules/fixtures {
  all_but_herbal, anna_with_mud_for, at, backup_without_exchanges, closed, exchange, guest_with,
  short_weekend, spa_of, spa_with, three_guests,
}
import ../rules/plain_forecast { unplaced }

with test_tabs

const fits =
  "The rest still fits in the stay. 2 other guests have treatments still to place in these days."

// Fills in the form, and returns what it says.
fn propose(tab: BrowserTab, gave: Str, got: Str) -> Text {
  if tab.count(css("dialog")) == 0 { tab.click("Exchange a treatment") }
  tab.type("Give up", gave)
  tab.type("Get", got)
  tab.texts(css(".fit-note")).join("")
}

// Returns what the form said, which the panel has to say too.
fn make(tab: BrowserTab, gave: Str, got: Str) -> Text {
  told = propose(tab, gave, got)
  tab.click("Save")
  expect tab.count(css("dialog")) == 0 and outlook(tab) == told
  told
}

fn listed_exchanges(tab: BrowserTab) -> List<Text> { tab.texts(css(".exchanges li > span")) }

// The chosen guest's package, such as "3 mud, 1 massage".
fn contents(tab: BrowserTab) -> Text {
  kinds = Treatment.all.filter(it => tab.count(css(".ticket[data-treatment={it.name}]")) > 0)
  kinds.map(it => "{tab.count(css(".ticket[data-treatment={it.name}] .pip"))} {it.name}").join(", ")
}

fn plan(tab: BrowserTab) {
  for target in ["Plan the rest", "Early, from about 08:00"] { tab.click(target) }
}

test "a short weekend fits with a carbonic bath in place of the herbal one" {
  tab = open_spa(short_weekend([]))
  choose_guest(tab, "Béla Papp")
  expect outlook(tab) == "Too few days: 1 treatment won't fit."
  expect propose(tab, "Massage", "Weight bath") == "Too few days: 1 treatment won't fit."
  expect make(tab, "Herbal bath", "Carbonic bath") == fits
  expect contents(tab) == "1 thermal, 1 carbonic, 1 mud, 1 massage"
  expect listed_exchanges(tab) == ["Herbal bath → Carbonic bath"] and sum(tab) == "0 0 4 4"
  expect tab.is_visible("Room 7 · Weekend soak · Mar 1 – Mar 2")
  expect tab.is_visible("Exchange a treatment")
  plan(tab)
  expect sum(tab) == "0 4 0 4" and not tab.is_visible("Exchange a treatment")
}

test "only what's unplaced can be given up, for any other kind" {
  tab = open_spa(short_weekend(all_but_herbal))
  choose_guest(tab, "Béla Papp")
  tab.click("Exchange a treatment")
  expect tab.texts(css("dialog label:first-child option")) == ["Herbal bath"]
  expect tab.texts(css("dialog label:last-child option"))
    == ["Thermal bath", "Carbonic bath", "Weight bath", "Mud pack", "Massage"]
  expect make(tab, "Herbal bath", "Carbonic bath") == fits
  expect saved_spa(tab).bookings == all_but_herbal
}

test "the form never has the same kind on both sides, and Cancel changes nothing" {
  tab = open_spa(three_guests([]))
  before = saved_text(tab)
  _ = propose(tab, "Mud pack", "Massage")
  tab.type("Give up", "Herbal bath")
  expect tab.value("Get") == "massage"
  tab.type("Give up", "Massage")
  expect tab.value("Get") == "thermal"
  tab.click("Cancel")
  expect saved_text(tab) == before and tab.is_disabled("Undo")
}

test "a kind that's all given up isn't shown, and other guests keep theirs" {
  set_time_limit(120s)

  tab = open_spa(three_guests([]))
  for _ in 0..3 { expect make(tab, "Mud pack", "Weight bath") == fits }
  expect listed_exchanges(tab) == List<Text>.filled(3, "Mud pack → Weight bath")
  expect contents(tab) == "2 thermal, 1 herbal, 1 carbonic, 3 weight, 3 massage"
  choose_guest(tab, "Clara Roth")
  expect contents(tab) == "2 thermal, 1 herbal, 1 carbonic, 3 mud, 3 massage"
  expect listed_exchanges(tab).is_empty()
}

test "an exchange that leaves too few soaks can be made, and mended by another" {
  set_time_limit(120s)

  tab = open_spa(three_guests([]))
  expect make(tab, "Mud pack", "Massage") == fits
  expect make(tab, "Mud pack", "Massage") == "Too few soaks: 1 treatment won't fit."
  expect make(tab, "Mud pack", "Carbonic bath") == fits
  expect listed_exchanges(tab)
    == ["Mud pack → Massage", "Mud pack → Massage", "Mud pack → Carbonic bath"]
  plan(tab)
  expect sum(tab) == "0 10 0 10"
  expect tab.count(css(".stay-day:has([data-treatment=massage])")) == 5
}

test "a mud pack that a closure leaves no slot for is exchanged for what fits" {
  var spa = three_guests([0, 4].map(day => at(10_00, :mud, :heviz, day: day)))
  spa.set_closure(none, closed(:heviz, 8_00, 17_00, day: 2))
  tab = open_spa(spa)
  expect outlook(tab) == "Too few free slots: 1 treatment won't fit."
  expect make(tab, "Mud pack", "Weight bath") == fits
  expect sum(tab) == "0 2 8 10"
}

test "an exchange outlasts a change of room, a reload and a backup, and an older backup has none" {
  set_time_limit(120s)

  tab = open_spa(three_guests([]))
  _ = make(tab, "Mud pack", "Massage")
  tab.click("Change guest")
  tab.type("Room", "99")
  tab.click("Save")
  tab.reload()
  expect listed_exchanges(tab) == ["Mud pack → Massage"]

  newer = back_up(tab)
  for (backup, lines) in [(backup_without_exchanges, ""), (newer, "Mud pack → Massage")] {
    restore(tab, backup)
    tab.click("Replace")
    expect listed_exchanges(tab).join("") == lines
  }
}

test "an exchange is refused if another tab has booked the treatment or changed the guest" {
  set_time_limit(120s)

  tab = open_spa(spa_with(:classic, 5))
  _ = propose(tab, "Herbal bath", "Massage")
  (newer, message) = each(
    (
      spa_with(:classic, 5, [at(10_00, :herbal, :sisi)]),
      "The guest has no unplaced herbal bath to give up. Any that they had are booked, used or exchanged.",
    ),
    (spa_of(anna_with_mud_for(:weight, 1)), "That has been changed in another tab."),
  )
  save_text(tab, json.encode(newer), is_heard: each(true, false))
  tab.click("Save")
  expect tab.is_visible(message) and saved_spa(tab) == newer
}

test "an exchange for a guest whom another tab has removed is refused, though their form goes" {
  var newer = three_guests([])
  tab = open_spa(newer)
  _ = propose(tab, "Mud pack", "Massage")
  newer.remove_guest(1, guest_with(:classic, 5))
  save_text(tab, json.encode(newer), is_heard: false)
  tab.click("Save")
  expect tab.is_visible("That has been changed in another tab.")
  expect tab.count(css("dialog")) == 0 and saved_spa(tab) == newer
}

test "making an exchange is one step of Undo, and so is taking it back" {
  tab = open_spa(three_guests([]))
  _ = make(tab, "Mud pack", "Massage")
  tab.click("Take back Mud pack → Massage")
  expect contents(tab).ends_with("3 mud, 3 massage") and listed_exchanges(tab).is_empty()
  tab.click("Undo")
  expect contents(tab).ends_with("2 mud, 4 massage")
    and listed_exchanges(tab) == ["Mud pack → Massage"]
  tab.click("Undo")
  expect saved_spa(tab) == three_guests([]) and listed_exchanges(tab).is_empty()
}

test "one exchange is taken back from among others, and puts down what it got" {
  set_time_limit(120s)

  tab = open_spa(three_guests([]))
  for got in ["Massage", "Weight bath", "Carbonic bath"] { _ = make(tab, "Mud pack", got) }
  pick(tab, :weight)
  expect tab.is_visible("Put it down")
  tab.click("Take back Mud pack → Weight bath")
  expect listed_exchanges(tab) == ["Mud pack → Massage", "Mud pack → Carbonic bath"]
  expect contents(tab) == "2 thermal, 1 herbal, 2 carbonic, 1 mud, 4 massage"
  expect not tab.is_visible("Put it down")
}

fn open_exchanged(swaps: [(Treatment, Treatment)]) -> BrowserTab {
  var spa = spa_with(:classic, 5)
  for (gave, got) in swaps { exchange(edit spa, gave, got) }
  open_spa(spa)
}

test "a double click on Take back leaves the next exchange" {
  tab = open_exchanged([(:mud, :massage), (:thermal, :carbonic)])
  tab.double_click("Take back Mud pack → Massage")
  expect listed_exchanges(tab) == ["Thermal bath → Carbonic bath"]
}

test "a double click takes back the second of three exchanges, in one step of Undo" {
  tab = open_exchanged([(:mud, :thermal), (:thermal, :carbonic), (:mud, :massage)])
  all = listed_exchanges(tab)
  tab.double_click("Take back Thermal bath → Carbonic bath")
  is_undone = each(true, false)
  if is_undone { tab.click("Undo") } else { tab.reload() }
  expect listed_exchanges(tab) == if is_undone { all } else { [all[0], all[2]] }
}

test "a double click takes back the only exchange, and opens no form" {
  tab = open_exchanged([(:mud, :massage)])
  tab.double_click("Take back Mud pack → Massage")
  expect listed_exchanges(tab).is_empty() and tab.count(css("dialog")) == 0
}

test "an exchange isn't taken back while what it got is booked" {
  spa = spa_of(anna_with_mud_for(:weight, 1), [at(10_00, :weight, :moll)])
  tab = open_spa(spa)
  tab.click("Take back Mud pack → Weight bath")
  expect tab.is_visible(
    "The guest has no unplaced weight bath to give up. Any that they had are booked, used or exchanged."
  )
  expect saved_spa(tab) == spa and tab.is_disabled("Undo")
}

test "an exchange that another tab has taken back isn't taken back twice" {
  tab = open_spa(spa_of(anna_with_mud_for(:weight, 2)))
  newer = spa_of(anna_with_mud_for(:weight, 1))
  save_text(tab, json.encode(newer), is_heard: false)
  tab.click(css(".exchanges li:first-child button"))
  expect tab.is_visible("That has been changed in another tab.") and saved_spa(tab) == newer
}

test "a package that's all of one kind stays within its panel" {
  set_time_limit(120s)

  var spa = spa_with(:grand, 10)
  for kind in unplaced(spa, 1).filter(it => it != :thermal) { exchange(edit spa, kind, :thermal) }
  tab = open_spa(spa)
  expect contents(tab) == "16 thermal"
  for width in [1440, 390] {
    tab.resize(width, 900)
    expect not tab.overflows_horizontally(css(".ticket"))
  }
}
