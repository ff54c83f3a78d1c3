// What the desk can do while the saved board can't be read.
import json
import test_tabs { BrowserTab, css, wait }
import ./pages {
  add_outing, back_up, check_in_klaus, close_place, open_earlier_board, open_spa, open_with,
  restore, save_text, saved_spa, saved_text, show_screen, stamp,
}
import ./rules/fixtures { anna_with_mud_for, at, closed, guest_with, monday, spa_of, spa_with }
import ./rules/guest { Guest, Stay }
import ./rules/spa { Spa }

with test_tabs

const refusal = "The saved board can't be read. Restore a backup or clear the board first."
const warning = "The saved board couldn't be read."
const question = "The saved board that can't be read will go, and Undo won't bring it back. A backup would keep it."

fn open_garbled() -> BrowserTab {
  tab = open_spa(Spa())
  save_text(tab, "garbled")
  tab.reload()
  tab
}

// Each way to replace the board: its question's yes, and how many guests it leaves.
table Replacement | yes: Str  | guests: Int {
  try_sample      | "Replace" | 11
  clear           | "Clear"   | 0
  restore         | "Replace" | 1
}

fn begin_replacing(tab: BrowserTab, replacement: Replacement) {
  match replacement {
    :try_sample => tab.click("Try a sample week")
    :clear => for target in ["More", "Clear the board"] { tab.click(target) }
    :restore => restore(tab, json.encode(spa_with(:grand, 10)))
  }
}

test "an unreadable board is kept after a no, and replaced for good after a yes" {
  set_time_limit(120s)

  replacement = Replacement.all[each(0..Replacement.all.size)]
  tab = open_garbled()
  expect tab.count(css("main > .alert")) == 1 and saved_text(tab) == "garbled"
  begin_replacing(tab, replacement)
  expect tab.is_visible(question)
  tab.click("Cancel")
  for _ in 0..2 {
    expect tab.screen().contains(warning) and back_up(tab) == "garbled"
    tab.reload()
  }

  begin_replacing(tab, replacement)
  tab.click(replacement.yes)
  expect not tab.screen().contains(warning) and tab.is_disabled("Undo")
  expect tab.count(css("main > .alert")) == 0 and tab.count(css(".guest")) == replacement.guests
  expect saved_spa(tab).guests.size == replacement.guests and back_up(tab) == saved_text(tab)
}

test "a check-in is refused until an unreadable board is cleared" {
  button = each("Check in", "Check in and plan")
  tab = open_garbled()
  check_in_klaus(tab, button: button)
  expect tab.is_visible(refusal) and tab.value("Name") == "Klaus"
  tab.click("Cancel")
  expect back_up(tab) == "garbled"

  for target in ["More", "Clear the board", "Clear"] { tab.click(target) }
  check_in_klaus(tab, button: button)
  expect saved_spa(tab).guests.size == 1
}

test "a closure is refused while the board is unreadable" {
  tab = open_garbled()
  close_place(tab, "Sisi", 2)
  expect tab.is_visible(refusal) and tab.value("Reason") == "Repairs"
  tab.click("Cancel")
  expect back_up(tab) == "garbled"
}

test "an empty board that can be read takes the sample week without a question" {
  tab = open_spa(Spa())
  tab.click("Try a sample week")
  expect tab.count(css("dialog")) == 0 and saved_spa(tab).guests.size == 11
}

// Anna has an exchange and three bookings, Moll has a closure, and Otto has left.
fn board_in_use() -> Spa {
  var spa = spa_of(anna_with_mud_for(:weight, 1), [
    at(8_00, :thermal, :sisi), at(9_00, :carbonic, :gellert), at(13_00, :mud, :heviz),
  ])
  stay = Stay { first_day: monday - 2, days: 2 }
  _ = spa.check_in(Guest { ..guest_with(:weekend, 2), name: "Otto", stay })
  spa.set_closure(none, closed(:moll, 8_00, 9_00))
  spa
}

// Leaves a step to undo and one to redo, which may not have been saved.
fn open_in_use(is_unsaved: Bool) -> BrowserTab {
  tab = open_spa(board_in_use())
  tab.set_storage_full(is_unsaved)
  for treatment in ["carbonic bath", "thermal bath"] { stamp(tab, treatment) }
  tab.click("Undo")
  tab.set_storage_full(false)
  tab
}

// The screen of each change, the presses that lead up to it, and the one that makes it.
fn changes() -> List<(Text, List<Text>, Text)> {
  (bath, mud) = (css("[data-place=sisi] .block"), css("[data-place=heviz] .block"))
  [
    ("Board", [], "Undo"),
    ("Board", [], "Redo"),
    ("Board", [], "Stamp Anna Tóth's thermal bath as used"),
    ("Board", [bath], "Mark as used"),
    ("Board", [], "Take back Mud pack → Weight bath"),
    ("Board", ["Place a weight bath, 1 left"], "Moll at 10:00, 1 won't fit"),
    ("Board", [mud, "Move"], "Hévíz at 14:00, 1 won't fit"),
    ("Board", [mud], "Return to the package"),
    ("Board", [bath, "Return to the package"], "Yes"),
    ("Board", ["Plan the rest"], "Early, from about 08:00"),
    ("Board", ["Exchange a treatment"], "Save"),
    ("Board", ["Change guest", "Grand cure"], "Save"),
    ("Board", ["Change guest", "Remove guest"], "Remove"),
    ("Guests", ["Forget those who have left"], "Forget"),
    ("Closures", [], "Remove Moll's closure for Repairs"),
    ("Closures", ["Change Moll's closure for Repairs", "Sun"], "Save"),
  ]
}

test "no change is made once the board is unreadable, however late that happens" {
  set_time_limit(5m)

  (screen, presses, last) = changes()[each(0..changes().size)]
  (is_heard, is_unsaved) = each((true, false), (false, false), (false, true))
  tab = open_in_use(is_unsaved)
  show_screen(tab, screen)
  for target in presses { tab.click(target) }
  forms = tab.count(css("dialog form"))
  save_text(tab, "garbled", is_heard: is_heard)
  tab.click(last)
  expect saved_text(tab) == "garbled" and tab.count(css("dialog form")) == forms
  expect tab.is_visible(refusal) and tab.screen().contains(warning)
  expect tab.count(css(".unsaved")) == Int(is_unsaved)
}

test "a yes to a rebooking is refused once the board is unreadable" {
  set_time_limit(120s)

  tab = open_spa(board_in_use())
  close_place(tab, "Hévíz", 1)
  save_text(tab, "garbled", is_heard: each(true, false))
  tab.click("Yes")
  expect saved_text(tab) == "garbled"
  expect tab.is_visible(refusal) and tab.value("Reason") == "Repairs"
}

test "a yes to the usual question isn't a yes to losing an unreadable board" {
  set_time_limit(5m)

  tab = open_in_use(each(false, true))
  yes = each("Clear", "Replace")
  begin_replacing(tab, if yes == "Clear" { :clear } else { :restore })
  save_text(tab, "garbled", is_heard: each(true, false))
  tab.double_click(yes)
  expect saved_text(tab) == "garbled" and tab.has_text(css("dialog"), question)
  wait(1s)
  tab.click(yes)
  expect saved_spa(tab) == if yes == "Clear" { Spa() } else { spa_with(:grand, 10) }
  expect not tab.screen().contains(warning) and tab.is_disabled("Undo")
}

test "a yes to losing an unreadable board replaces no other" {
  set_time_limit(120s)

  newer = each("garbled anew", json.encode(Spa()), json.encode(board_in_use()))
  tab = open_garbled()
  begin_replacing(tab, :try_sample)
  save_text(tab, newer, is_heard: each(true, false))
  tab.click("Replace")
  expect saved_text(tab) == newer and tab.is_visible("That has been changed in another tab.")
}

test "a backup of a board that can't be read has its saved text, until a new board is begun" {
  set_time_limit(120s)

  tab = open_with([at(10_00, :mud, :heviz)])
  saved = saved_text(tab)
  unreadable = each(
    saved.replace("heviz", "sisi"),   // It breaks a rule.
    saved.replace("heviz", "sauna"),  // It's from another version of the house.
    saved.replace("\}]", ""),         // It's damaged.
  )
  save_text(tab, unreadable)

  is_reopened = each(true, false)
  if is_reopened { tab.reload() }
  tab.set_storage_full(each(false, true))
  expect back_up(tab) == unreadable

  // A page that was open already still has the last board that it could read.
  tab.click("More")
  expect tab.is_visible("Download the board as shown") == not is_reopened
  if not is_reopened {
    for target in ["Download the board as shown", "More"] { tab.click(target) }
    expect tab.downloads()[1].text() == saved
  }

  for target in ["Load the sample week", "Replace"] { tab.click(target) }
  expect json.decode<Spa>(back_up(tab)).guests.size == 11
}

test "a backup has the unreadable text even if this tab hasn't heard, or has unsaved changes" {
  tab = open_in_use(each(false, true))
  save_text(tab, "garbled", is_heard: each(true, false))
  expect back_up(tab) == "garbled"
}

test "an earlier version's unreadable board is kept and guarded, with or without room to move it" {
  (is_full, moved) = each((false, "garbled"), (true, ""))
  tab = open_earlier_board("garbled", is_full: is_full)
  expect saved_text(tab) == moved
  tab.set_storage_full(false)
  expect tab.screen().contains(warning) and back_up(tab) == "garbled"
  check_in_klaus(tab)
  expect tab.is_visible(refusal) and saved_text(tab) == moved
  for target in ["Cancel", "More", "Clear the board", "Clear"] { tab.click(target) }
  expect saved_spa(tab) == Spa() and not tab.screen().contains(warning)
}

test "after a yes that can't be saved, work goes on, and is saved once there's room" {
  tab = open_garbled()
  tab.set_storage_full(true)
  replacement = each(Replacement.clear, Replacement.restore)
  begin_replacing(tab, replacement)
  tab.click(replacement.yes)
  expect tab.count(css(".unsaved")) == 1 and not tab.screen().contains(warning)
  tab.set_storage_full(false)
  check_in_klaus(tab)
  expect saved_spa(tab).guests.size == replacement.guests + 1

  // That yes is used up.
  save_text(tab, "garbled")
  check_in_klaus(tab)
  expect tab.is_visible(refusal) and saved_text(tab) == "garbled"
}

test "a yes that can't be saved covers that text alone, for as long as nothing readable follows" {
  tab = open_garbled()
  tab.set_storage_full(true)
  for target in ["More", "Clear the board", "Clear"] { tab.click(target) }
  tab.set_storage_full(false)
  for (text, is_warned) in [
    ("garbled anew", true), ("garbled", false), (json.encode(Spa()), false), ("garbled", true),
  ] {
    save_text(tab, text)
    expect tab.screen().contains(warning) == is_warned
  }
}

test "the warning goes, and changes are made again, once another tab has mended the board" {
  tab = open_garbled()
  save_text(tab, json.encode(spa_with(:grand, 10)))
  expect not tab.screen().contains(warning)
  check_in_klaus(tab)
  expect saved_spa(tab).guests.size == 2
}

test "an outing's form names a mistake, and then the unreadable board, and keeps its hours" {
  tab = open_spa(spa_with(:classic, 5))
  add_outing(tab, "Mon Mar 1", "12:00", "11:00")
  expect tab.texts(css("dialog .alert")) == ["The hours have to end after they start."]
  tab.type("To", "14:00")
  expect tab.count(css("dialog .alert")) == 0
  save_text(tab, "garbled", is_heard: each(true, false))
  tab.click("Save")
  expect tab.texts(css("dialog .alert")) == [refusal] and saved_text(tab) == "garbled"
  expect (tab.value("From"), tab.value("To")) == ("{12 * 60}", "{14 * 60}")
}
