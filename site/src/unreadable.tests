// What the desk can do while the saved board can't be read.
import json
import test_tabs { BrowserTab, css }
import ./pages { close_place, open_spa, save_text, saved_spa, saved_text }
import ./rules/fixtures { spa_with }
import ./rules/spa { Spa }

with test_tabs

const refusal = "The saved board can't be read. Restore a backup or clear the board first."
const warning = "The saved board couldn't be read."
const question = "The saved board that can't be read will go, and Undo won't bring it back. A backup would keep it."

fn open_garbled() -> BrowserTab {
  tab = open_spa(Spa())
  save_text(tab, "garbled")
  tab.reload()
  tab
}

fn backup(tab: BrowserTab) -> Text {
  for target in ["More", "Download a backup"] { tab.click(target) }
  (tab.downloads().last() else panic("nothing was downloaded")).text()
}

fn restore(tab: BrowserTab) {
  tab.add_file("good.json", "application/json", json.encode(spa_with(:grand, 10)).bytes)
  for target in ["More", "Restore a backup"] { tab.click(target) }
  tab.type("Backup file", "good.json")
}

// Each way to replace the board: its question's yes, and how many guests it leaves.
table Replacement | yes: Str  | guests: Int {
  try_sample      | "Replace" | 11
  clear           | "Clear"   | 0
  restore         | "Replace" | 1
}

fn begin(tab: BrowserTab, replacement: Replacement) {
  match replacement {
    :try_sample => tab.click("Try a sample week")
    :clear => for target in ["More", "Clear the board"] { tab.click(target) }
    :restore => restore(tab)
  }
}

test "an unreadable board is kept after a no, and replaced for good after a yes" {
  replacement = Replacement.all[each(0..Replacement.all.size)]
  tab = open_garbled()
  begin(tab, replacement)
  expect tab.is_visible(question)
  tab.click("Cancel")
  for _ in 0..2 {
    expect tab.screen().contains(warning) and backup(tab) == "garbled"
    tab.reload()
  }

  begin(tab, replacement)
  tab.click(replacement.yes)
  expect not tab.screen().contains(warning) and tab.is_disabled("Undo")
  expect saved_spa(tab).guests.size == replacement.guests and backup(tab) == saved_text(tab)
}

fn check_in(tab: BrowserTab, button: Str) {
  tab.click("New guest")
  tab.type("Name", "Klaus")
  tab.type("Room", "301")
  tab.click(button)
}

test "a check-in is refused until an unreadable board is cleared" {
  button = each("Check in", "Check in and plan")
  tab = open_garbled()
  check_in(tab, button)
  expect tab.is_visible(refusal) and tab.value("Name") == "Klaus"
  tab.click("Cancel")
  expect backup(tab) == "garbled"

  for target in ["More", "Clear the board", "Clear"] { tab.click(target) }
  check_in(tab, button)
  expect saved_spa(tab).guests.size == 1
}

test "a closure is refused while the board is unreadable" {
  tab = open_garbled()
  close_place(tab, "Sisi", 2)
  expect tab.is_visible(refusal) and tab.value("Reason") == "Repairs"
  tab.click("Cancel")
  expect backup(tab) == "garbled"
}

test "an empty board that can be read takes the sample week without a question" {
  tab = open_spa(Spa())
  tab.click("Try a sample week")
  expect tab.count(css("dialog")) == 0 and saved_spa(tab).guests.size == 11
}
