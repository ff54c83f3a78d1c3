import json
import test_tabs { BrowserTab, css, open_blank_tab, wait }
import ./pages {
  back_up, guest_day, open_earlier_board, open_with, pick, save_text, saved_text, sum,
}
import ./rules/fixtures { at, spa_with }

with test_tabs

// A test can't kill the browser. Of the storage areas, only `:unsent` is written to disk at once.
test "a booking is saved where a crash of the browser won't lose it" {
  tab = open_with([])
  pick(tab, :mud)
  tab.click("Hévíz at 10:00")
  expect (tab.stored(:unsent, "spa") else "").contains(json.encode(at(10_00, :mud, :heviz)))
}

test "an earlier version's board is moved, and stays where it was if there's no room" {
  earlier = json.encode(spa_with(:classic, 5, [at(9_00, :mud, :heviz)]))
  is_full = each(false, true)
  tab = open_earlier_board(earlier, is_full: is_full)
  expect sum(tab) == "0 1 9 10" and tab.screen().contains(not_saved) == is_full
  expect tab.stored(:local, "spa") == if is_full { some(earlier) } else { none }

  tab.set_storage_full(false)
  tab.click("Stamp Anna Tóth's mud pack as used")
  tab.reload()
  expect sum(tab) == "1 0 9 10"
}

const not_saved = "Your changes couldn't be saved on this device."

// Anna's bath is saved, and then her mud pack can't be.
fn book_with_storage_full() -> BrowserTab {
  tab = open_with([at(9_00, :thermal, :sisi)])
  tab.set_storage_full(true)
  pick(tab, :mud)
  expect not tab.screen().contains(not_saved)
  tab.click("Hévíz at 12:00")
  expect guest_day(tab) == ["Thermal bath 09:00", "Mud pack 12:00"]
  expect tab.screen().contains(not_saved)
  tab
}

test "a change that isn't saved says so, and the next that is gets the usual message" {
  tab = open_with([])
  tab.set_storage_full(true)
  pick(tab, :mud)
  tab.click("Hévíz at 12:00")
  expect guest_day(tab) == ["Mud pack 12:00"]
  expect tab.is_visible("Mud pack: Mon 12:00, Hévíz. This change isn't saved.")
  expect tab.has_text(css(".unsaved"), "Work in this tab alone until they're saved.")

  tab.set_storage_full(false)
  pick(tab, :thermal)
  tab.click("Sisi at 09:00")
  expect tab.is_visible("Thermal bath: Mon 09:00, Sisi.") and tab.count(css(".unsaved")) == 0
  tab.reload()
  expect guest_day(tab) == ["Thermal bath 09:00", "Mud pack 12:00"]
}

// The other changes that are confirmed: the presses that make each, and its message.
const confirmed: List<(List<Text>, Text)> = [
  (
    ["Place a mud pack, 3 left", "Next day", "Hévíz at 08:00, 1 won't fit"],
    "Mud pack: Tue 08:00, Hévíz. Now 1 treatment won't fit.",
  ),
  (["Plan the rest", "Early, from about 08:00"], "Booked 10 treatments over the stay."),
  (
    ["Change guest", "Remove guest", "Remove"],
    "Removed Anna Tóth and their bookings. Undo brings them back.",
  ),
]

test "with the storage full, every message that confirms a change says that it isn't saved" {
  set_time_limit(120s)

  tab = open_with([])
  tab.set_storage_full(true)
  (presses, message) = confirmed[each(0..confirmed.size)]
  for target in presses { tab.click(target) }
  expect tab.is_visible("{message} This change isn't saved.")
}

test "a first visit says so if its sample week isn't saved" {
  tab = open_blank_tab()
  tab.set_storage_full(true)
  tab.visit("/")
  expect tab.screen().contains("clears the board for your own. This change isn't saved.")
}

test "with the storage full, the warning stays, and a reload loses only what wasn't saved" {
  tab = book_with_storage_full()
  wait(5m)
  expect tab.screen().contains(not_saved)
  tab.reload()
  expect guest_day(tab) == ["Thermal bath 09:00"] and sum(tab) == "0 1 9 10"
  expect not tab.screen().contains(not_saved)
}

test "with the storage full, the warning can't be dismissed, and covers later changes" {
  tab = book_with_storage_full()
  expect tab.count(css("[role=alert] button")) == 0
  tab.click("Stamp Anna Tóth's thermal bath as used")
  expect sum(tab) == "1 1 8 10" and tab.screen().contains(not_saved)
}

test "the browser asks before unsaved changes are left, and not once they're saved" {
  tab = book_with_storage_full()
  is_still_full = each(true, false)
  tab.set_storage_full(is_still_full)
  tab.click("Stamp Anna Tóth's thermal bath as used")
  tab.reload()
  expect tab.browser_messages().has("Leave site?") == is_still_full
}

test "with the storage full, a backup has the booking that wasn't saved" {
  tab = book_with_storage_full()
  expect json.decode<Spa>(back_up(tab)).bookings
    == [at(9_00, :thermal, :sisi), at(12_00, :mud, :heviz)]
}

test "once the storage has room again, the next change saves the earlier one too" {
  tab = book_with_storage_full()
  tab.set_storage_full(false)
  tab.click("Stamp Anna Tóth's thermal bath as used")
  expect not tab.screen().contains(not_saved)
  tab.reload()
  expect guest_day(tab) == ["Thermal bath 09:00", "Mud pack 12:00"] and sum(tab) == "1 1 8 10"
}

test "after a failed save, Undo and Redo don't erase what another tab has saved" {
  tab = book_with_storage_full()
  tab.click("Stamp Anna Tóth's thermal bath as used")
  tab.set_storage_full(false)
  newer = json.encode(spa_with(:classic, 5, [at(14_00, :herbal, :sisi)]))
  save_text(tab, newer)
  for button in ["Undo", "Redo"] {
    tab.click(button)
    expect saved_text(tab) == newer and tab.screen().contains(not_saved)
  }

  // With nothing of its own left to save, this tab catches up.
  for _ in 0..2 { tab.click("Undo") }
  expect saved_text(tab) == newer and guest_day(tab) == ["Herbal bath 14:00"]
  expect not tab.screen().contains(not_saved)
}
