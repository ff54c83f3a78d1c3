import json
import test_tabs { BrowserTab, css, open_blank_tab, open_tab, wait }
import ./pages {
  back_up, check_in_klaus, choose_guest, guest_day, open_earlier_board, open_spa, open_with, pick,
  save_text, saved_spa, saved_text, stamp, sum,
}
import ./rules/fixtures { at, dawn, guest_with, lunch, monday, spa_with }
import ./rules/guest { Stay }

with test_tabs

test "a change is undone and redone, by button or by key" {
  tab = open_with([])
  expect tab.is_disabled("Undo")
  pick(tab, :mud)
  tab.click("Hévíz at 10:00")
  by_key = each(false, true)
  if by_key { tab.press("ctrl+z") } else { tab.click("Undo") }
  expect sum(tab) == "0 0 10 10"
  if by_key { tab.press("ctrl+shift+z") } else { tab.click("Redo") }
  expect guest_day(tab) == ["Mud pack 10:00"] and tab.is_disabled("Redo")
}

test "two tabs that want one slot see each other's work, and can't undo it" {
  set_time_limit(120s)

  first = open_with([])
  second = open_tab("/")
  choose_guest(second, "Béla Papp")
  for tab in [first, second] { pick(tab, :mud) }
  expect second.is_visible("Hévíz at 10:00")
  first.click("Hévíz at 10:00")
  expect not second.is_visible("Hévíz at 10:00")
  second.click("Hévíz at 11:00")
  expect first.is_disabled("Undo")
  second.click("Undo")
  expect guest_day(first) == ["Mud pack 10:00"]
}

test "a slot that another tab has just taken is refused, even before this one hears" {
  var newer = spa_with(:classic, 5)
  tab = open_spa(newer)
  pick(tab, :mud)
  other = newer.check_in(Guest { ..guest_with(:weekend, 2), name: "Béla Papp" })
  newer.book(at(10_00, :mud, :heviz, guest: other), dawn)
  save_text(tab, json.encode(newer), is_heard: false)
  tab.click("Hévíz at 10:00")
  expect tab.is_visible("Hévíz is taken 10:00–11:00, cleaning included.")
    and sum(tab) == "0 0 10 10"
  expect tab.is_visible("Put it down")
}

test "Undo doesn't erase a change that this tab hasn't heard of" {
  tab = open_with([])
  pick(tab, :mud)
  tab.click("Hévíz at 10:00")
  newer = spa_with(:classic, 5, [at(10_00, :mud, :heviz), at(14_00, :herbal, :sisi)])
  save_text(tab, json.encode(newer), is_heard: false)
  tab.click("Undo")
  expect sum(tab) == "0 2 8 10"
}

// Every dialog that ends by replacing or removing guests: the presses that open it, and the rest.
const dialogs: List<(List<Text>, List<Text>)> = [
  (["Anna Tóth", "Change guest"], ["Save"]),
  (["Anna Tóth", "Change guest"], ["Remove guest", "Remove"]),
  (["Anna Tóth", "Change guest", "Remove guest"], ["Remove"]),
  (["Forget those who have left"], ["Forget"]),
  (["More", "Clear the board"], ["Clear"]),
  (["More", "Load the sample week"], ["Replace"]),
]

test "no dialog acts on a guest whom another tab has changed since it opened" {
  set_time_limit(120s)

  anna = Guest { ..guest_with(:weekend, 2), stay: Stay { first_day: monday - 2, days: 2 } }
  var before = Spa(), after = Spa()
  _ = before.check_in(anna)
  _ = after.check_in(each(Guest { ..anna, package: :grand }, Guest { ..anna, name: "Otto" }))

  tab = open_spa(before)
  tab.click(css("[role=tab]", text: "Guests"))
  (opening, rest) = dialogs[each(0..dialogs.size)]
  for target in opening { tab.click(target) }
  save_text(tab, json.encode(after), is_heard: each(true, false))
  for target in rest { tab.click(target) }
  expect saved_text(tab) == json.encode(after)
  expect tab.is_visible("That has been changed in another tab.")
  expect not tab.screen().contains("Removed")
}

// A test can't kill the browser. Of the storage areas, only `:unsent` is written to disk at once.
test "a booking is saved where a crash of the browser won't lose it" {
  tab = open_with([])
  pick(tab, :mud)
  tab.click("Hévíz at 10:00")
  expect (tab.stored(:unsent, "spa") else "").contains(json.encode(at(10_00, :mud, :heviz)))
}

test "an earlier version's board is moved, and stays where it was if there's no room" {
  earlier = json.encode(spa_with(:classic, 5, [at(9_00, :mud, :heviz)]))
  is_full = each(false, true)
  tab = open_earlier_board(earlier, is_full: is_full)
  expect sum(tab) == "0 1 9 10" and tab.screen().contains(not_saved) == is_full
  expect tab.stored(:local, "spa") == if is_full { some(earlier) } else { none }

  tab.set_storage_full(false)
  tab.click("Stamp Anna Tóth's mud pack as used")
  tab.reload()
  expect sum(tab) == "1 0 9 10"
}

test "an earlier version's board is kept and reported if it can't be read" {
  tab = open_earlier_board("garbled")
  expect tab.screen().contains("The saved board couldn't be read.") and saved_text(tab) == "garbled"
}

const not_saved = "Your changes couldn't be saved on this device."

// Anna's bath is saved, and then her mud pack can't be.
fn book_with_storage_full() -> BrowserTab {
  tab = open_with([at(9_00, :thermal, :sisi)])
  tab.set_storage_full(true)
  pick(tab, :mud)
  expect not tab.screen().contains(not_saved)
  tab.click("Hévíz at 12:00")
  expect guest_day(tab) == ["Thermal bath 09:00", "Mud pack 12:00"]
  expect tab.screen().contains(not_saved)
  tab
}

test "a change that isn't saved says so, and the next that is gets the usual message" {
  tab = open_with([])
  tab.set_storage_full(true)
  pick(tab, :mud)
  tab.click("Hévíz at 12:00")
  expect guest_day(tab) == ["Mud pack 12:00"]
  expect tab.is_visible("Mud pack: Mon 12:00, Hévíz. This change isn't saved.")
  expect tab.has_text(css(".unsaved"), "Work in this tab alone until they're saved.")

  tab.set_storage_full(false)
  pick(tab, :thermal)
  tab.click("Sisi at 09:00")
  expect tab.is_visible("Thermal bath: Mon 09:00, Sisi.") and tab.count(css(".unsaved")) == 0
  tab.reload()
  expect guest_day(tab) == ["Thermal bath 09:00", "Mud pack 12:00"]
}

// The other changes that are confirmed: the presses that make each, and its message.
const confirmed: List<(List<Text>, Text)> = [
  (
    ["Place a mud pack, 3 left", "Next day", "Hévíz at 08:00, 1 won't fit"],
    "Mud pack: Tue 08:00, Hévíz. Now 1 treatment won't fit.",
  ),
  (["Plan the rest", "Early, from about 08:00"], "Booked 10 treatments over the stay."),
  (
    ["Change guest", "Remove guest", "Remove"],
    "Removed Anna Tóth and their bookings. Undo brings them back.",
  ),
]

test "with the storage full, every message that confirms a change says that it isn't saved" {
  set_time_limit(120s)

  tab = open_with([])
  tab.set_storage_full(true)
  (presses, message) = confirmed[each(0..confirmed.size)]
  for target in presses { tab.click(target) }
  expect tab.is_visible("{message} This change isn't saved.")
}

test "a first visit says so if its sample week isn't saved" {
  tab = open_blank_tab()
  tab.set_storage_full(true)
  tab.visit("/")
  expect tab.screen().contains("clears the board for your own. This change isn't saved.")
}

test "with the storage full, the warning stays, and a reload loses only what wasn't saved" {
  tab = book_with_storage_full()
  wait(5m)
  expect tab.screen().contains(not_saved)
  tab.reload()
  expect guest_day(tab) == ["Thermal bath 09:00"] and sum(tab) == "0 1 9 10"
  expect not tab.screen().contains(not_saved)
}

test "with the storage full, the warning can't be dismissed, and covers later changes" {
  tab = book_with_storage_full()
  expect tab.count(css("[role=alert] button")) == 0
  tab.click("Stamp Anna Tóth's thermal bath as used")
  expect sum(tab) == "1 1 8 10" and tab.screen().contains(not_saved)
}

test "the browser asks before unsaved changes are left, and not once they're saved" {
  tab = book_with_storage_full()
  is_still_full = each(true, false)
  tab.set_storage_full(is_still_full)
  tab.click("Stamp Anna Tóth's thermal bath as used")
  tab.reload()
  expect tab.browser_messages().has("Leave site?") == is_still_full
}

test "with the storage full, a backup has the booking that wasn't saved" {
  tab = book_with_storage_full()
  expect json.decode<Spa>(back_up(tab)).bookings
    == [at(9_00, :thermal, :sisi), at(12_00, :mud, :heviz)]
}

test "once the storage has room again, the next change saves the earlier one too" {
  tab = book_with_storage_full()
  tab.set_storage_full(false)
  tab.click("Stamp Anna Tóth's thermal bath as used")
  expect not tab.screen().contains(not_saved)
  tab.reload()
  expect guest_day(tab) == ["Thermal bath 09:00", "Mud pack 12:00"] and sum(tab) == "1 1 8 10"
}

test "after a failed save, Undo and Redo don't erase what another tab has saved" {
  tab = book_with_storage_full()
  tab.click("Stamp Anna Tóth's thermal bath as used")
  tab.set_storage_full(false)
  newer = json.encode(spa_with(:classic, 5, [at(14_00, :herbal, :sisi)]))
  save_text(tab, newer)
  for button in ["Undo", "Redo"] {
    tab.click(button)
    expect saved_text(tab) == newer and tab.screen().contains(not_saved)
  }

  // With nothing of its own left to save, this tab catches up.
  for _ in 0..2 { tab.click("Undo") }
  expect saved_text(tab) == newer and guest_day(tab) == ["Herbal bath 14:00"]
  expect not tab.screen().contains(not_saved)
}

test "if a soak can't be returned after all, its massage isn't either" {
  set_time_limit(120s)

  (bath, massage) = (at(9_00, :thermal, :sisi), at(11_00, :massage, :ilona))
  tab = open_with([bath, massage])
  tab.click(css("[data-place=sisi] .block"))
  tab.click("Return to the package")
  open_tab("/").click("Stamp Anna Tóth's thermal bath as used")
  tab.click("Return both")
  expect tab.is_visible("That has been changed in another tab.") and sum(tab) == "1 1 8 10"
}

test "stamping, moving, returning, removing a guest and checking one in leave a closure alone" {
  set_time_limit(120s)

  var board = spa_with(:classic, 5, [at(8_00, :thermal, :sisi), at(13_00, :mud, :heviz)])
  board.set_closure(none, lunch)
  tab = open_spa(board)
  stamp(tab, "thermal bath")
  mud = css("[data-place=heviz] .block")
  for target in [mud, "Move", "Hévíz at 14:00"] { tab.click(target) }
  expect guest_day(tab) == ["Thermal bath 08:00", "Mud pack 14:00"]
  for target in [mud, "Return to the package"] { tab.click(target) }
  expect sum(tab) == "1 0 9 10"
  for target in ["Change guest", "Remove guest", "Remove"] { tab.click(target) }
  check_in_klaus(tab)
  tab.reload()
  expect tab.texts(css(".guest strong")) == ["Klaus"] and saved_spa(tab).closures == [lunch]
}
