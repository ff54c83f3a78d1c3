import json
import test_tabs { open_tab }
import ./pages { choose_guest, guest_day, open_spa, open_with, pick, sum }
import ./rules/fixtures { at, dawn, guest_with, spa_with }

with test_tabs

test "a change is undone and redone, by button or by key" {
  tab = open_with([])
  expect tab.is_disabled("Undo")
  pick(tab, :mud)
  tab.click("Hévíz at 10:00")
  by_key = each(false, true)
  if by_key { tab.press("ctrl+z") } else { tab.click("Undo") }
  expect sum(tab) == "0 0 10 10"
  if by_key { tab.press("ctrl+shift+z") } else { tab.click("Redo") }
  expect guest_day(tab) == ["Mud pack 10:00"] and tab.is_disabled("Redo")
}

test "two tabs that want one slot see each other's work, and can't undo it" {
  first = open_with([])
  second = open_tab("/")
  choose_guest(second, "Béla Papp")
  for tab in [first, second] { pick(tab, :mud) }
  expect second.is_visible("Hévíz at 10:00")
  first.click("Hévíz at 10:00")
  expect not second.is_visible("Hévíz at 10:00")
  second.click("Hévíz at 11:00")
  expect first.is_disabled("Undo")
  second.click("Undo")
  expect guest_day(first) == ["Mud pack 10:00"]
}

test "a slot that another tab has just taken is refused, even before this one hears" {
  var newer = spa_with(:classic, 5)
  tab = open_spa(newer)
  pick(tab, :mud)
  other = newer.check_in(Guest { ..guest_with(:weekend, 2), name: "Béla Papp" })
  newer.book(at(10_00, :mud, :heviz, guest: other), dawn)
  tab.store(:local, "spa", json.encode(newer), is_heard: false)
  tab.click("Hévíz at 10:00")
  expect tab.is_visible("Hévíz is taken 10:00–11:00, cleaning included.")
    and sum(tab) == "0 0 10 10"
}

test "Undo doesn't erase a change that this tab hasn't heard of" {
  tab = open_with([])
  pick(tab, :mud)
  tab.click("Hévíz at 10:00")
  newer = spa_with(:classic, 5, [at(10_00, :mud, :heviz), at(14_00, :herbal, :sisi)])
  tab.store(:local, "spa", json.encode(newer), is_heard: false)
  tab.click("Undo")
  expect sum(tab) == "0 2 8 10"
}
