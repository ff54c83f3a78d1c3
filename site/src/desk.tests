import json
import test_tabs { css, open_tab }
import ./pages {
  check_in_klaus, choose_guest, guest_day, open_spa, open_with, pick, save_text, saved_spa,
  saved_text, stamp, sum,
}
import ./rules/fixtures { at, dawn, guest_with, lunch, monday, spa_with }
import ./rules/guest { Stay }

with test_tabs

test "a change is undone and redone, by button or by key" {
  tab = open_with([])
  expect tab.is_disabled("Undo")
  pick(tab, :mud)
  tab.click("Hévíz at 10:00")
  by_key = each(false, true)
  if by_key { tab.press("ctrl+z") } else { tab.click("Undo") }
  expect sum(tab) == "0 0 10 10"
  if by_key { tab.press("ctrl+shift+z") } else { tab.click("Redo") }
  expect guest_day(tab) == ["Mud pack 10:00"] and tab.is_disabled("Redo")
}

test "two tabs that want one slot see each other's work, and can't undo it" {
  set_time_limit(120s)

  first = open_with([])
  second = open_tab("/")
  choose_guest(second, "Béla Papp")
  for tab in [first, second] { pick(tab, :mud) }
  expect second.is_visible("Hévíz at 10:00")
  first.click("Hévíz at 10:00")
  expect not second.is_visible("Hévíz at 10:00")
  second.click("Hévíz at 11:00")
  expect first.is_disabled("Undo")
  second.click("Undo")
  expect guest_day(first) == ["Mud pack 10:00"]
}

test "a slot that another tab has just taken is refused, even before this one hears" {
  var newer = spa_with(:classic, 5)
  tab = open_spa(newer)
  pick(tab, :mud)
  other = newer.check_in(Guest { ..guest_with(:weekend, 2), name: "Béla Papp" })
  newer.book(at(10_00, :mud, :heviz, guest: other), dawn)
  save_text(tab, json.encode(newer), is_heard: false)
  tab.click("Hévíz at 10:00")
  expect tab.is_visible("Hévíz is taken 10:00–11:00, cleaning included.")
    and sum(tab) == "0 0 10 10"
  expect tab.is_visible("Put it down")
}

test "Undo doesn't erase a change that this tab hasn't heard of" {
  tab = open_with([])
  pick(tab, :mud)
  tab.click("Hévíz at 10:00")
  newer = spa_with(:classic, 5, [at(10_00, :mud, :heviz), at(14_00, :herbal, :sisi)])
  save_text(tab, json.encode(newer), is_heard: false)
  tab.click("Undo")
  expect sum(tab) == "0 2 8 10"
}

// Every dialog that ends by replacing or removing guests: the presses that open it, and the rest.
const dialogs: List<(List<Text>, List<Text>)> = [
  (["Anna Tóth", "Change guest"], ["Save"]),
  (["Anna Tóth", "Change guest"], ["Remove guest", "Remove"]),
  (["Anna Tóth", "Change guest", "Remove guest"], ["Remove"]),
  (["Forget those who have left"], ["Forget"]),
  (["More", "Clear the board"], ["Clear"]),
  (["More", "Load the sample week"], ["Replace"]),
]

test "no dialog acts on a guest whom another tab has changed since it opened" {
  set_time_limit(120s)

  anna = Guest { ..guest_with(:weekend, 2), stay: Stay { first_day: monday - 2, days: 2 } }
  var before = Spa(), after = Spa()
  _ = before.check_in(anna)
  _ = after.check_in(each(Guest { ..anna, package: :grand }, Guest { ..anna, name: "Otto" }))

  tab = open_spa(before)
  tab.click(css("[role=tab]", text: "Guests"))
  (opening, rest) = dialogs[each(0..dialogs.size)]
  for target in opening { tab.click(target) }
  save_text(tab, json.encode(after), is_heard: each(true, false))
  for target in rest { tab.click(target) }
  expect saved_text(tab) == json.encode(after)
  expect tab.is_visible("That has been changed in another tab.")
  expect not tab.screen().contains("Removed")
}

test "if a soak can't be returned after all, its massage isn't either" {
  set_time_limit(120s)

  (bath, massage) = (at(9_00, :thermal, :sisi), at(11_00, :massage, :ilona))
  tab = open_with([bath, massage])
  tab.click(css("[data-place=sisi] .block"))
  tab.click("Return to the package")
  open_tab("/").click("Stamp Anna Tóth's thermal bath as used")
  tab.click("Return both")
  expect tab.is_visible("That has been changed in another tab.") and sum(tab) == "1 1 8 10"
}

test "stamping, moving, returning, removing a guest and checking one in leave a closure alone" {
  set_time_limit(120s)

  var board = spa_with(:classic, 5, [at(8_00, :thermal, :sisi), at(13_00, :mud, :heviz)])
  board.set_closure(none, lunch)
  tab = open_spa(board)
  stamp(tab, "thermal bath")
  mud = css("[data-place=heviz] .block")
  for target in [mud, "Move", "Hévíz at 14:00"] { tab.click(target) }
  expect guest_day(tab) == ["Thermal bath 08:00", "Mud pack 14:00"]
  for target in [mud, "Return to the package"] { tab.click(target) }
  expect sum(tab) == "1 0 9 10"
  for target in ["Change guest", "Remove guest", "Remove"] { tab.click(target) }
  check_in_klaus(tab)
  tab.reload()
  expect tab.texts(css(".guest strong")) == ["Klaus"] and saved_spa(tab).closures == [lunch]
}
