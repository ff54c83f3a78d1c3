import json
import test_tabs { BrowserTab, css, wait }
import ../pages {
  accept_list, add_outing, back_up, listed_moves, open_spa, outlook, restore, save_text, saved_spa,
  saved_text, sum,
}
import ../rules/fixtures { at, guest_with, three_guests }

with test_tabs

fn on_the_card(tab: BrowserTab) -> Text { tab.texts(css(".absence-line span")).join(" ") }

test "an outing is on that day's card, also after a reload and in a restored backup" {
  tab = open_spa(three_guests([]))
  add_outing(tab, "Tue Mar 2", "12:00", "13:00")
  expect tab.count(css("dialog")) == 0 and on_the_card(tab) == ""
  tab.reload()
  tab.click("Next day")
  expect on_the_card(tab) == "12:00–13:00 Outing" and tab.is_visible("No treatments on this day.")

  backup = back_up(tab)
  for target in ["More", "Clear the board", "Clear"] { tab.click(target) }
  restore(tab, backup)
  tab.click("Next day")
  expect on_the_card(tab) == "12:00–13:00 Outing"
}

test "an outing for a whole day returns its mud pack, and removing it moves nothing" {
  tab = open_spa(three_guests([0, 2, 4].map(day => at(10_00, :mud, :heviz, day: day))))
  add_outing(tab, "Wed Mar 3", "08:00", "17:00")
  expect listed_moves(tab)
    == ["Anna Tóth | 12 | Mud pack | Wed Mar 3, 10:00, Hévíz | Back to the package"]
  accept_list(tab)
  expect sum(tab) == "0 2 8 10" and tab.is_visible("Too few days: 1 treatment won't fit.")

  for target in ["Change the outing on Wed Mar 3, 08:00–17:00", "Remove outing"] {
    tab.click(target)
  }

  expect sum(tab) == "0 2 8 10" and outlook(tab).starts_with("The rest still fits")
}

test "an outing is changed, unless it would have no hours or cut short a rest that has begun" {
  tab = open_spa(three_guests([at(9_00, :mud, :heviz)]))
  add_outing(tab, "Mon Mar 1", "15:00", "16:00")
  add_outing(tab, "Mon Mar 1", "12:00", "15:30")
  wait(35m)
  tab.click("Change the outing on Mon Mar 1, 15:00–16:00")
  for (from, message) in [
    ("16:00", "The hours have to end after they start."),
    ("10:15", "Anna Tóth's mud pack at 09:00 on Mar 1 is in the way, and it has started."),
  ] {
    tab.type("From", from)
    tab.click("Save")
    expect tab.is_visible(message)
  }

  tab.type("From", "10:30")
  tab.click("Save")
  expect on_the_card(tab) == "10:30–16:00 Outing 12:00–15:30 Outing"
}

test "a stay that shrinks drops the outings outside it, and keeps the others" {
  tab = open_spa(three_guests([]))
  for day in ["Wed Mar 3", "Thu Mar 4"] { add_outing(tab, day, "12:00", "13:00") }
  tab.click("Change guest")
  tab.type("Days", "3")
  tab.click("Save")
  expect tab.texts(css(".outings button")) == ["Wed Mar 3, 12:00–13:00", "Add an outing"]
}

test "an outing isn't saved over another tab's change to its guest" {
  tab = open_spa(three_guests([]))
  tab.click("Add an outing")
  var newer = saved_spa(tab)
  newer.change_guest(1, guest_with(:classic, 5), guest_with(:grand, 10))
  save_text(tab, json.encode(newer), is_heard: each(true, false))
  tab.click("Save")
  expect tab.is_visible("That has been changed in another tab.")
  expect saved_text(tab) == json.encode(newer)
}

test "a yes for a guest whom another tab has removed is refused, though their form has gone" {
  var newer = three_guests([at(10_00, :mud, :heviz)])
  tab = open_spa(newer)
  add_outing(tab, "Mon Mar 1", "10:00", "11:00")
  newer.remove_guest(1, guest_with(:classic, 5))
  save_text(tab, json.encode(newer), is_heard: each(true, false))
  tab.click("Yes")
  expect tab.is_visible("That has been changed in another tab.")
  expect tab.count(css("dialog")) == 0 and saved_spa(tab) == newer
}
