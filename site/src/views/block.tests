import json
import test_tabs { BrowserTab, css, open_tab, wait }
import ../pages { guest_day, hint, open_spa, open_with, stamp, sum }
import ../rules/fixtures { at, earlier_backup, stamped }
import ../rules/spa { Spa }

with test_tabs

test "a treatment that has started is marked used, and then can't be moved" {
  tab = open_with([at(9_00, :mud, :heviz, guest: 2)])
  tab.click(css("[data-place=heviz] .block"))
  expect tab.is_visible("Move")
  tab.click("Mark as used")
  expect sum(tab) == "1 0 3 4" and tab.count(css("[data-place=heviz] .tick")) == 1
  expect tab.count(css(".guest .pip.used")) == 1 and tab.count(css(".guest .pip.booked")) == 0
  tab.click(css("[data-place=heviz] .block"))
  expect not tab.is_visible("Move")
  tab.click("Mark as not used")
  expect sum(tab) == "0 1 3 4"
}

test "a booking is moved to another day" {
  tab = open_with([at(10_00, :mud, :heviz)])
  tab.click(css(".guest-lane .block"))
  expect not tab.is_visible("Mark as used")
  tab.click("Move")
  expect tab.texts(css(".stay-day small")) == ["open", "1 won't fit", "open", "1 won't fit", "open"]
  tab.click(css(".stay-day strong", text: "Wed 3"))
  tab.click("Hévíz at 08:00")
  expect guest_day(tab) == ["Mud pack 08:00"] and sum(tab) == "0 1 9 10"
}

test "a soak can't leave its massage behind" {
  tab = open_with([at(10_00, :thermal, :sisi), at(11_00, :massage, :ilona)])
  tab.click(css("[data-place=sisi] .block"))
  tab.click("Move")
  tab.click("Next day")
  expect hint(tab)
    == "No slot for the thermal bath. That would leave a massage with no soak before it."
  tab.press("escape")
  tab.click("Back to today")
  expect guest_day(tab) == ["Thermal bath 10:00", "Massage 11:00"]
}

test "returning a soak asks about its massage" {
  tab = open_with([at(10_00, :thermal, :sisi), at(11_00, :massage, :ilona)])
  tab.click(css("[data-place=sisi] .block"))
  tab.click("Return to the package")
  expect tab.is_visible("The massage at 11:00 needs this soak before it.")
  (answer, expected) = each(("Cancel", "0 2 8 10"), ("Return both", "0 0 10 10"))
  tab.click(answer)
  expect sum(tab) == expected
}

test "a soak whose massage has been used says why it stays, and doesn't offer to return both" {
  saved = earlier_backup([at(8_00, :thermal, :sisi), stamped(at(9_00, :massage, :ilona))])
  tab = open_spa(json.decode<Spa>(saved))
  tab.click(css("[data-place=sisi] .block"))
  tab.click("Return to the package")
  expect not tab.is_visible("Return both")
  expect tab.is_visible("That would leave a massage with no soak before it.")
    and sum(tab) == "1 1 8 10"
}

test "a treatment that was missed goes back to the package" {
  tab = open_with([at(8_00, :mud, :heviz)])
  tab.click(css(".guest-lane .block"))
  tab.click("Return to the package")
  tab.click("Yes")
  expect sum(tab) == "0 0 10 10"
}

fn choose(tab: BrowserTab, place: Str, choice: Str) {
  tab.click(css("[data-place={place}] .block"))
  tab.click(choice)
}

test "a treatment that has started is moved or returned only if the guest missed it" {
  set_time_limit(120s)

  tab = open_with([at(9_00, :mud, :heviz)])
  wait(35m)
  is_move = each(true, false)
  for answer in ["No", "Yes"] {
    expect guest_day(tab) == ["Mud pack 09:00"] and tab.is_disabled("Undo")
    choose(tab, "heviz", if is_move { "Move" } else { "Return to the package" })
    if is_move { tab.click("Hévíz at 09:45") }
    expect tab.is_visible("Did Anna Tóth miss the mud pack at 09:00 on Mar 1?")
    expect tab.is_focused("No")
    tab.click(answer)
    expect tab.count(css(".slot")) == 0
  }

  expect guest_day(tab).join("") == if is_move { "Mud pack 09:45" } else { "" }
}

test "a move asks nothing before a treatment starts, but does if it starts while it's in hand" {
  set_time_limit(120s)

  tab = open_with([at(10_00, :mud, :heviz)])
  wait(55m)
  choose(tab, "heviz", "Move")
  is_late = each(false, true)
  if is_late { wait(10m) }
  tab.click("Hévíz at 14:00")
  expect tab.is_visible("Did Anna Tóth miss the mud pack at 10:00 on Mar 1?") == is_late
  if is_late { tab.click("Yes") }
  expect guest_day(tab) == ["Mud pack 14:00"] and tab.is_visible("Mud pack: Mon 14:00, Hévíz.")
}

test "Return both asks about each that has started, even while it was asking, and needs every yes" {
  set_time_limit(120s)

  tab = open_with([at(9_15, :thermal, :sisi), at(10_00, :massage, :ilona)])
  choose(tab, "sisi", "Return to the package")
  wait(15m)
  tab.click("Return both")
  expect tab.is_visible("Did Anna Tóth miss the thermal bath at 09:15 on Mar 1?")
  wait(45m)
  tab.click("Yes")
  expect tab.is_visible("Did Anna Tóth miss the massage at 10:00 on Mar 1?")
  (answer, expected) = each(("No", "0 2 8 10"), ("Yes", "0 0 10 10"))
  tab.click(answer)
  expect sum(tab) == expected
  if answer == "Yes" { tab.click("Undo") }
  expect sum(tab) == "0 2 8 10" and tab.is_disabled("Undo")
}

test "a yes moves nothing if the slot has passed, or another tab has stamped the treatment" {
  set_time_limit(120s)

  tab = open_with([at(9_00, :mud, :heviz)])
  choose(tab, "heviz", "Move")
  tab.click("Hévíz at 09:15")
  is_late = each(true, false)
  if is_late { wait(16m) } else { stamp(open_tab("/"), "mud pack") }
  tab.click("Yes")
  why = if is_late { "That time has passed." } else { "That has been changed in another tab." }
  expect tab.is_visible(why) and guest_day(tab) == ["Mud pack 09:00"]
}

test "a massage is marked, and its stamp refused, until its soak is stamped" {
  set_time_limit(120s)

  tab = open_with([at(8_00, :thermal, :sisi), at(9_00, :massage, :ilona)])
  block = css("[data-place=ilona] .block")
  expect tab.texts(css("[data-place=ilona] .no-soak")) == ["Soak not stamped"]
  expect tab.name_of(block) == "Anna Tóth: massage, 09:00–09:45, Ilona, soak not stamped"
  is_on_card = each(true, false)
  if is_on_card {
    stamp(tab, "massage")
  } else {
    for it in [block, "Mark as used"] { tab.click(it) }
  }

  expect tab.is_visible("Stamp the soak first. A massage needs a stamped soak earlier that day.")
  expect sum(tab) == "0 2 8 10"

  stamp(tab, "thermal bath")
  expect tab.count(css(".no-soak")) == 0
  stamp(tab, "massage")
  expect sum(tab) == "2 0 8 10"
}

test "a soak's stamp stays until its massage is unstamped" {
  tab = open_with([at(8_00, :thermal, :sisi), at(9_00, :massage, :ilona)])
  for it in ["thermal bath", "massage", "thermal bath"] { stamp(tab, it) }
  expect tab.is_visible("Unstamp the massage first. This is the only stamped soak before it.")
  expect sum(tab) == "2 0 8 10"
  for it in ["massage", "thermal bath"] { stamp(tab, it) }
  expect sum(tab) == "0 2 8 10"
}

test "with two soaks, the mark waits for the second, and either stamp is enough" {
  tab = open_with([
    at(8_00, :thermal, :sisi),
    at(9_00, :carbonic, :gellert),
    at(10_00, :massage, :ilona),
  ])
  wait(29m)
  expect not tab.is_visible("Soak not stamped")
  wait(1m)
  expect tab.is_visible("Soak not stamped")
  wait(30m)
  for it in ["thermal bath", "carbonic bath", "massage"] { stamp(tab, it) }
  expect sum(tab) == "3 0 7 10"
  for bath in each(["thermal bath", "carbonic bath"], ["carbonic bath", "thermal bath"]) {
    stamp(tab, bath)
    expect sum(tab) == "2 1 7 10"
  }
}

test "the question is asked of a finger and of the keyboard too" {
  set_time_limit(120s)

  tab = open_with([at(9_00, :mud, :heviz)])
  is_by_key = each(true, false)
  for target in [css("[data-place=heviz] .block"), "Return to the package", "Yes"] {
    expect sum(tab) == "0 1 9 10"
    if is_by_key { tab.press_in(target, "enter") } else { tab.tap(target) }
  }

  expect sum(tab) == "0 0 10 10"
}
