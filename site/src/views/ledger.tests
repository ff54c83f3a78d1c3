import json
import test_tabs { css }
import ../pages { open_spa, open_with, save_text, sum }
import ../rules/fixtures { at, guest_with, monday, spa_with }
import ../rules/guest { Guest, Stay }
import ../rules/spa { Spa }

with test_tabs

test "the ledger has each guest's figures, and leads to their board" {
  tab = open_with([
    at(9_00, :mud, :heviz),
    at(9_00, :mud, :heviz, day: 2),
    at(9_00, :mud, :heviz, day: 4),
  ])
  tab.click("Stamp Anna Tóth's mud pack as used")
  tab.click(css("[role=tab]", text: "Guests"))
  expect tab.texts(css("tbody td, tbody th")).chunks(9).map(cells => cells.join("|")) == [
    "Anna Tóth|12|Classic cure|Mar 1 – Mar 5|Staying|1|2|7|10",
    "Béla Papp|7|Weekend soak|Mar 1 – Mar 2|Staying|0|0|4|4",
  ]
  tab.click(css("td button, th button", text: "Béla Papp"))
  expect sum(tab) == "0 0 4 4"
}

test "only guests whose last day has passed are forgotten" {
  var spa = spa_with(:weekend, 1)
  _ = spa.check_in(Guest {
    ..guest_with(:weekend, 2),
    name: "Otto",
    stay: Stay { first_day: monday - 2, days: 2 },
  })

  tab = open_spa(spa)
  expect tab.texts(css(".guest strong")) == ["Anna Tóth"]
  tab.click(css("[role=tab]", text: "Guests"))
  expect tab.is_visible("Left")
  tab.click("Forget those who have left")
  tab.click("Forget")
  expect tab.texts(css("tbody .link")) == ["Anna Tóth"]
}

test "a guest who hasn't arrived is expected, and isn't among those to forget" {
  var spa = spa_with(:weekend, 1)
  spa.change_guest(1, guest_with(:weekend, 1), Guest {
    ..guest_with(:weekend, 2),
    stay: Stay { first_day: monday + 1, days: 2 },
  })

  tab = open_spa(spa)
  tab.click(css("[role=tab]", text: "Guests"))
  expect tab.is_visible("Expected") and not tab.is_visible("Forget those who have left")
}

test "a guest whose stay another tab has just extended isn't forgotten" {
  otto = Guest {
    ..guest_with(:weekend, 2),
    name: "Otto",
    stay: Stay { first_day: monday - 2, days: 2 },
  }

  var before = Spa(), after = Spa()
  _ = before.check_in(otto)
  _ = after.check_in(Guest { ..otto, stay: Stay { ..otto.stay, days: 6 } })

  tab = open_spa(before)
  tab.click(css("[role=tab]", text: "Guests"))
  tab.click("Forget those who have left")
  save_text(tab, json.encode(after))
  tab.click("Forget")
  expect tab.texts(css("tbody .link")) == ["Otto"]
}
