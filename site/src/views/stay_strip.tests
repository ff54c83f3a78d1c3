import test_tabs { css }
import ../pages { guest_day, open_with, pick }
import ../rules/fixtures { at }

with test_tabs

test "the strip has each day of the stay, and turns the board to it" {
  tab = open_with([
    at(13_00, :mud, :heviz, day: 2),
    at(9_00, :thermal, :sisi, day: 2),
    at(9_00, :mud, :heviz, guest: 2),
  ])
  expect tab.texts(css(".stay-day strong")) == ["Mon 1", "Tue 2", "Wed 3", "Thu 4", "Fri 5"]
  expect tab.count(css(".chips > span")) == 2
  expect tab.name_of(css(".stay-day:nth-child(3) .chips > :first-child")) == "Thermal bath, 09:00"
  tab.click(css(".stay-day strong", text: "Wed 3"))
  expect guest_day(tab) == ["Thermal bath 09:00", "Mud pack 13:00"]
}

test "it says which days suit the treatment in hand" {
  tab = open_with([at(13_00, :mud, :heviz)])
  pick(tab, :mud)
  expect tab.texts(css(".stay-day[data-verdict=fits] strong")) == ["Wed 3", "Fri 5"]
  expect tab.texts(css(".stay-day[data-verdict=worse] strong")) == ["Thu 4"]
  expect tab.texts(css(".stay-day small"))
    == ["no slots", "no slots", "open", "1 won't fit", "open"]
}
