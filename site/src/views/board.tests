import test_tabs { css, open_blank_tab, wait }
import ../pages { open_with, rows }
import ../rules/fixtures { at }

with test_tabs

test "a place's lane has that day's treatments, each followed by its cleaning" {
  tab = open_with([at(10_00, :mud, :heviz), at(13_15, :thermal, :margit, day: 1, guest: 2)])
  expect tab.texts(css("[data-place] .block strong")) == ["Anna Tóth"]
  expect rows(tab, "[data-place=heviz] .block") == "9 / 11"
  expect rows(tab, "[data-place=heviz] .cleaning") == "11 / 13"

  tab.click("Next day")
  expect tab.is_visible("Tuesday, March 2, 2027")
  expect tab.texts(css("[data-place] .block strong")) == ["Béla Papp"]
  expect rows(tab, "[data-place=margit] .block") == "22 / 24"
  expect rows(tab, "[data-place=margit] .cleaning") == "24 / 25"
}

test "today is the receptionist's own, and moves on at midnight" {
  tab = open_blank_tab()
  tab.set_time_zone("Pacific/Honolulu")
  tab.visit("/")
  expect tab.is_visible("Sunday, February 28, 2027")
  wait(61m)
  expect tab.is_visible("Monday, March 1, 2027")
}

test "the guest's lane has their own treatments, each followed by its rest" {
  tab = open_with([at(10_00, :mud, :heviz), at(11_00, :mud, :heviz, guest: 2)])
  expect tab.texts(css(".guest-lane .block strong")) == ["Mud pack"]
  expect rows(tab, ".guest-lane .rest") == "11 / 15"
}

test "the shade over time that has passed reaches the present in every lane" {
  tab = open_with([at(8_00, :thermal, :sisi), at(9_00, :mud, :heviz, guest: 2)])
  nine_o_clock = tab.bounding_box(css("[data-place=heviz] .block")).y
  shades = tab.bounding_boxes(css(".time-gone"))
  expect shades.size == 8 and shades.all(it => (it.y + it.height - nine_o_clock).abs() < 2.0)
}
