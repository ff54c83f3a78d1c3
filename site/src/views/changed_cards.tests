import test_tabs { BrowserTab, css, wait }
import ../pages { add_outing, close_place, open_spa }
import ../rules/fixtures { at, three_guests, two_massages_with_ilona }

with test_tabs

fn offered_cards(tab: BrowserTab) -> List<Text> {
  tab.texts(css("dialog .day-card header :is(h3, p)")).chunks(2).map(it => it.join(", "))
}

test "a yes offers just the cards that changed, and only they are printed" {
  set_time_limit(120s)

  tab = open_spa(two_massages_with_ilona())
  close_place(tab, "Ilona", 2)
  tab.click("Yes")
  expect offered_cards(tab) == ["Anna Tóth, Tuesday 2 Mar", "Béla Papp, márc. 2., kedd"]
  expect tab.texts(css("dialog [data-treatment=massage] .when")) == ["12:00–12:45", "11:00–11:45"]
  expect tab.is_focused("Print 2 cards") and tab.is_visible("Changed 2 bookings.")

  tab.set_printing(true)
  expect tab.count(css(".day-card")) == 2 and tab.is_visible(css("dialog .day-cards"))
  expect not tab.is_visible("Print 2 cards") and not tab.is_visible("Closed places")
  tab.set_printing(false)
  tab.click("Close")
  expect tab.count(css("dialog")) == 0
}

test "the card beside the board isn't printed with them" {
  tab = open_spa(two_massages_with_ilona())
  add_outing(tab, "Tue Mar 2", "10:00", "11:00")
  tab.click("Yes")
  expect tab.is_visible(css(".card-panel .day-card"))
  tab.set_printing(true)
  expect tab.is_visible(css("dialog .day-card"))
    and not tab.is_visible(css(".card-panel .day-card"))
}

test "a move to another day offers the cards of both days" {
  tab = open_spa(three_guests([
    at(10_00, :carbonic, :gellert, day: 1),
    at(11_00, :massage, :bence, day: 1),
  ]))
  wait(40m)
  close_place(tab, "Gellért", 2)
  tab.click("Yes")
  expect offered_cards(tab) == ["Anna Tóth, Monday 1 Mar", "Anna Tóth, Tuesday 2 Mar"]
  expect tab.texts(css("dialog li[data-treatment] .when")) == ["10:15–10:45", "11:15–12:00"]
}

test "a rebooking that can't be saved says so" {
  tab = open_spa(two_massages_with_ilona())
  tab.set_storage_full(true)
  close_place(tab, "Ilona", 2)
  tab.click("Yes")
  expect tab.is_visible("Changed 2 bookings. This change isn't saved.")
}
