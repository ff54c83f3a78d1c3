import test_tabs { css, wait }
import ../pages { open_spa, open_with, sum }
import ../rules/fixtures { at, guest_with, outing, spa_with }
import ../rules/guest { Language }

with test_tabs

test "a card has the guest's day in order, with rests and without cleaning" {
  tab = open_with([
    at(14_00, :mud, :heviz),
    at(9_00, :herbal, :margit),
    at(9_45, :massage, :bence),
    at(9_00, :thermal, :sisi, day: 1),
    at(9_00, :thermal, :sisi, guest: 2),
  ])

  expect tab.texts(css(".day-card .what")) == ["Herbal bath", "Rest", "Massage", "Mud pack", "Rest"]
  expect tab.texts(css(".day-card .when"))
    == ["09:00–09:30", "09:30–09:45", "09:45–10:30", "14:00–14:30", "14:30–15:30"]
  expect tab.texts(css(".day-card li small")) == ["Margit tub", "with Bence", "Hévíz room"]
  expect tab.texts(css(".day-card footer span")) == ["Room 12", "Day 1 of 5"]
}

test "everyone who's staying gets a card, in their own language" {
  tab = open_with([at(9_00, :mud, :heviz, day: 1, guest: 2)])
  tab.click("Cards")
  tab.click("Next day")
  expect tab.is_visible("Print 2 cards") and tab.is_visible("No treatments on this day.")
  expect tab.texts(css(".day-card[lang=hu] .what")) == ["Iszappakolás", "Pihenő"]
  tab.click("Next day")
  expect tab.texts(css(".day-card h3")) == ["Anna Tóth"] and tab.is_visible("Day 3 of 5")
  for _ in 0..3 { tab.click("Next day") }
  expect tab.is_visible("Nobody is staying on this day.")
}

test "a card is stamped once the treatment has started" {
  tab = open_with([at(9_15, :mud, :heviz)])
  stamp = "Stamp Anna Tóth's mud pack as used"
  expect tab.is_disabled(stamp)
  wait(16m)
  tab.click(stamp)
  expect sum(tab) == "1 0 9 10"
  tab.click(stamp)
  expect sum(tab) == "0 1 9 10"
}

test "a printout has the card and not the board" {
  tab = open_with([])
  expect tab.is_visible(css(".board"))
  tab.set_printing(true)
  expect tab.is_visible(css(".day-card")) and not tab.is_visible(css(".board"))
}

test "a card has its guest's absences among the treatments, in their language" {
  (language, words) = each(
    (Language.en, "Arrival, Mud pack, Rest, Outing, Carbonic bath, Rest, Departure"),
    (Language.hu, "Érkezés, Iszappakolás, Pihenő, Kirándulás, Szénsavas fürdő, Pihenő, Elutazás"),
    (Language.de, "Anreise, Schlammpackung, Nachruhe, Ausflug, Kohlensäurebad, Nachruhe, Abreise"),
  )
  var spa = spa_with(:classic, 1, [at(14_00, :carbonic, :gellert), at(10_00, :mud, :heviz)])
  anna = guest_with(:classic, 1)
  spa.change_guest(1, anna, Guest {
    ..anna,
    language,
    arrives: 10 * 60,
    leaves: 15 * 60,
    outings: [outing(12_00, 13_00)],
  })

  tab = open_spa(spa)
  expect tab.texts(css(".day-card .what")).join(", ") == words
  expect tab.texts(css(".absence-line .when")) == ["10:00", "12:00–13:00", "15:00"]
}
