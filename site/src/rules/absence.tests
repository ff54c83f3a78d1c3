import json
import ./fit { Fit, fit_if_checked_in }
import ./fixtures { at, dawn, guest_with, minute_of, monday, offered, outing, quarters, too_few }
import ./forecast { check_in_and_plan }
import ./guest { Guest }
import ./objection { Objection }
import ./spa { Spa }

test "an outing bars its guest's rest, but not the cleaning, and nobody else" {
  var spa = Spa()
  _ = spa.check_in(Guest { ..guest_with(:classic, 5), outings: [outing(12_00, 13_00, day: 1)] })
  other = spa.check_in(guest_with(:classic, 5))
  expect offered(spa, :mud, :heviz, 1) == quarters(8_00, 10_30) + quarters(13_00, 15_30)
  expect offered(spa, :herbal, :sisi, 1) == quarters(8_00, 11_15) + quarters(13_00, 16_00)
  expect offered(spa, :mud, :heviz, 2) == quarters(8_00, 15_30)
  expect offered(spa, :mud, :heviz, 1, guest: other) == quarters(8_00, 15_30)
  expect spa.book(at(10_45, :mud, :heviz, day: 1), dawn) fails Objection.barred(:absence(_))
}

test "an arrival bars only the first day, and a departure only the last" {
  var spa = Spa()
  _ = spa.check_in(Guest { ..guest_with(:classic, 3), arrives: 14 * 60, leaves: 11 * 60 })
  expect [0, 1, 2].map(day => offered(spa, :mud, :heviz, day))
    == [quarters(14_00, 15_30), quarters(8_00, 15_30), quarters(8_00, 9_30)]
}

test "a weekend soak from 14:00 fits if its guest leaves at 11:15, and not at 11:00" {
  (leaves, left_over) = each((11_00, 1), (11_15, 0))
  guest = Guest { ..guest_with(:weekend, 2), arrives: 14 * 60, leaves: minute_of(leaves) }
  var spa = Spa()
  expect fit_if_checked_in(spa, guest, dawn)
    == Fit { shortfall: if left_over > 0 { too_few(:days, left_over) } else { none } }

  _ = check_in_and_plan(edit spa, guest, each(8, 10, 13) * 60, dawn)
  expect spa.bookings.size == 4 - left_over
  for it in spa.bookings {
    expect if it.day == monday { it.start >= 14 * 60 } else { it.rested() <= minute_of(leaves) }
  }
}

test "saved text is refused if an absence overlaps a booking, or can't be" {
  var spa = Spa()
  _ = spa.check_in(Guest {
    ..guest_with(:classic, 1),
    arrives: 9 * 60,
    leaves: 14 * 60,
    outings: [outing(10_30, 12_00)],
  })

  _ = spa.check_in(Guest { ..guest_with(:classic, 1), arrives: 15 * 60, leaves: 16 * 60 })
  for it in [at(9_00, :mud, :heviz), at(13_00, :carbonic, :gellert)] { spa.book(it, dawn) }
  saved = json.encode(spa)
  expect json.try_decode<Spa>(saved) == spa

  (good, bad) = each(
    (`"arrives":540`, `"arrives":555`),
    (`"leaves":840`, `"leaves":825`),
    (`"from":630`, `"from":615`),
    (`"from":630`, `"from":720`),
    (`"leaves":960`, `"leaves":900`),
    (`"leaves":960`, `"leaves":961`),
    (`"outings":[{"day":20878`, `"outings":[{"day":20879`),
  )
  expect json.try_decode<Spa>(saved.replace(good, bad)) is none
}
