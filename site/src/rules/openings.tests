import ./fixtures { at, dawn, guest_with, monday, spa_with }

test "each slot is drawn once, as an offer or in a closed stretch with its own reason" {
  bath = at(12_00, :thermal, :margit)
  var spa = spa_with(:classic, 6, [bath, at(14_00, :massage, :ilona)])
  spa.book(at(10_00, :herbal, :sisi, guest: spa.check_in(guest_with(:classic, 6))), dawn)
  now = Now { day: monday, minute: 8 * 60 + 20 }
  request = each(Request.place(1, :herbal), Request.place(2, :thermal), Request.move(bath))
  found = openings(spa, request, Forecast.during(spa, request, now), monday, now)
  for slot in slots_on(spa, request, monday, now) {
    (place, start) = (slot.booking.place, slot.booking.start)
    offers = found.offers.count(it => it.booking == slot.booking)
    closed = found.stretches.filter(it => it.place == place and it.from <= start < it.to)
    expect offers + closed.size == 1
    expect closed.first()?.objection == slot.objection
  }
}

test "each offer carries its own forecast, and the day has the best of them" {
  spa = spa_with(:weekend, 2, [at(16_00, :herbal, :sisi)])
  request = Request.place(1, :thermal)
  ahead = Forecast.during(spa, request, dawn)
  offers = openings(spa, request, ahead, monday + 1, dawn).offers
  expect offers.size == 3 * 34
  expect offers.all(it => it.left_over == if it.booking.start <= 15 * 60 + 15 { 0 } else { 1 })
  expect best_on(spa, request, ahead, monday + 1, dawn) == 0
}

test verdict {
  0, 0 => :fits
  1, 0 => :worse
  1, 1 => :no_worse
  2, 1 => :worse
}
