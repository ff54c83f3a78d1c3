import ./fixtures { at, dawn, guest_with, monday, spa_with }

fn open_times(spa: Spa, request: Request, place: Place, now: Now) -> List<Int> {
  open = slots_at(spa, request, place, monday, now).filter(slot => slot.objection is none)
  open.map(slot => slot.booking.start / 60 * 100 + slot.booking.start % 60)
}

test "mud is offered well clear of a hot bath, and early enough to rest" {
  spa = spa_with(:classic, 6, [at(12_00, :thermal, :sisi)])
  times = open_times(spa, :place(1, :mud), :heviz, Now { day: monday, minute: 8 * 60 + 50 })
  expect times == [9_00, 9_15, 9_30, 14_30, 14_45, 15_00, 15_15, 15_30]
}

test "a soak is offered only the moves that keep it before its massage" {
  bath = at(8_15, :thermal, :sisi)
  spa = spa_with(:classic, 6, [bath, at(9_30, :massage, :ilona)])
  expect open_times(spa, :move(bath), :sisi, dawn) == [8_00, 8_15, 8_30, 8_45]
}

test "a slot is taken only for the guest and the treatment that are in hand" {
  mud = at(9_00, :mud, :heviz)
  var spa = spa_with(:classic, 6, [mud])
  _ = spa.check_in(guest_with(:classic, 6))
  request = each(Request.place(1, :mud), Request.move(mud))
  other = each(at(9_00, :mud, :heviz, day: 2, guest: 2), at(9_00, :thermal, :sisi, day: 2))
  expect take_slot(edit spa, request, other, dawn) fails Objection.not_requested
  expect take_slot(edit spa, request, at(9_00, :mud, :heviz, day: 2), dawn) succeeds
}

test "a booking that moves frees its old slot, and the rest of the board is kept" {
  (mud, bath) = (at(9_00, :mud, :heviz), at(9_00, :thermal, :sisi, day: 1))
  var spa = spa_with(:classic, 6, [mud, bath])
  next = at(9_00, :mud, :heviz, guest: spa.check_in(guest_with(:classic, 6)))
  expect take_slot(edit spa, :place(2, :mud), next, dawn) fails Objection.place_held(_)
  take_slot(edit spa, :move(mud), at(14_00, :mud, :heviz), dawn)
  take_slot(edit spa, :place(2, :mud), next, dawn)
  expect spa.bookings == [bath, at(14_00, :mud, :heviz), next] and spa.guests.keys() == [1, 2]
}
