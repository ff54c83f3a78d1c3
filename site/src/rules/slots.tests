import ./fixtures { at, dawn, monday, spa_with }

fn open_times(spa: Spa, request: Request, place: Place, now: Now) -> List<Int> {
  open = slots_at(spa, request, place, monday, now).filter(slot => slot.objection is none)
  open.map(slot => slot.booking.start / 60 * 100 + slot.booking.start % 60)
}

test "mud is offered well clear of a hot bath, and early enough to rest" {
  spa = spa_with(:classic, 6, [at(12_00, :thermal, :sisi)])
  times = open_times(spa, :place(1, :mud), :heviz, Now { day: monday, minute: 8 * 60 + 50 })
  expect times == [9_00, 9_15, 9_30, 14_30, 14_45, 15_00, 15_15, 15_30]
}

test "a soak is offered only the moves that keep it before its massage" {
  bath = at(8_15, :thermal, :sisi)
  spa = spa_with(:classic, 6, [bath, at(9_30, :massage, :ilona)])
  expect open_times(spa, :move(bath), :sisi, dawn) == [8_00, 8_15, 8_30, 8_45]
}
