import ./fixtures {
  all_missed, at, backup_without_closures, dawn, earlier_backup, guest_with, monday, spa_with,
  stamped,
}
import ./tally { Tally, package_tally, tally }

const noon = Now { day: monday, minute: 12 * 60 }

test "a treatment goes from unplaced to booked to used, and back" {
  var spa =
    spa_with(:classic, 6, [at(9_00, :mud, :heviz, day: 2), at(9_00, :herbal, :sisi, day: 1)])
  mud = at(12_00, :mud, :heviz)
  spa.book(mud, dawn)
  expect tally(spa, 1, :mud) == Tally { booked: 2, unplaced: 1 }
  spa.set_used(mud, true, noon)
  expect package_tally(spa, 1) == Tally { used: 1, booked: 2, unplaced: 7 }

  used = Booking { ..mud, is_used: true }
  expect spa.return_to_package(used, noon) fails Objection.already_used
  spa.set_used(used, false, noon)
  expect spa.return_to_package(mud, noon) fails Objection.already_started(_)
  spa.return_to_package(mud, noon, missed: all_missed([mud]))
  expect package_tally(spa, 1) == Tally { booked: 2, unplaced: 8 }
  expect spa.return_to_package(mud, noon) fails Objection.gone
}

test "a booking has to be paid for, within the stay and still to come" {
  var spa = spa_with(:weekend, 2, [at(9_00, :thermal, :sisi)])
  expect spa.book(at(9_00, :thermal, :sisi, day: 1), dawn) fails Objection.none_left
  expect spa.book(at(14_00, :weight, :moll), dawn) fails Objection.none_left
  expect spa.book(at(9_00, :mud, :heviz, day: 2), dawn) fails Objection.outside_stay
  expect spa.book(at(11_45, :mud, :heviz), noon) fails Objection.in_the_past
  expect spa.book(at(14_00, :mud, :heviz, guest: 2), dawn) fails Objection.gone
}

test "a treatment can't be used before it starts" {
  bath = at(12_15, :thermal, :sisi)
  var spa = spa_with(:weekend, 2, [bath])
  expect spa.set_used(bath, true, noon) fails Objection.not_started
}

test "a massage's stamp needs the same guest's stamped soak, earlier on the same day" {
  (bath, massage) = (at(10_00, :carbonic, :gellert, day: 1), at(11_00, :massage, :ilona, day: 1))
  no_help = each(
    at(12_00, :thermal, :sisi, day: 1),
    at(8_00, :thermal, :sisi),
    at(8_00, :thermal, :sisi, day: 1, guest: 2),
    at(8_00, :weight, :moll, day: 1),
    at(8_00, :mud, :heviz, day: 1),
  )
  now = Now { ..noon, day: monday + 1 }
  var spa = spa_with(:grand, 6, [bath, massage])
  _ = spa.check_in(guest_with(:grand, 6))
  spa.book(no_help, dawn)
  spa.set_used(no_help, true, now)
  expect spa.is_soak_overdue(massage, now)
  expect spa.set_used(massage, true, now) fails Objection.needs_stamped_soak

  for it in [bath, massage] { spa.set_used(it, true, now) }
  expect spa.set_used(stamped(bath), false, now) fails Objection.strands_stamped_massage
  expect spa.set_used(stamped(no_help), false, now) succeeds
}

test "a soak that's still to come after a massage doesn't put off its mark" {
  massage = at(11_00, :massage, :ilona)
  spa = spa_with(:classic, 6, [at(8_00, :thermal, :sisi), massage, at(15_00, :herbal, :sisi)])
  expect spa.bookings.filter(it => spa.is_soak_overdue(it, noon)) == [massage]
}

test "a massage that an earlier version stamped without its soak holds up no other stamp" {
  (bath, massage) = (at(8_00, :thermal, :sisi), at(9_00, :massage, :ilona))
  later = at(11_00, :herbal, :sisi)
  var spa = json.decode<Spa>(earlier_backup([bath, stamped(massage), later]))
  spa.set_used(later, true, noon)
  spa.set_used(stamped(later), false, noon)
  spa.set_used(stamped(massage), false, noon)
  expect spa.set_used(massage, true, noon) fails Objection.needs_stamped_soak
}

test "a soak stays while it's the only one before a massage" {
  bath = at(8_00, :thermal, :sisi)
  var spa = spa_with(:classic, 6, [bath, at(11_00, :massage, :ilona)])
  expect spa.return_to_package(bath, dawn) fails Objection.strands_massage
  spa.book(at(9_00, :carbonic, :gellert), dawn)
  spa.return_to_package(bath, dawn)
}

test "saved text that breaks a rule isn't read" {
  spa = spa_with(:classic, 6, [at(8_00, :thermal, :sisi), at(11_00, :massage, :ilona)])
  saved = json.encode(spa)
  expect json.try_decode<Spa>(saved) == spa
  expect json.try_decode<Spa>(saved.replace("480", each("645", "900", "481"))) is none
}

test "a booking can move onto its own old time, but a soak can't move past its massage" {
  (bath, massage) = (at(9_00, :thermal, :sisi), at(11_00, :massage, :ilona))
  var spa = spa_with(:weekend, 2, [bath, massage])
  too_late = each(at(12_00, :thermal, :sisi), at(9_00, :thermal, :sisi, day: 1))
  expect spa.move(bath, too_late, dawn) fails Objection.strands_massage
  spa.move(bath, at(9_15, :thermal, :sisi), dawn)
  expect spa.bookings == [massage, at(9_15, :thermal, :sisi)]
}

test "a stay or a package can't shrink past what's booked" {
  mud = at(9_00, :mud, :heviz, day: 3)
  var spa = spa_with(:classic, 6, [mud, at(9_00, :mud, :heviz)])
  anna = guest_with(:classic, 6)
  expect spa.change_guest(1, anna, guest_with(:classic, 3)) fails Objection.left_outside_stay(_)
  expect spa.change_guest(1, anna, guest_with(:weekend, 6)) fails Objection.left_unpaid(_)
  spa.change_guest(1, anna, guest_with(:spine, 4))
  expect package_tally(spa, 1) == Tally { booked: 2, unplaced: 10 }
}

test "checking out frees a guest's slots, and nobody else's" {
  var spa = spa_with(:classic, 6, [at(9_00, :mud, :heviz)])
  other = at(11_00, :mud, :heviz, guest: spa.check_in(guest_with(:classic, 6)))
  spa.book(other, dawn)
  spa.remove_guest(1, guest_with(:classic, 6))
  expect spa.bookings == [other] and spa.guests.keys() == [2]
}

test "a move can't change whose treatment it is, or which" {
  mud = at(9_00, :mud, :heviz)
  var spa = spa_with(:classic, 6, [mud])
  _ = spa.check_in(guest_with(:classic, 6))
  other = each(
    at(14_00, :thermal, :sisi, guest: 2),
    at(14_00, :thermal, :sisi),
    at(14_00, :mud, :heviz, guest: 2),
  )
  expect spa.move(mud, other, dawn) fails Objection.not_requested
  expect spa.bookings == [mud]
  expect spa.book(other, dawn) succeeds
}

// What a hand-edited backup might hold. Guests 1 and 2 each have a classic cure in six days.
fn saved_with(bookings: List<Booking>) -> Text {
  var spa = spa_with(:classic, 6)
  _ = spa.check_in(guest_with(:classic, 6))
  json.encode(spa).replace(`"bookings":[]`, `"bookings":` + json.encode(bookings))
}

test "saved text is refused for any one rule that it breaks" {
  (bath, mud) = (at(8_00, :herbal, :sisi), at(11_00, :mud, :heviz))
  lawful: List<Booking> = [bath, mud]
  unlawful: List<List<Booking>> = [
    [at(8_00, :herbal, :sisi, day: 1)],  // Only one was bought.
    [at(12_15, :carbonic, :gellert)],  // She's still resting.
    [at(8_45, :thermal, :sisi, guest: 2)],  // The tub isn't clean yet.
    [at(9_00, :massage, :ilona, day: 1)],  // There's no soak.
    [at(9_00, :massage, :ilona), at(14_00, :carbonic, :gellert)],  // That makes four in a day.
    [at(15_00, :thermal, :sisi)],  // That makes three hot ones.
    [at(8_00, :thermal, :sisi, day: 2), at(10_15, :mud, :heviz, day: 2)],  // She hasn't cooled.
    [at(11_00, :mud, :heviz, day: 1)],  // There's no clear day.
    [at(9_00, :thermal, :moll, day: 1)],  // It isn't given there.
    [at(16_30, :thermal, :sisi, day: 1)],  // Its rest runs past closing.
    [at(9_00, :thermal, :sisi, day: 6)],  // She has left.
    [at(9_00, :thermal, :sisi, day: 1, guest: 3)],  // There's no such guest.
    [mud],  // It's there twice.
  ]
  expect json.try_decode<Spa>(saved_with(lawful))?.bookings == lawful
  for more in unlawful {
    expect json.try_decode<Spa>(saved_with(lawful + more)) is none
  }
}

test "saved text that would give a new guest someone else's number isn't read" {
  expect json.try_decode<Spa>(saved_with([]).replace(`"next_guest":3`, `"next_guest":2`)) is none
}

test "a board from before closures and absences is read with none, and with whole days" {
  spa = json.decode<Spa>(backup_without_closures)
  expect spa == spa_with(:classic, 5, [at(9_00, :mud, :heviz)])
  expect spa.closures.is_empty() and spa.guests.all((_, guest) => guest.absences().is_empty())
}
