import json
import ./fixtures {
  anna_with_mud_for, at, backup_without_exchanges, dawn, offered, quarters, spa_of,
}
import ./guest { Guest }
import ./objection { Objection }
import ./spa { Spa }
import ./tally { Tally, package_tally, tally }

test "what was got is spaced like any other, and what was given up has no slots" {
  spa = spa_of(anna_with_mud_for(:weight, 3), [at(10_00, :weight, :moll)])
  expect [0, 1, 2].map(day => offered(spa, :weight, :moll, day)) == [[], [], quarters(8_00, 15_45)]
  expect offered(spa, :mud, :heviz, 2).is_empty()
  expect (tally(spa, 1, :weight), tally(spa, 1, :mud))
    == (Tally { booked: 1, unplaced: 2 }, Tally {})
  expect package_tally(spa, 1) == Tally { booked: 1, unplaced: 9 }
}

test "a package can't shrink past what's booked, counting what has been exchanged" {
  anna = anna_with_mud_for(:weight, 1)
  var spa = spa_of(anna, [at(9_00, :weight, :moll), at(9_00, :mud, :heviz, day: 1)])
  expect spa.change_guest(1, anna, Guest { ..anna, package: :weekend }) fails Objection.overdrawn(
    :mud
  )
  spa.change_guest(1, anna, Guest { ..anna, package: :spine })
  expect spa.book(at(9_00, :mud, :heviz, day: 3), dawn) fails Objection.none_left
}

test "saved text isn't read if its exchanges couldn't have been made" {
  spa = spa_of(anna_with_mud_for(:weight, 2), [at(9_00, :weight, :moll), at(12_00, :mud, :heviz)])
  saved = json.encode(spa)
  expect json.try_decode<Spa>(saved) == spa
  (good, bad) = each(
    (`"gave":"mud"`, `"gave":"herbal"`),  // Only one was bought.
    (`"got":"weight"`, `"got":"herbal"`),  // Then the weight bath isn't hers.
    (`"exchanges":[`, `"exchanges":[{"gave":"mud","got":"herbal"},`),  // The last one is booked.
    (`"exchanges":[`, `"exchanges":[{"gave":"mud","got":"mud"},`),
  )
  expect json.try_decode<Spa>(saved.replace(good, bad)) is none
}

test "a board from before exchanges is read with none" {
  spa = json.decode<Spa>(backup_without_exchanges)
  expect spa.guests.get(1)?.exchanges == some([]) and spa.closures.size == 1
  expect package_tally(spa, 1) == Tally { booked: 1, unplaced: 9 }
}
