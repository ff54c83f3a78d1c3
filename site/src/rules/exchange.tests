import json
import random
import ./booking { Now }
import ./fixtures {
  all_but_herbal, anna_with_mud_for, at, backup_without_exchanges, closed, dawn, exchange, guest_in,
  guest_with, monday, offered, quarters, short_weekend, spa_of, stamped, three_guests,
}
import ./guest { Guest }
import ./hotels { Scene, random_hotel }
import ./objection { Objection }
import ./plain_forecast { unplaced }
import ./rebooking { amend, rebook }
import ./spa { Spa }
import ./tally { Tally, package_tally, tally }

test "what was got is spaced like any other, and what was given up has no slots" {
  spa = spa_of(anna_with_mud_for(:weight, 3), [at(10_00, :weight, :moll)])
  expect [0, 1, 2].map(day => offered(spa, :weight, :moll, day)) == [[], [], quarters(8_00, 15_45)]
  expect offered(spa, :mud, :heviz, 2).is_empty()
  expect (tally(spa, 1, :weight), tally(spa, 1, :mud))
    == (Tally { booked: 1, unplaced: 2 }, Tally {})
  expect package_tally(spa, 1) == Tally { booked: 1, unplaced: 9 }
}

test "a package can't shrink past what's booked, counting what has been exchanged" {
  anna = anna_with_mud_for(:weight, 1)
  var spa = spa_of(anna, [at(9_00, :weight, :moll), at(9_00, :mud, :heviz, day: 1)])
  expect spa.change_guest(1, anna, Guest { ..anna, package: :weekend }) fails Objection.overdrawn(
    :mud
  )
  spa.change_guest(1, anna, Guest { ..anna, package: :spine })
  expect spa.book(at(9_00, :mud, :heviz, day: 3), dawn) fails Objection.none_left
}

test "saved text isn't read if its exchanges couldn't have been made" {
  spa = spa_of(anna_with_mud_for(:weight, 2), [at(9_00, :weight, :moll), at(12_00, :mud, :heviz)])
  saved = json.encode(spa)
  expect json.try_decode<Spa>(saved) == spa
  (good, bad) = each(
    (`"gave":"mud"`, `"gave":"herbal"`),  // Only one was bought.
    (`"got":"weight"`, `"got":"herbal"`),  // Then the weight bath isn't hers.
    (`"exchanges":[`, `"exchanges":[{"gave":"mud","got":"herbal"},`),  // The last one is booked.
    (`"exchanges":[`, `"exchanges":[{"gave":"mud","got":"mud"},`),
  )
  expect json.try_decode<Spa>(saved.replace(good, bad)) is none
}

test "a board from before exchanges is read with none" {
  spa = json.decode<Spa>(backup_without_exchanges)
  expect spa.guests.get(1)?.exchanges == some([]) and spa.closures.size == 1
  expect package_tally(spa, 1) == Tally { booked: 1, unplaced: 9 }
}

test "an exchange leaves the bookings as they were, and what was got is offered around them" {
  var spa = short_weekend(all_but_herbal)
  expect exchange(
    edit spa,
    each(Treatment.thermal, :massage, :mud, :weight),
    :carbonic,
    guest: 2,
  ) fails Objection.none_unplaced(_)
  exchange(edit spa, :herbal, :carbonic, guest: 2)
  expect spa.bookings == all_but_herbal
  expect [0, 1].map(day => offered(spa, :carbonic, :gellert, day, guest: 2))
    == [quarters(15_30, 16_00), quarters(8_00, 8_30)]
}

test "what was got is rebooked and stamped like any other, and can't then be taken back" {
  var spa = three_guests([])
  exchange(edit spa, :mud, :weight)
  spa.book(at(10_00, :weight, :moll), dawn)
  expect spa.take_back_exchange(1, guest_in(spa, 1), 0) fails Objection.none_unplaced(:weight)

  repairs = closed(:moll, 8_00, 12_00)
  moves = rebook(spa, :close(none, repairs), dawn).moves
  amend(edit spa, :close(none, repairs), moves, dawn)
  spa.set_used(at(12_00, :weight, :moll), true, Now { day: monday, minute: 12 * 60 })
  expect spa.bookings == [stamped(at(12_00, :weight, :moll))]
  expect spa.take_back_exchange(1, guest_in(spa, 1), 0) fails Objection.none_unplaced(:weight)
}

test "an exchange can't be taken back while a later one has given up what it got" {
  var spa = three_guests([])
  exchange(edit spa, :mud, :weight)
  exchange(edit spa, :weight, :massage)
  expect spa.take_back_exchange(1, guest_in(spa, 1), 0) fails Objection.none_unplaced(:weight)
  for position in [1, 0] { spa.take_back_exchange(1, guest_in(spa, 1), position) }
  expect spa == three_guests([])
}

test "nothing is exchanged or taken back for a guest who has changed since they were seen" {
  var spa = spa_of(anna_with_mud_for(:weight, 2))
  expect spa.exchange(1, guest_with(:classic, 5), Exchange {
    gave: :mud,
    got: :massage,
  }) fails Objection.gone

  expect spa.take_back_exchange(1, anna_with_mud_for(:weight, 1), 0) fails Objection.gone
}

test "in a busy hotel, an exchange or its taking back swaps one unplaced treatment" (seed: u32) {
  var rng = random.new(seed)
  var spa = random_hotel(Scene.fortnight, dawn, edit rng)
  var left = unplaced(spa, 1)
  for _ in 0..20 {
    seen = guest_in(spa, 1)
    position = rng.below(2 * seen.exchanges.size + 1)
    (fewer, more) = seen.exchanges.get(position).map(it => (it.got, it.gave))
      else (Treatment.all[rng.below(6)], Treatment.all[rng.below(6)])
    if fewer == more { continue }
    is_made = {
      if position < seen.exchanges.size {
        spa.take_back_exchange(1, seen, position)
      } else {
        exchange(edit spa, fewer, more)
      }

      true
    } catch :none_unplaced(_) {
      false
    }

    expect is_made == left.has(fewer)
    if left.find(fewer) is some(it) { left[it] = more }
    for kind in Treatment.all {
      expect tally(spa, 1, kind).unplaced == left.count(it => it == kind)
    }
  }

  expect json.try_decode<Spa>(json.encode(spa)) == spa
}
