import random
import ./booking { Booking }
import ./fixtures {
  anna_with_mud_for, at, dawn, fill_mud_room, guest_with, monday, spa_of, spa_with, too_few,
}
import ./forecast { check_in_and_plan, plan_the_rest }
import ./guest { Guest, Stay }
import ./hotels { Scene, random_hotel, random_now }
import ./plain_forecast { fewest_left_over, lacks_soaks }

test "a rival shares a day of the stay, from today on" {
  var spa = spa_with(:classic, 5)
  for arrives in [-2, -1, 1, 4, 5] {
    stay = Stay { first_day: monday + arrives, days: 2 }
    _ = spa.check_in(Guest { ..guest_with(:weekend, 2), stay })
  }

  rivals = [-1, 0, 1, 2, 3, 4, 5].map(day => count_rivals(spa, 1, monday + day))
  expect rivals == [3, 3, 2, 2, 1, 1, 0]
}

test "a guest is a rival only while they have an unplaced treatment" {
  var spa = spa_with(:classic, 5)
  _ = check_in_and_plan(edit spa, guest_with(:weekend, 2), 8 * 60, dawn)
  expect fit_for(spa, 1, dawn) == Fit {}
  spa.return_to_package(spa.bookings.filter(it => it.treatment == :mud)[0], dawn)
  expect fit_for(spa, 1, dawn) == Fit { rivals: 1 }
}

test "a guest is crowded out only if more would fit without the others' bookings" {
  // The days of the stay, her own bookings, the days on which the mud room is full, and the answer.
  cases: List<(Int, List<Booking>, List<Int>, Shortfall?)> = [
    (5, [], [1], none),
    (5, [], [2], too_few(:free_slots, 1)),
    (4, [], [2], too_few(:days, 1)),
    (4, [], [2, 3], too_few(:free_slots, 2)),
    (5, [at(9_00, :mud, :heviz, day: 1)], [2], too_few(:days, 1)),
  ]
  for (days, own, full_days, expected) in cases {
    var spa = spa_with(:classic, days, own)
    for day in full_days { fill_mud_room(edit spa, day) }
    expect fit_for(spa, 1, dawn).shortfall == expected
  }
}

test "of twelve classic cures that are planned as they're sold, eight fit in five days" {
  var spa = Spa()
  for sold in 0..12 {
    id = spa.check_in(guest_with(:classic, 5))
    told = fit_for(spa, id, dawn)
    expect told.shortfall == if sold < 8 { none } else { too_few(:free_slots, 1) }
    _ = plan_the_rest(edit spa, id, 8 * 60, dawn)
  }

  // The last one's own mud packs now rule out a third, whoever else has booked.
  mud_days = spa.bookings.filter(it => it.guest == 12 and it.treatment == :mud).map(it => it.day)
  expect mud_days == [monday + 1, monday + 3]
  expect fit_for(spa, 12, dawn).shortfall == too_few(:days, 1)
}

test "a guest is short of soaks with more massages than soaks in all, placed or not" {
  baths: List<Booking> = [at(9_00, :thermal, :sisi), at(9_00, :herbal, :sisi, day: 1)]
  placed = each([], baths, baths + [at(11_00, :massage, :ilona)])
  fits = [1, 2].map(count => fit_for(spa_of(anna_with_mud_for(:massage, count), placed), 1, dawn))
  expect fits == [Fit {}, Fit { shortfall: too_few(:soaks, 1) }]
}

fn alone_in(spa: Spa, id: GuestId) -> Spa {
  var alone = copy spa
  for other, guest in spa.guests {
    if other != id { alone.remove_guest(other, guest) }
  }

  for closure in spa.closures { alone.remove_closure(closure) }
  alone
}

test "in a busy hotel, soaks are blamed by the plain count, and never if the rest would fit" (
  seed: u32,
) {
  set_time_limit(120s)

  var rng = random.new(seed)
  scene = each(Scene.fortnight, Scene.last_rush)
  now = random_now(scene, edit rng)
  spa = random_hotel(scene, now, edit rng)
  for id in 1..=min(4, spa.guests.size) {
    alone = alone_in(spa, id)
    are_blamed = fit_for(spa, id, now).shortfall?.cause == :soaks
    expect are_blamed == lacks_soaks(alone, id, now)
    expect not are_blamed or fewest_left_over(alone, id, now) > 0
  }
}
