import random
import ./fixtures { at, dawn, guest_with, monday, spa_with }
import ./guest { Package }
import ./slots { slots_at, take_slot }
import ./tally { package_tally }

test "every package fits its usual stay, with one or two treatments a day until it runs out" {
  package = Package.all[each(0..Package.all.size)]
  var spa = spa_with(package, package.usual_days)
  expect plan_the_rest(edit spa, 1, each(8, 13) * 60, dawn) == package.size()
  for day in 0..package.usual_days {
    count = spa.bookings.count(it => it.day == monday + day)
    expect count is 1 | 2 or (count == 0 and day == package.usual_days - 1)
  }
}

test "three mud packs in five days have to be on the first, third and fifth" {
  forecast = Forecast(spa_with(:classic, 5), 1, dawn)
  left_over =
    List.filled_by(5, day => forecast.left_over_after([at(9_00, :mud, :heviz, day: day)])[0])
  expect left_over == [0, 1, 0, 1, 0]
}

test "the last soak has to be early enough for its massage" {
  spa = spa_with(:weekend, 2, [at(16_00, :herbal, :sisi)])
  offers = [at(15_15, :thermal, :sisi, day: 1), at(15_30, :thermal, :sisi, day: 1)]
  expect Forecast(spa, 1, dawn).left_over_after(offers) == [0, 1]
}

test "time that has passed doesn't count" {
  spa = spa_with(:weekend, 2)
  expect Forecast(spa, 1, Now { day: monday + 1, minute: 8 * 60 }).left_over() == 1
  expect Forecast(spa, 1, Now { day: monday + 1, minute: 16 * 60 }).left_over() == 3
  expect Forecast(spa, 1, Now { day: monday + 2, minute: 0 }).left_over() == 4
}

test "a room that others have filled doesn't count" {
  var spa = spa_with(:classic, 5)
  for hour in 8..16 {
    expect Forecast(spa, 1, dawn).left_over() == 0
    other = spa.check_in(guest_with(:weekend, 1))
    spa.book(at(hour * 100, :mud, :heviz, guest: other), dawn)
  }

  expect Forecast(spa, 1, dawn).left_over() == 1
}

fn random_request(spa: Spa, edit rng: random.Rng) -> Request {
  if not spa.bookings.is_empty() and rng.below(3) == 0 {
    return :move(spa.bookings[rng.below(spa.bookings.size)])
  }

  :place(1 + rng.below(2), Treatment.all[rng.below(6)])
}

test "what a slot says would be left over is what planning then leaves" (seed: u32) {
  var rng = random.new(seed), spa = Spa()
  for _ in 0..2 {
    _ = spa.check_in(guest_with(Package.all[rng.below(3)], 1 + rng.below(6)))
  }

  now = Now { day: monday, minute: rng.below(17 * 60) }

  for _ in 0..8 {
    request = random_request(spa, edit rng)
    slots = slots_at(spa, request, request.treatment().places()[0], monday + rng.below(4), now)
    offers = slots.filter(slot => slot.objection is none).map(slot => slot.booking)
    if offers.is_empty() { continue }
    chosen = rng.below(offers.size)
    ahead = Forecast.during(spa, request, now)
    left_overs = ahead.left_over_after(offers)
    expect ahead.least_left_over_after(offers) == left_overs.min()
    take_slot(edit spa, request, offers[chosen], now)

    var planned = copy spa
    _ = plan_the_rest(edit planned, request.guest(), 13 * 60, now)
    expect package_tally(planned, request.guest()).unplaced == left_overs[chosen]
  }
}
