import random
import ./fixtures { all_missed, at, dawn, guest_with, monday, spa_with, too_few }
import ./fit { fit_for }
import ./guest { Package }
import ./hotels { Scene, random_absences, random_exchanges, random_hotel, random_now }
import ./openings { best_on, openings }
import ./plain_forecast { fewest_left_over, is_soak, unplaced }
import ./slots { slots_at, take_slot }
import ./tally { package_tally }

test "every package fits its usual stay, with one or two treatments a day until it runs out" {
  package = Package.all[each(0..Package.all.size)]
  var spa = spa_with(package, package.usual_days)
  expect plan_the_rest(edit spa, 1, each(8, 13) * 60, dawn) == package.size()
  for day in 0..package.usual_days {
    count = spa.bookings.count(it => it.day == monday + day)
    expect count is 1 | 2 or (count == 0 and day == package.usual_days - 1)
  }
}

test "three mud packs in five days have to be on the first, third and fifth" {
  forecast = Forecast(spa_with(:classic, 5), 1, dawn)
  left_over =
    List.filled_by(5, day => forecast.left_over_after([at(9_00, :mud, :heviz, day: day)])[0])
  expect left_over == [0, 1, 0, 1, 0]
}

test "the last soak has to be early enough for its massage" {
  spa = spa_with(:weekend, 2, [at(16_00, :herbal, :sisi)])
  offers = [at(15_15, :thermal, :sisi, day: 1), at(15_30, :thermal, :sisi, day: 1)]
  expect Forecast(spa, 1, dawn).left_over_after(offers) == [0, 1]
}

test "time that has passed doesn't count" {
  spa = spa_with(:weekend, 2)
  expect Forecast(spa, 1, Now { day: monday + 1, minute: 8 * 60 }).left_over() == 1
  expect Forecast(spa, 1, Now { day: monday + 1, minute: 16 * 60 }).left_over() == 3
  expect Forecast(spa, 1, Now { day: monday + 2, minute: 0 }).left_over() == 4
}

test "a room that others have filled doesn't count" {
  var spa = spa_with(:classic, 5)
  for hour in 8..16 {
    expect Forecast(spa, 1, dawn).left_over() == 0
    other = spa.check_in(guest_with(:weekend, 1))
    spa.book(at(hour * 100, :mud, :heviz, guest: other), dawn)
  }

  expect Forecast(spa, 1, dawn).left_over() == 1
}

fn random_request(spa: Spa, edit rng: random.Rng) -> Request {
  if not spa.bookings.is_empty() and rng.below(3) == 0 {
    return :move(spa.bookings[rng.below(spa.bookings.size)])
  }

  :place(1 + rng.below(2), Treatment.all[rng.below(6)])
}

test "what a slot says would be left over is what planning then leaves" (seed: u32) {
  var rng = random.new(seed), spa = Spa()
  for _ in 0..2 {
    _ = spa.check_in(guest_with(Package.all[rng.below(3)], 1 + rng.below(6)))
  }

  now = Now { day: monday, minute: rng.below(17 * 60) }

  for _ in 0..8 {
    request = random_request(spa, edit rng)
    slots = slots_at(spa, request, request.treatment().places()[0], monday + rng.below(4), now)
    offers = slots.filter(slot => slot.objection is none).map(slot => slot.booking)
    if offers.is_empty() { continue }
    chosen = rng.below(offers.size)
    ahead = Forecast.during(spa, request, now)
    left_overs = ahead.left_over_after(offers)
    expect ahead.least_left_over_after(offers) == left_overs.min()
    take_slot(edit spa, request, offers[chosen], now, missed: all_missed(spa.bookings))

    var planned = copy spa
    _ = plan_the_rest(edit planned, request.guest(), 13 * 60, now)
    expect package_tally(planned, request.guest()).unplaced == left_overs[chosen]
  }
}

test "in a busy hotel, the forecast and the plan leave what trying everything does" (seed: u32) {
  set_time_limit(120s)

  var rng = random.new(seed)
  scene = each(Scene.fortnight, Scene.last_rush)
  now = random_now(scene, edit rng)
  var spa = random_hotel(scene, now, edit rng)
  for guest in [1, 1 + rng.below(spa.guests.size)] {
    fewest = fewest_left_over(spa, guest, now)
    expect Forecast(spa, guest, now).left_over() == fewest
    _ = plan_the_rest(edit spa, guest, rng.below(18) * 60, now)
    expect package_tally(spa, guest).unplaced == fewest
  }
}

test "in a busy hotel, a sale books all that fits, and gives the true cause of the rest" (
  seed: u32,
) {
  set_time_limit(120s)

  var rng = random.new(seed)
  scene = each(Scene.fortnight, Scene.last_rush)
  now = random_now(scene, edit rng)
  var spa = random_hotel(scene, now, edit rng)
  sold = guest_with(Package.all[rng.below(Package.all.size)], 1 + rng.below(scene.longest_stay))
  whole = if rng.below(2) == 0 { random_exchanges(sold, edit rng) } else { sold }
  guest = if rng.below(2) == 0 { random_absences(whole, scene, edit rng) } else { whole }

  var trial = copy spa, empty = Spa()
  id_alone = empty.check_in(guest)
  id = trial.check_in(guest)
  fewest = fewest_left_over(trial, id, now)
  fewest_alone = fewest_left_over(empty, id_alone, now)
  all = unplaced(trial, id)
  expected = if all.count(it => it == :massage) > all.count(is_soak) {
    too_few(:soaks, fewest)
  } else if fewest > 0 {
    too_few(if fewest_alone < fewest { :free_slots } else { :days }, fewest)
  } else {
    none
  }

  expect fit_for(trial, id, now).shortfall == expected
  expect Forecast.alone(trial, id, now).left_over() == fewest_alone

  expect check_in_and_plan(edit spa, guest, rng.below(18) * 60, now) == id
  expect package_tally(spa, id).unplaced == fewest
}

test "in a busy hotel, a slot is marked with what trying everything would then leave" (seed: u32) {
  set_time_limit(120s)

  var rng = random.new(seed)
  scene = each(Scene.fortnight, Scene.last_rush)
  now = random_now(scene, edit rng)
  spa = random_hotel(scene, now, edit rng)
  stay = (spa.guests.get(1) else panic("the hotel is empty")).stay
  requests = Treatment.all.map(it => Request.place(1, it))
    + spa.bookings.filter(it => it.guest == 1).map(it => Request.move(it))
  for _ in 0..6 {
    (request, day) = (requests[rng.below(requests.size)], stay.first_day + rng.below(stay.days))
    ahead = Forecast.during(spa, request, now)
    offers = openings(spa, request, ahead, day, now).offers
    expect best_on(spa, request, ahead, day, now) == offers.map(it => it.left_over).min()

    worst = offers.max_by(it => it.left_over) else continue
    for offer in [worst, offers[rng.below(offers.size)]] {
      var after = copy spa
      take_slot(edit after, request, offer.booking, now, missed: all_missed(spa.bookings))
      expect offer.left_over == fewest_left_over(after, 1, now)
    }
  }
}
