import random
import ./fixtures { all_missed, at, dawn, guest_with, monday, spa_with }
import ./absence { Outing }
import ./booking { Span, start_of_slot }
import ./closure { every_weekday, weekday_of }
import ./fit { fit_for }
import ./guest { Guest, Package, Stay }
import ./house { Place }
import ./openings { best_on, openings }
import ./plain_forecast { fewest_left_over }
import ./slots { slots_at, take_slot }
import ./tally { package_tally }

test "every package fits its usual stay, with one or two treatments a day until it runs out" {
  package = Package.all[each(0..Package.all.size)]
  var spa = spa_with(package, package.usual_days)
  expect plan_the_rest(edit spa, 1, each(8, 13) * 60, dawn) == package.size()
  for day in 0..package.usual_days {
    count = spa.bookings.count(it => it.day == monday + day)
    expect count is 1 | 2 or (count == 0 and day == package.usual_days - 1)
  }
}

test "three mud packs in five days have to be on the first, third and fifth" {
  forecast = Forecast(spa_with(:classic, 5), 1, dawn)
  left_over =
    List.filled_by(5, day => forecast.left_over_after([at(9_00, :mud, :heviz, day: day)])[0])
  expect left_over == [0, 1, 0, 1, 0]
}

test "the last soak has to be early enough for its massage" {
  spa = spa_with(:weekend, 2, [at(16_00, :herbal, :sisi)])
  offers = [at(15_15, :thermal, :sisi, day: 1), at(15_30, :thermal, :sisi, day: 1)]
  expect Forecast(spa, 1, dawn).left_over_after(offers) == [0, 1]
}

test "time that has passed doesn't count" {
  spa = spa_with(:weekend, 2)
  expect Forecast(spa, 1, Now { day: monday + 1, minute: 8 * 60 }).left_over() == 1
  expect Forecast(spa, 1, Now { day: monday + 1, minute: 16 * 60 }).left_over() == 3
  expect Forecast(spa, 1, Now { day: monday + 2, minute: 0 }).left_over() == 4
}

test "a room that others have filled doesn't count" {
  var spa = spa_with(:classic, 5)
  for hour in 8..16 {
    expect Forecast(spa, 1, dawn).left_over() == 0
    other = spa.check_in(guest_with(:weekend, 1))
    spa.book(at(hour * 100, :mud, :heviz, guest: other), dawn)
  }

  expect Forecast(spa, 1, dawn).left_over() == 1
}

fn random_request(spa: Spa, edit rng: random.Rng) -> Request {
  if not spa.bookings.is_empty() and rng.below(3) == 0 {
    return :move(spa.bookings[rng.below(spa.bookings.size)])
  }

  :place(1 + rng.below(2), Treatment.all[rng.below(6)])
}

test "what a slot says would be left over is what planning then leaves" (seed: u32) {
  var rng = random.new(seed), spa = Spa()
  for _ in 0..2 {
    _ = spa.check_in(guest_with(Package.all[rng.below(3)], 1 + rng.below(6)))
  }

  now = Now { day: monday, minute: rng.below(17 * 60) }

  for _ in 0..8 {
    request = random_request(spa, edit rng)
    slots = slots_at(spa, request, request.treatment().places()[0], monday + rng.below(4), now)
    offers = slots.filter(slot => slot.objection is none).map(slot => slot.booking)
    if offers.is_empty() { continue }
    chosen = rng.below(offers.size)
    ahead = Forecast.during(spa, request, now)
    left_overs = ahead.left_over_after(offers)
    expect ahead.least_left_over_after(offers) == left_overs.min()
    take_slot(edit spa, request, offers[chosen], now, missed: all_missed(spa.bookings))

    var planned = copy spa
    _ = plan_the_rest(edit planned, request.guest(), 13 * 60, now)
    expect package_tally(planned, request.guest()).unplaced == left_overs[chosen]
  }
}

// Over a fortnight it's the days that run short. In a last rush, single slots decide what fits.
table Scene | arrival_days: Int | longest_stay: Int | first_slot: Int {
  fortnight | 3                 | 14                | 0
  last_rush | 1                 | 2                 | 22
}

fn random_start(scene: Scene, edit rng: random.Rng) -> Int {
  start_of_slot(scene.first_slot + rng.below(36 - scene.first_slot))
}

// Some last for the rest of the day, and the others for up to two hours.
fn random_hours(scene: Scene, edit rng: random.Rng) -> Span {
  from = if rng.below(5) == 0 { 8 * 60 } else { random_start(scene, edit rng) }
  Span {
    from,
    to: if rng.below(3) == 0 { 17 * 60 } else { min(from + 15 + 15 * rng.below(8), 17 * 60) },
  }
}

fn random_closure(scene: Scene, edit rng: random.Rng) -> Closure {
  first_day = monday + rng.below(scene.arrival_days + 1)
  var weekdays = every_weekday.filter(_ => rng.below(2) == 0)
  weekdays.push(weekday_of(first_day))
  Closure {
    place: Place.all[rng.below(Place.all.size)],
    reason: "Repairs",
    first_day,
    last_day: if rng.below(3) == 0 { none } else { some(first_day + rng.below(4)) },
    weekdays,
    hours: random_hours(scene, edit rng),
  }
}

// Gives a guest new times to arrive, go out and leave, or none.
fn random_absences(guest: Guest, scene: Scene, edit rng: random.Rng) -> Guest {
  (first, last) = (random_hours(scene, edit rng), random_hours(scene, edit rng))
  leaves = if guest.stay.days == 1 { first.to } else { last.to }
  outings = List.filled_by(rng.below(3), _ => Outing {
    day: guest.stay.first_day + rng.below(guest.stay.days),
    hours: random_hours(scene, edit rng),
  })

  Guest {
    ..guest,
    arrives: if rng.below(2) == 0 { none } else { some(first.from) },
    leaves: if rng.below(2) == 0 { none } else { some(leaves) },
    outings,
  }
}

// Up to 40 guests, with any package. Half of the hotels have closures, and half have absences.
fn random_hotel(scene: Scene, now: Now, edit rng: random.Rng) -> Spa {
  var spa = Spa()
  for _ in 0..rng.below(2) * rng.below(12) {
    spa.set_closure(none, random_closure(scene, edit rng))
  }

  has_absences = rng.below(2) == 0
  for _ in 0..1 + rng.below(40) {
    stay = Stay {
      first_day: monday + rng.below(scene.arrival_days),
      days: 1 + rng.below(scene.longest_stay),
    }

    package = Package.all[rng.below(Package.all.size)]
    whole = Guest { ..guest_with(package, 1), stay }
    guest = spa.check_in(if has_absences { random_absences(whole, scene, edit rng) } else { whole })

    // Guest 1 has plenty left to place, and the others crowd the rooms.
    for _ in 0..rng.below(if guest == 1 { 12 } else { 60 }) {
      treatment = package.treatments()[rng.below(package.treatments().size)]
      place = treatment.places()[rng.below(treatment.places().size)]
      (day, start) = (stay.first_day + rng.below(stay.days), random_start(scene, edit rng))
      booking = Booking { guest, treatment, place, day, start }
      spa.book(booking, dawn) catch _ { continue }
      if booking.has_started(now) and rng.below(2) == 0 {
        spa.set_used(booking, true, now) catch :needs_stamped_soak { continue }
      }
    }
  }

  spa
}

// The minute in which a slot starts, or the next one, when it has just passed.
fn random_now(scene: Scene, edit rng: random.Rng) -> Now {
  Now {
    day: monday + rng.below(scene.arrival_days + 1),
    minute: random_start(scene, edit rng) + rng.below(2),
  }
}

test "in a busy hotel, the forecast and the plan leave what trying everything does" (seed: u32) {
  set_time_limit(120s)

  var rng = random.new(seed)
  scene = each(Scene.fortnight, Scene.last_rush)
  now = random_now(scene, edit rng)
  var spa = random_hotel(scene, now, edit rng)
  for guest in [1, 1 + rng.below(spa.guests.size)] {
    fewest = fewest_left_over(spa, guest, now)
    expect Forecast(spa, guest, now).left_over() == fewest
    _ = plan_the_rest(edit spa, guest, rng.below(18) * 60, now)
    expect package_tally(spa, guest).unplaced == fewest
  }
}

test "in a busy hotel, a sale books all that fits, and gives the true cause of the rest" (
  seed: u32,
) {
  set_time_limit(120s)

  var rng = random.new(seed)
  scene = each(Scene.fortnight, Scene.last_rush)
  now = random_now(scene, edit rng)
  var spa = random_hotel(scene, now, edit rng)
  whole = guest_with(Package.all[rng.below(Package.all.size)], 1 + rng.below(scene.longest_stay))
  guest = if rng.below(2) == 0 { random_absences(whole, scene, edit rng) } else { whole }

  var trial = copy spa, empty = Spa()
  id_alone = empty.check_in(guest)
  id = trial.check_in(guest)
  fewest = fewest_left_over(trial, id, now)
  fewest_alone = fewest_left_over(empty, id_alone, now)
  told = fit_for(trial, id, now)
  expect (told.left_over, told.is_crowded_out) == (fewest, fewest_alone < fewest)

  expect check_in_and_plan(edit spa, guest, rng.below(18) * 60, now) == id
  expect package_tally(spa, id).unplaced == fewest
}

test "in a busy hotel, a slot is marked with what trying everything would then leave" (seed: u32) {
  set_time_limit(120s)

  var rng = random.new(seed)
  scene = each(Scene.fortnight, Scene.last_rush)
  now = random_now(scene, edit rng)
  spa = random_hotel(scene, now, edit rng)
  stay = (spa.guests.get(1) else panic("the hotel is empty")).stay
  requests = Treatment.all.map(it => Request.place(1, it))
    + spa.bookings.filter(it => it.guest == 1).map(it => Request.move(it))
  for _ in 0..6 {
    (request, day) = (requests[rng.below(requests.size)], stay.first_day + rng.below(stay.days))
    ahead = Forecast.during(spa, request, now)
    offers = openings(spa, request, ahead, day, now).offers
    expect best_on(spa, request, ahead, day, now) == offers.map(it => it.left_over).min()

    worst = offers.max_by(it => it.left_over) else continue
    for offer in [worst, offers[rng.below(offers.size)]] {
      var after = copy spa
      take_slot(edit after, request, offer.booking, now, missed: all_missed(spa.bookings))
      expect offer.left_over == fewest_left_over(after, 1, now)
    }
  }
}
