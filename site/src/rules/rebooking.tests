import json
import random
import ./closure { Closure }
import ./fit { fit_for }
import ./fixtures {
  at, closed, guest_with, minute_of, monday, outing, stamped, three_guests, too_few,
  two_massages_with_ilona,
}
import ./guest { Stay }
import ./hotels { Scene, random_absences, random_closure, random_hotel, random_now }
import ./house { Place }
import ./plain_rebooking { House, plain_rebooking }
import ./tally { Tally, package_tally }

fn monday_at(clock: Int) -> Now { Now { day: monday, minute: minute_of(clock) } }

const nine = monday_at(9_00)

fn close(place: Place, from: Int, to: Int, day: Int = 0) -> Amendment {
  :close(none, closed(place, from, to, day: day))
}

fn change_anna(guest: Guest) -> Amendment { :change_guest(1, anna, guest) }

const anna = guest_with(:classic, 5)

fn new_slots(spa: Spa, amendment: Amendment, now: Now = nine) -> List<Booking?> {
  rebook(spa, amendment, now).moves.map(it => it.to)
}

test "those that can keep their time go first, and the others take the nearest that's left" {
  (annas, belas) =
    (at(10_00, :massage, :ilona, day: 1), at(11_00, :massage, :ilona, day: 1, guest: 2))
  expect rebook(two_massages_with_ilona(), close(:ilona, 8_00, 17_00, day: 1), nine).moves == [
    Move { name: "Béla Papp", room: "7", from: belas, to: Booking { ..belas, place: :bence } },
    Move { name: "Anna Tóth", room: "12", from: annas, to: at(12_00, :massage, :bence, day: 1) },
  ]
}

test "a massage follows its soak, and isn't listed if it ends up where it was" {
  spa = three_guests([at(10_00, :carbonic, :gellert, day: 1), at(11_00, :massage, :bence, day: 1)])
  expect new_slots(spa, close(:gellert, 10_00, 12_00, day: 1))
    == [at(9_15, :carbonic, :gellert, day: 1)]
  expect new_slots(spa, close(:gellert, 8_00, 12_00, day: 1))
    == [at(12_00, :carbonic, :gellert, day: 1), at(13_00, :massage, :bence, day: 1)]
  expect new_slots(spa, close(:gellert, 8_00, 17_00, day: 1), now: monday_at(9_40))
    == [at(10_15, :carbonic, :gellert), at(11_15, :massage, :bence)]
}

test "a massage that has another soak stays, and one whose soak is returned goes too" {
  (bath, massage) = (at(10_00, :herbal, :sisi, day: 1), at(11_00, :massage, :bence, day: 1))
  spa = three_guests([at(8_00, :carbonic, :gellert, day: 1), bath, massage])
  expect new_slots(spa, close(:sisi, 8_00, 17_00, day: 1)) == [Booking { ..bath, place: :margit }]

  for_good = Closure { ..closed(:gellert, 8_00, 17_00), last_day: none }
  expect new_slots(
    three_guests([at(8_00, :carbonic, :gellert, day: 1), massage]),
    :close(none, for_good),
  ) == [none, none]
}

test "the earlier time wins a tie, and a booking's own place comes before the leftmost" {
  away = change_anna(Guest { ..anna, outings: [outing(12_00, 12_45)] })
  expect new_slots(three_guests([at(12_00, :thermal, :gellert)]), away)
    == [at(11_15, :thermal, :gellert)]
  expect new_slots(
    three_guests([at(12_00, :thermal, :gellert), at(11_00, :thermal, :gellert, guest: 2)]),
    away,
  ) == [at(11_15, :thermal, :sisi)]
}

test "a mud pack with no other day returns to its package" {
  spa = three_guests([0, 2, 4].map(day => at(10_00, :mud, :heviz, day: day)))
  (amendment, shortfall) = each(
    (close(:heviz, 8_00, 17_00, day: 2), too_few(:free_slots, 1)),
    (change_anna(Guest { ..anna, outings: [outing(8_00, 17_00, day: 2)] }), too_few(:days, 1)),
  )
  after = rebook(spa, amendment, nine).spa
  expect new_slots(spa, amendment) == [none]
  expect package_tally(after, 1) == Tally { booked: 2, unplaced: 8 }
  expect fit_for(after, 1, nine).shortfall == shortfall
  expect new_slots(spa, change_anna(Guest { ..anna, leaves: 11 * 60 }))
    == [at(9_30, :mud, :heviz, day: 4)]
}

test "a booking that has started or is used refuses the whole change" {
  mud = at(9_00, :mud, :heviz)
  var spa = three_guests([at(11_00, :mud, :heviz, guest: 2), mud])
  now = monday_at(each(9_00, 9_35))
  expect rebook(spa, close(:heviz, 9_45, 12_00), now) fails Objection.cannot_lift("Anna Tóth", _)
  expect new_slots(spa, close(:heviz, 10_00, 11_00), now: now) == []

  // A clock that has been put back doesn't free a used one.
  spa.set_used(mud, true, now)
  expect rebook(spa, close(:heviz, 9_45, 12_00), monday_at(7_00)) fails Objection.cannot_lift(_, _)
  expect spa.bookings.has(stamped(mud))
}

test "only a new time needs half an hour's notice" {
  spa = three_guests([at(10_30, :mud, :heviz), at(9_15, :thermal, :sisi, guest: 2)])
  expect new_slots(spa, close(:heviz, 10_30, 12_00)) == [at(9_30, :mud, :heviz)]
  expect new_slots(spa, close(:heviz, 10_30, 12_00), now: monday_at(9_01))
    == [at(12_00, :mud, :heviz)]
  expect new_slots(spa, close(:sisi, 9_00, 10_00), now: monday_at(9_14))
    == [at(9_15, :thermal, :margit, guest: 2)]
}

test "a changed closure gives back its old hours" {
  var spa = three_guests([at(13_00, :mud, :heviz)])
  morning = closed(:heviz, 8_00, 13_00)
  spa.set_closure(none, morning)
  afternoon = closed(:heviz, 13_00, 17_00)
  expect new_slots(spa, :close(morning, afternoon)) == [at(12_00, :mud, :heviz)]
  expect rebook(spa, :close(afternoon, afternoon), nine) fails Objection.gone
}

test "a closure can't be widened over a past booking" {
  var spa = three_guests([at(13_00, :mud, :heviz)])
  morning = Closure { ..closed(:heviz, 8_00, 13_00), last_day: none }
  spa.set_closure(none, morning)
  all_day = Closure { ..closed(:heviz, 8_00, 17_00), last_day: none }
  expect rebook(spa, :close(morning, all_day), Now {
    ..nine,
    day: monday + 2,
  }) fails Objection.cannot_lift("Anna Tóth", _)
}

test "an absence doesn't let a stay or a package shrink past a booking" {
  spa = three_guests([0, 2, 4].map(day => at(14_00, :mud, :heviz, day: day)))
  shorter = Guest { ..guest_with(:classic, 3), leaves: 11 * 60 }
  expect rebook(spa, change_anna(shorter), nine) fails Objection.left_outside_stay(_)
  smaller = Guest { ..guest_with(:spine, 5), leaves: 8 * 60 }
  expect rebook(spa, change_anna(smaller), nine) fails Objection.left_unpaid(_)
}

test "a change is made only with a yes to the list as it now stands" {
  before = three_guests([at(10_30, :mud, :heviz)])
  amendment = close(:heviz, 10_30, 12_00)
  listed = rebook(before, amendment, nine).moves
  var spa = copy before
  expect amend(edit spa, amendment, [], nine) fails Objection.needs_yes(_)
  expect amend(edit spa, amendment, listed, monday_at(9_01)) fails Objection.needs_yes(_)
  expect amend(edit spa, amendment, listed, monday_at(10_30)) fails Objection.cannot_lift(_, _)
  expect spa == before

  amend(edit spa, amendment, listed, nine)
  expect spa.bookings == [at(9_30, :mud, :heviz)] and spa.closures == [closed(:heviz, 10_30, 12_00)]
}

// A new or changed closure, or new absences for a guest whose stay may grow too.
fn random_amendment(spa: Spa, scene: Scene, edit rng: random.Rng) -> Amendment {
  if rng.below(2) == 0 {
    return :close(copy spa.closures.get(rng.below(12)), random_closure(scene, edit rng))
  }

  id = 1 + rng.below(spa.guests.size)
  seen = spa.guests.get(id) else panic("there's no such guest")
  longer = Guest {
    ..seen,
    stay: Stay { ..seen.stay, days: min(seen.stay.days + rng.below(2), 14) },
  }

  :change_guest(id, seen, random_absences(longer, scene, edit rng))
}

fn amended(spa: Spa, amendment: Amendment) -> House {
  var house = House {
    guests: copy spa.guests,
    closures: copy spa.closures,
    bookings: copy spa.bookings,
  }

  match amendment {
    :close(none, closure) => house.closures.push(closure)
    :close(some(seen), closure) =>
      house.closures[spa.closures.find(seen) else panic("it's gone")] = closure
    :change_guest(id, _, guest) => house.guests[id] = guest
  }

  house
}

test "in a busy hotel, rebooking does what following its steps by hand does" (seed: u32) {
  set_time_limit(120s)

  var rng = random.new(seed)
  scene = each(Scene.fortnight, Scene.last_rush)
  now = Now { day: monday - rng.below(2), minute: random_now(scene, edit rng).minute }
  var spa = random_hotel(scene, now, edit rng)
  for _ in 0..6 {
    amendment = random_amendment(spa, scene, edit rng)
    var house = amended(spa, amendment)
    match plain_rebooking(edit house, now) {
      :refused(booking) => {
        name = copy (spa.guests.get(booking.guest) else panic("there's no such guest")).name
        refusal: Objection? = {
          _ = rebook(spa, amendment, now)
          none
        } catch objection {
          some(objection)
        }

        expect refusal == :cannot_lift(name, booking)
      }
      :listed(list) => {
        moves = rebook(spa, amendment, now).moves
        expect moves.map(it => (it.from, it.to)).sorted_by(it => it.1 is none) == list
        amend(edit spa, amendment, moves, now)
        expect House {
          guests: copy spa.guests,
          closures: copy spa.closures,
          bookings: copy spa.bookings,
        } == house

        expect json.try_decode<Spa>(json.encode(spa)) == spa
      }
    }
  }
}
