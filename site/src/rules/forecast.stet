// Looks ahead over a guest's stay, to see whether the rest of their package can still be placed.
import ./bar { Bar, is_barred }
import ./booking { Booking, Day, GuestId, Now }
import ./closure { Closure }
import ./guest { Guest }
import ./house { Treatment, opening_time }
import ./objection { are_too_close }
import ./plan_lemmas { a_later_day_may_follow, far_bookings_are_no_obstacle, is_well_before }
import ./promises { finds_guest_in, finds_place_open, may_join_in_turn }
import ./slots { Request }
import ./spa { Spa, are_paid_for, count_placed }
import ./spread { Choice, are_choices, minus, spread }
import ./tally { package_tally }
import ./visit { Visit, are_for }

// `days` are those of the stay that haven't passed, and `choices` is what each has room for.
pub type Forecast {
  guest: GuestId,
  now: Now,
  bookings: List<Booking>,
  bars: List<Bar> = [],
  unplaced: List<Treatment> = [],
  days: List<Day> = [],
  choices: List<List<Choice>> = [],
}
  claim @choices.size == @days.size
  claim every later, day in @days {
    day >= @now.day and every earlier in 0..later { @days[earlier] < day }
  }
  // Each day may be left empty, and each choice fits its day. That's why planning can't panic.
  claim every today in @choices { are_choices(today) }
  claim every index, day in @days {
    every choice in @choices[index] {
      visit_on(day, @guest, @bookings, @bars, @now).arrange(choice) is not none
    }
  }

pub fn Forecast.new(spa: Spa, guest: GuestId, now: Now) -> Forecast {
  look_ahead(spa, guest, spa.bookings, spa.closures, now)
}

// As if no place were closed, and no other guest had any bookings.
pub fn Forecast.alone(spa: Spa, guest: GuestId, now: Now) -> Forecast {
  claim never panics except ["deep recursion"]
  claim terminates

  look_ahead(spa, guest, spa.bookings.filter(it => it.guest == guest), [], now)
}

// A booking that's being moved counts as unplaced until it's put down.
pub fn Forecast.during(spa: Spa, request: Request, now: Now) -> Forecast {
  claim never panics except ["deep recursion"]
  claim terminates

  match request {
    :place(guest, _) => Forecast(spa, guest, now)
    :move(booking) => look_ahead(spa, booking.guest, spa.without(booking), spa.closures, now)
  }
}

fn look_ahead(
  spa: Spa,
  id: GuestId,
  bookings: [Booking],
  closures: [Closure],
  now: Now,
) -> Forecast {
  proved require are_paid_for(bookings, spa.guests)
  claim never panics except ["deep recursion"]
  claim result.guest == id and result.now == now and result.bookings == bookings
  claim if spa.guests.get(id) is some(guest) {
    result.days.all(day => guest.stay.has(day)) and every kind: Treatment {
      result.unplaced.count_of(kind) + count_placed(bookings, id, kind) == guest.allowance(kind)
    }
  } else {
    result.days.is_empty()
  }

  claim if spa.guests.get(id) is some(guest) {
    result.unplaced.size + bookings.count(it => it.guest == id) == guest.package.size()
  }

  claim if spa.guests.get(id) is some(guest) {
    every it: Booking {
      is_barred(it, result.bars)
        == not (finds_place_open(it, closures) and finds_guest_in(it, guest))
    }
  }

  guest = spa.guests.get(id) else return Forecast { guest: id, now, bookings }
  var unplaced = List<Treatment>()
  for done, treatment in Treatment.all {
    invariant every kind: Treatment {
      unplaced.count_of(kind)
        == if Int(kind) < done {
          guest.allowance(kind) - count_placed(bookings, id, kind)
        } else {
          0
        }
    }

    count = guest.allowance(treatment) - count_placed(bookings, id, treatment)
    unplaced.grow_by(count, treatment)
  }

  proof plan_lemmas.the_package_adds_up(unplaced, bookings, id, guest)
  days = guest.stay.all_days().filter(day => day >= now.day)
  bars = closures.map(it => Bar.closure(it)) + guest.absences().map(it => Bar.absence(it))
  choices = days.map(day => visit_on(day, id, bookings, bars, now).choices(unplaced))
  Forecast { guest: id, now, bookings, bars, unplaced, days, choices }
}

fn visit_on(
  day: Day,
  guest: GuestId,
  bookings: [Booking],
  bars: [Bar],
  now: Now,
  from: Int = opening_time,
) -> Visit {
  first_minute = if day == now.day { max(opening_time, now.minute) } else { opening_time }
  Visit(guest, day, max(from, first_minute), bookings, bars)
}

// How many treatments would have no place, however well the rest were arranged.
pub fn Forecast.left_over(self) -> Int {
  claim never panics except ["deep recursion"]
  claim terminates

  spread(@unplaced, @choices).left_over
}

// The same, if each of these open slots were taken. They're all for one treatment on one day.
pub fn Forecast.left_over_after(self, offers: [Booking]) -> List<Int> {
  var answers = Answers()
  offers.map(offer => @try_out(offer, edit answers))
}

// The least of those. No slot can better the stay as it is, so this stops at one that matches it.
pub fn Forecast.least_left_over_after(self, offers: [Booking]) -> Int? {
  if offers.is_empty() { return none }
  floor = @left_over()
  var answers = Answers(), least: Int = @unplaced.size
  for offer in offers {
    least = min(least, @try_out(offer, edit answers))
    if least == floor { break }
  }

  least
}

// Most of a day's slots leave it with the same choices, and so have the same answer.
type Answers = Map<List<Choice>, Int>

fn Forecast.try_out(self, offer: Booking, edit answers: Answers) -> Int {
  unplaced = minus(@unplaced, [offer.treatment])
  that_day = visit_on(offer.day, @guest, @bookings + [offer], @bars, @now).choices(unplaced)
  if answers.get(that_day) is some(known) { return known }
  left_over = spread(unplaced, @choices_after(offer, that_day)).left_over
  answers[that_day] = left_over
  left_over
}

fn Forecast.choices_after(self, offer: Booking, that_day: List<Choice>) -> List<List<Choice>> {
  proved require are_choices(that_day)
  claim every today in result { are_choices(today) }

  var choices = copy @choices
  for index, day in @days {
    if day == offer.day {
      choices[index] = that_day
    } else if are_too_close(offer.treatment, day, offer.day) {
      choices[index].retain(choice => not choice.has(offer.treatment))
    }
  }

  choices
}

spec fn Forecast.is_to_come(self, booking: Booking) -> Bool {
  booking.guest == @guest
    and not booking.is_used
    and not booking.is_before(@now)
    and not is_barred(booking, @bars)
}

// Bookings for as much of the package as fits. Each day starts as near to `from` as it can.
fn Forecast.plan(self, from: Int) -> List<Booking> {
  claim may_join_in_turn(result, @bookings)
  claim every it in result { @days.has(it.day) and @is_to_come(it) }
  claim every kind: Treatment {
    result.count(it => it.treatment == kind) <= @unplaced.count_of(kind)
  }

  claim @unplaced.size - result.size <= @left_over()
  claim never panics except ["deep recursion"]

  chosen = spread(@unplaced, @choices).days
  var plan = List<Booking>()
  for index, choice in chosen {
    invariant plan.size == chosen[..index].sum(it => it.size)
    invariant every kind: Treatment {
      plan.count(it => it.treatment == kind) == chosen[..index].sum(it => it.count_of(kind))
    }

    invariant every it in plan {
      index > 0
        and (it.day < @days[index - 1]
          or (it.day == @days[index - 1] and chosen[index - 1].has(it.treatment)))
    }

    visit = @arrange_near(@days[index], choice, from)
    prove every it in visit { choice.has(it.treatment) }

    // The days go up, and `spread` never gives a treatment on its day off.
    prove every first in plan {
      every next in visit { is_well_before(first, next) }
    }

    proof a_later_day_may_follow(plan, visit, @bookings)
    plan.append(visit)
  }

  plan
}

fn Forecast.arrange_near(self, day: Day, choice: Choice, from: Int) -> List<Booking> {
  proved require day >= @now.day
  proved require visit_on(day, @guest, @bookings, @bars, @now).arrange(choice) is not none
  claim never panics except ["deep recursion"]
  claim are_for(result, choice) and may_join_in_turn(result, @bookings)
  claim every it in result { it.day == day and @is_to_come(it) }

  if visit_on(day, @guest, @bookings, @bars, @now, from: from).arrange(choice) is some(bookings) {
    proof far_bookings_are_no_obstacle(bookings, @guest, day, @bookings)
    return bookings
  }

  if from <= opening_time { panic("a day's choice didn't fit that day") }
  @arrange_near(day, choice, from - 60)
}

// Books the rest of a package, and returns how many treatments that was. The search only proposes
// them: each one goes through `Spa.book`, as it would by hand.
pub fn plan_the_rest(edit spa: Spa, guest: GuestId, from: Int, now: Now) -> Int {
  spec kept = (old spa.bookings).size

  // The guests, the closures and the earlier bookings are left alone.
  claim spa.keeps_all_but([:bookings], old spa)
  claim spa.bookings.size >= kept and spa.bookings[..kept] == old spa.bookings

  // All that it adds is for this guest, and is still to come.
  claim every i in kept..spa.bookings.size {
    spa.bookings[i].guest == guest
      and not spa.bookings[i].is_used
      and not spa.bookings[i].is_before(now)
  }

  // No part of a plan is ever refused, and it leaves no more over than the forecast said.
  claim succeeds and result == spa.bookings.size - kept
  claim package_tally(spa, guest).unplaced <= Forecast(old spa, guest, now).left_over()

  // Its searches go one call deeper for each day of the stay, treatment of a day or hour of `from`.
  claim never panics except ["deep recursion"]
  claim terminates

  plan = Forecast(spa, guest, now).plan(from)
  for done, booking in plan {
    invariant spa.bookings == old spa.bookings + plan[..done]
    invariant every i in 0..done { not plan[i].is_used and not plan[i].is_before(now) }

    // The package still has one of these, the house allows it, and the guest is staying.
    prove plan[..done].count(it => it.treatment == booking.treatment)
      < plan.count(it => it.treatment == booking.treatment)
    prove count_placed(plan[..done], guest, booking.treatment)
      <= plan[..done].count(it => it.treatment == booking.treatment)
    prove promises.may_join(booking, spa.bookings)
    prove spa.guests.get(guest) is some(it) and it.stay.has(booking.day)
    spa.book(booking, now)
  }

  // Each new booking comes off this guest's unplaced treatments.
  prove plan.count(it => it.guest == guest) == plan.size
  prove spa.bookings.count(it => it.guest == guest)
    == (old spa.bookings).count(it => it.guest == guest) + plan.size
  prove spa.bookings.count(it => it.guest == guest)
    == spa.bookings.count(it => it.guest == guest and it.is_used)
      + spa.bookings.count(it => it.guest == guest and not it.is_used)
  plan.size
}

// Sells a package and books it in one go, so that nobody can take its slots in between.
pub fn check_in_and_plan(edit spa: Spa, guest: Guest, from: Int, now: Now) -> GuestId {
  spec kept = (old spa.bookings).size

  // It's refused only if the check-in is.
  claim succeeds == Spa.check_in returned _
  claim if fails { identical(spa, old spa) }
  claim if succeeds {
    not (old spa.guests).has(result) and spa.guests.get(result) == guest
  }

  // It leaves no more over than the forecast for the new guest, so a package that fits is booked.
  claim every Spa.check_in(checked_in, _) returned id {
    package_tally(spa, id).unplaced <= Forecast(checked_in, id, now).left_over()
  }

  // No other guest or closure is changed, and nor is an earlier booking.
  claim if succeeds { spa.keeps_all_but([:guest(result), :bookings], old spa) }
  claim spa.bookings.size >= kept and spa.bookings[..kept] == old spa.bookings
  claim if succeeds {
    every i in kept..spa.bookings.size { spa.bookings[i].guest == result }
  }

  id = spa.check_in(guest)
  _ = plan_the_rest(edit spa, id, from, now)
  id
}
