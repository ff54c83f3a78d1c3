import json
import time
import ./fit { Fit, fit_for }
import ./fixtures { at, closed, dawn, lunch, monday, offered, quarters, spa_with, too_few }
import ./forecast { plan_the_rest }
import ./objection { Objection }
import ./spa { Spa }

test "a day's weekday is the calendar's" (day: Day) {
  expect weekday_of(day) == time.Date.from_day_number(day).weekday()
}

test "a closure covers a day just when one of its days has one of its weekdays" (
  weekdays: List<Weekday>,
) {
  for first in monday..monday + 7 {
    expect covers_a_day(first, none, weekdays) == not weekdays.is_empty()
    for last in first - 2..first + 8 {
      days = List.filled_by(max(0, last - first + 1), i => first + i)
      expect covers_a_day(first, last, weekdays) == days.any(it => weekdays.has(weekday_of(it)))
    }
  }
}

test "a closure is on its weekdays, from its first day to its last" {
  days = [-3, -1, 0, 4, 5, 6, 7, 8, 700]
  expect days.filter(it => lunch.is_on(monday + it)) == [0, 4, 7, 8, 700]
  ended = Closure { ..lunch, last_day: monday + 7 }
  expect days.filter(it => ended.is_on(monday + it)) == [0, 4, 7]
}

test "a therapist's lunch closes their own slots, and touching it is fine" {
  var spa = spa_with(:classic, 5, [at(8_00, :thermal, :sisi, day: 1)])
  spa.set_closure(none, lunch)
  expect offered(spa, :massage, :ilona, 1) == quarters(8_45, 11_00) + quarters(13_00, 16_00)
  expect offered(spa, :massage, :bence, 1) == quarters(8_45, 16_00)
  expect spa.book(at(11_15, :massage, :ilona, day: 1), dawn) fails Objection.barred(_)
}

test "a closure bars the cleaning, and not the rest" {
  var spa = spa_with(:classic, 5)
  spa.set_closure(none, closed(:heviz, 12_00, 13_00, day: 1))
  expect offered(spa, :mud, :heviz, 1) == quarters(8_00, 11_00) + quarters(13_00, 15_30)
}

test "a plan goes around a closure, and one that leaves no room is the cause" {
  var spa = spa_with(:classic, 5)
  spa.set_closure(none, closed(:heviz, 8_00, 15_30, day: 2))
  var shut = copy spa
  expect plan_the_rest(edit spa, 1, 8 * 60, dawn) == 10
  expect spa.bookings.has(at(15_30, :mud, :heviz, day: 2))

  shut.set_closure(none, closed(:heviz, 16_15, 17_00, day: 2))
  expect fit_for(shut, 1, dawn) == Fit { shortfall: too_few(:free_slots, 1) }
}

test "a closure is changed or removed only if it's still there" {
  var spa = spa_with(:classic, 5)
  (repairs, longer) = (closed(:moll, 9_00, 10_00), closed(:moll, 9_00, 11_00))
  for it in [repairs, lunch, lunch] { spa.set_closure(none, it) }
  spa.set_closure(repairs, longer)
  spa.remove_closure(lunch)
  expect spa.closures == [longer, lunch]
  expect spa.set_closure(repairs, longer) fails Objection.gone
  expect spa.remove_closure(repairs) fails Objection.gone
}

test "saved text is refused if a closure overlaps a booking, has no hours or covers no day" {
  var spa = spa_with(:classic, 5, [at(9_00, :mud, :heviz)])
  spa.set_closure(none, closed(:heviz, 10_00, 12_00))
  saved = json.encode(spa)
  expect json.try_decode<Spa>(saved) == spa

  (good, bad) = each(
    (`"from":600`, `"from":585`),
    (`"from":600`, `"from":720`),
    (`"from":600`, `"from":601`),
    (`"to":720`, `"to":1035`),
    ("[1,2,3,4,5,6,7]", "[2]"),
    ("[1,2,3,4,5,6,7]", "[1,8]"),
  )
  expect json.try_decode<Spa>(saved.replace(good, bad)) is none
}
