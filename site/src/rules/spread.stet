// Shares treatments out over a run of days, so that as few as possible are left over. It knows
// nothing of times or places: it's told what each day has room for.
import ./house { Treatment }

// Some treatments that fit into a day together. The empty choice always fits.
pub type Choice = List<Treatment>

// What the search takes for granted about a day's choices.
pub spec fn are_choices(choices: [Choice]) -> Bool {
  choices.any(choice => choice.is_empty())
    and choices.all(choice => choice.size <= Treatment.all.size and has_no_repeat(choice))
}

pub spec fn has_no_repeat(choice: [Treatment]) -> Bool {
  every treatment: Treatment { choice.count_of(treatment) <= 1 }
}

// These days give only what's among the treatments, and leave a day off where one is needed.
pub spec fn share_out(days: [Choice], treatments: [Treatment]) -> Bool {
  (every it: Treatment {
    days.sum(choice => choice.count_of(it)) <= treatments.count_of(it)
  })
    and every day in 1..days.size {
      every it in days[day] { it.days_apart == 1 or not days[day - 1].has(it) }
    }
}

pub data Spread { days: List<Choice>, left_over: Int }

// A point in the search. `off_today` has what was given yesterday and now needs a day off.
data Position { day: Size, left: List<Treatment>, off_today: List<Treatment> }

// The most that some days could take: in all, of each kind, and of massages with no new soak.
data Room { total: Int, by_kind: List<Int>, lone_massages: Size }

spec fn Room.is_within(self, days: Int) -> Bool {
  0 <= @total <= days * Treatment.all.size
    and 0 <= @lone_massages <= days
    and @by_kind.size == Treatment.all.size
    and every most in @by_kind { 0 <= most <= days }
}

type Search {
  choices: [List<Choice>],
  room_from: [Room],
  max_left_over: Int,
  dead_ends: Set<Position> = Set(),
}
  claim every today in @choices { are_choices(today) }
  claim @room_from.size == @choices.size + 1
  claim every day, room in @room_from { room.is_within(@choices.size - day) }

// `choices` has a list for each day. Among the best answers, this leans toward even days.
pub fn spread(treatments: [Treatment], choices: [List<Choice>]) -> Spread {
  proved require every today in choices { are_choices(today) }
  claim never panics except ["deep recursion"]
  claim result.days.size == choices.size
  claim every day, choice in result.days { choices[day].has(choice) }
  claim share_out(result.days, treatments)
  claim treatments.size - result.days.sum(choice => choice.size) <= result.left_over

  room_from = measure_room(choices)
  for left_over in 0..=treatments.size {
    var search = Search { choices, room_from, max_left_over: left_over }
    start = Position { day: 0, left: copy treatments, off_today: [] }
    if search.finish(start) is some(days) { return Spread { days, left_over } }
  }

  panic("a day had no empty choice")
}

fn Search.finish(edit self, position: Position) -> List<Choice>? {
  proved require 0 <= position.day <= @choices.size
  decreases @choices.size - position.day
  claim never panics except ["deep recursion"]
  claim @choices == old @choices and @max_left_over == old @max_left_over
  claim if result is some(days) {
    days.size == @choices.size - position.day
      and every i, choice in days { @choices[position.day + i].has(choice) }
  }

  claim if result is some(days) {
    share_out(days, position.left)
      and (days.is_empty() or every it in days[0] { not position.off_today.has(it) })
      and position.left.size - days.sum(choice => choice.size) <= @max_left_over
  }

  // A search that may leave everything over meets no dead end.
  claim if position.left.size <= @max_left_over and (old @dead_ends).is_empty() {
    result is not none
  }

  if position.left.size - @room_from[position.day].most_of(position.left) > @max_left_over {
    return none
  }

  if position.day == @choices.size { return [] }
  if @dead_ends.has(position) { return none }

  for tried, choice in @best_first(position) {
    invariant if position.left.size <= @max_left_over and (old @dead_ends).is_empty() {
      tried == 0 and @dead_ends.is_empty()
    }

    if @finish(position.after(choice)) is some(later) { return [choice] + later }
  }

  @dead_ends.add(position)
  none
}

// A fair share of what's left comes first, and then whatever needs the most days. An empty day is
// the last resort, so that spare days stay at the end of the stay.
fn Search.best_first(self, position: Position) -> List<Choice> {
  proved require 0 <= position.day < @choices.size
  claim never panics
  claim not result.is_empty()
  claim every choice in result { @choices[position.day].has(choice) }
  claim every choice in result {
    has_no_repeat(choice) and every it in choice { position.can_give(it) }
  }

  days_left: Int = @choices.size - position.day
  possible = @choices[position.day].filter(choice => choice.all(it => position.can_give(it)))
  possible.sorted_by(choice => {
    unevenness = (days_left * choice.size - position.left.size).abs()
    (choice.is_empty(), unevenness, -choice.sum(it => position.days_needed(it)))
  })
}

fn Position.can_give(self, treatment: Treatment) -> Bool {
  @left.has(treatment) and not @off_today.has(treatment)
}

fn Position.days_needed(self, treatment: Treatment) -> Int {
  claim 0 <= result <= 2 * @left.size

  @left.count(it => it == treatment) * treatment.days_apart
}

fn Position.after(self, choice: Choice) -> Position {
  proved require has_no_repeat(choice) and every it in choice { @left.has(it) }
  claim every it: Treatment {
    result.left.count_of(it) + choice.count_of(it) == @left.count_of(it)
  }

  claim every it in choice { it.days_apart == 1 or result.off_today.has(it) }

  Position {
    day: @day + 1,
    left: minus(@left, choice),
    off_today: choice.filter(it => it.days_apart > 1),
  }
}

// A Position remembers only yesterday, so a longer gap would need a longer memory.
claim every treatment: Treatment { 1 <= treatment.days_apart <= 2 }

// Takes away one treatment for each that's given.
pub fn minus(treatments: [Treatment], given: [Treatment]) -> List<Treatment> {
  claim treatments.size - given.size <= result.size <= treatments.size
  claim every it: Treatment {
    result.count_of(it) == max(0, treatments.count_of(it) - given.count_of(it))
  }

  var left: List<Treatment> = treatments
  for treatment in given {
    if left.find(treatment) is some(position) { _ = left.remove(position) }
  }

  left
}

// The room that's left from each day on, and after the last.
fn measure_room(choices: [List<Choice>]) -> List<Room> {
  proved require every today in choices { are_choices(today) }
  claim never panics
  claim result.size == choices.size + 1
  claim every day, room in result { room.is_within(choices.size - day) }

  no_room = Room { total: 0, by_kind: Treatment.all.map(_ => 0), lone_massages: 0 }
  var rooms = List.filled(choices.size + 1, no_room)
  for day, today in reverse choices {
    invariant every from, it in rooms { it.is_within(choices.size - from) }

    var room = copy rooms[day + 1]
    room.total += today.map(choice => choice.size).max() else 0
    if today.has([:massage]) { room.lone_massages += 1 }
    for kind, treatment in Treatment.all {
      invariant room.is_within(choices.size - day)

      if today.any(choice => choice.has(treatment)) {
        next_chance = min(day + treatment.days_apart, choices.size)
        room.by_kind[kind] = 1 + rooms[next_chance].by_kind[kind]
      }
    }

    rooms[day] = room
  }

  rooms
}

// No more of these treatments than this can fit, though fewer may.
fn Room.most_of(self, treatments: [Treatment]) -> Int {
  proved require @total >= 0 and @by_kind.all(it => it >= 0)
  proved require @by_kind.size == Treatment.all.size
  claim never panics
  claim 0 <= result <= @total

  var most = 0
  for kind, treatment in Treatment.all {
    count = min(treatments.count(it => it == treatment), @by_kind[kind])
    most += if treatment == :massage {
      min(count, @lone_massages + treatments.count(it => it.is_soak()))
    } else {
      count
    }
  }

  min(most, @total)
}
