import random

const any_two: List<Choice> = [[], [:thermal], [:mud], [:thermal, :mud], [:thermal, :massage]]

test "three mud packs need five days" {
  packs = [Treatment.mud; 3]
  expect spread(packs, List.filled(5, any_two))
    == Spread { days: [[:mud], [], [:mud], [], [:mud]], left_over: 0 }
  expect spread(packs, List.filled(4, any_two)).left_over == 1
  expect spread(packs, []).left_over == 3
}

test "treatments are shared out, and not crammed into the first day" {
  found = spread([:thermal, :thermal, :mud], List.filled(3, any_two))
  expect found.days.map(choice => choice.size) == [1, 1, 1]
}

test "a bath is kept for the massage that needs it" {
  found = spread([:thermal, :massage], List.filled(2, any_two))
  expect found.left_over == 0 and found.days.has([:thermal, :massage])
}

// Tries every choice on every day.
fn fewest_left(left: [Treatment], choices: [List<Choice>], yesterday: [Treatment]) -> Int {
  today = choices.first() else return left.size
  var fewest: Int = left.size
  for choice in today {
    if choice.all(it => left.has(it) and not (it is :mud | :weight and yesterday.has(it))) {
      fewest = min(fewest, fewest_left(minus(left, choice), choices[1..], choice))
    }
  }

  fewest
}

fn random_day(edit rng: random.Rng) -> List<Choice> {
  var choices: List<Choice> = [[]]
  for _ in 0..rng.below(7) {
    choice = Treatment.all.filter(_ => rng.below(3) == 0)
    choices.push(choice)

    // A massage that fits without a new soak also fits by itself.
    if choice.has(:massage) and not choice.any(it => it.is_soak()) { choices.push([:massage]) }
  }

  choices
}

test "it leaves as few over as trying everything does" (seed: u32) {
  var rng = random.new(seed)
  treatments = Treatment.all.flat_map(treatment => List.filled(rng.below(4), treatment))
  choices = List.filled_by(rng.below(6), _ => random_day(edit rng))
  found = spread(treatments, choices)
  expect found.left_over == fewest_left(treatments, choices, [])
  expect found.days.sum(choice => choice.size) + found.left_over == treatments.size
}
