// The rules in README.md and NOTES.md, written the slow and obvious way. It must share no logic
// with the program, or one slip would change both.
import ./record { Observation }

// ## Links

// Whether one animal could have been met on all of these occasions.
pub fn could_be_one_animal(history: [Observation]) -> Bool {
  for i, earlier in history {
    for j, later in history {
      if i == j or earlier.night > later.night { continue }
      if not could_follow(earlier, later) { return false }
      if history.any(between => tag_came_back(history, earlier, between, later)) { return false }
    }
  }

  true
}

fn could_follow(earlier: Observation, later: Observation) -> Bool {
  days = later.night.day_number() - earlier.night.day_number()
  if earlier.species is some(a) and later.species is some(b) and a != b { return false }
  if earlier.shell is some(a) and later.shell is some(b) {
    if a - b > 50 or (b - a - 50) * 365 > 20 * days { return false }
  }

  for x in earlier.tags {
    for y in later.tags {
      if x.number != y.number { continue }
      if x.flipper is some(a) and y.flipper is some(b) and a != b { return false }
      if days > 0 and (x.event is :removed or y.event is :applied) { return false }
    }
  }

  if earlier.activity is :nest and later.activity is :nest {
    if 1 <= days <= 6 or (days == 0 and beach_of(earlier) != beach_of(later)) { return false }
  }

  days == 0 or earlier.activity is not :dead or later.activity is :dead
}

fn tag_came_back(
  history: [Observation],
  earlier: Observation,
  between: Observation,
  later: Observation,
) -> Bool {
  earlier.night < between.night < later.night
    and history.any(
      one => one.tags.any(
        tag => tag.flipper is not none
          and numbers_of(earlier).has(tag.number)
          and numbers_of(later).has(tag.number)
          and not numbers_of(between).has(tag.number)
          and between.tags.any(other => other.flipper == tag.flipper)
      )
    )
}

fn beach_of(observation: Observation) -> Text { observation.beach.trim().lower_ascii() }

pub fn numbers_of(observation: Observation) -> List<Text> {
  observation.tags.map(reading => "{reading.number}").sorted()
}

fn share_a_number(first: [Observation], second: [Observation]) -> Bool {
  first.any(a => second.any(b => numbers_of(a).any(number => numbers_of(b).has(number))))
}

// Each history is possible and is held together by its numbers, and no two could be joined.
pub fn expect_well_linked(histories: [List<Observation>]) {
  for i, history in histories {
    expect could_be_one_animal(history)

    var connected: List<Observation> = [history[0]]
    for _ in history {
      connected += history.filter(
        one => not connected.has(one) and share_a_number(connected, [one])
      )
    }

    expect history.all(one => connected.has(one))

    for other in histories[..i] {
      expect not (share_a_number(history, other) and could_be_one_animal(history + other))
    }
  }
}
