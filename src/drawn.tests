// Draws records at random. There are few of each value, so that they often overlap, and the odds
// favor those that fit together, so that histories grow long enough to matter.
import random { Rng }
import ./record { Activity, Flipper, Millimeters, Observation, Reading, Species, TagEvent }
import ./samples { date }
import ./tag { Tag }

// Each of these has a lookalike among the others.
pub const numbers: List<Tag> = ["A3", "A8", "C1", "C7", "K5", "K6", "W4", "W9", "X2", "X7"]

pub fn one_of<T: Copy>(edit rng: Rng, choices: [T]) -> T { choices[rng.below(choices.size)] }

// Returns the first choice five times out of six.
fn mostly<T: Copy>(edit rng: Rng, choices: [T]) -> T {
  if rng.below(6) > 0 { choices[0] } else { one_of(edit rng, choices[1..]) }
}

fn drawn_reading(edit rng: Rng) -> Reading {
  at = rng.below(numbers.size)
  (own, other) = if at % 4 < 2 {
    (Flipper.front_left, Flipper.front_right)
  } else {
    (Flipper.front_right, Flipper.front_left)
  }

  flippers: [Flipper?] = [own, none, none, other]
  events: [TagEvent] = [:seen, :applied, :removed]
  Reading {
    number: numbers[at],
    flipper: mostly(edit rng, flippers),
    event: mostly(edit rng, events),
  }
}

pub fn drawn_observation(edit rng: Rng) -> Observation {
  days = 365 * rng.below(8) + mostly(edit rng, [0, 1, 6, 7])
  beaches: [Text] = ["Playa Norte", "PLAYA NORTE ", "Playa Sur"]
  activities: [Activity] = [:nest, :crawl, :crawl, :dead]
  species: [Species?] = [:green, none, :hawksbill]
  shells: [Millimeters?] = [none, 1000, 1050, 1051, 1071]
  var tags = List<Reading>()
  for _ in 0..one_of(edit rng, [1, 1, 1, 1, 2, 2, 2, 3, 0]) { tags.push(drawn_reading(edit rng)) }
  Observation {
    night: date("2015-07-01").plus_days(days) else panic("that's a real date"),
    beach: mostly(edit rng, beaches),
    activity: mostly(edit rng, activities),
    species: mostly(edit rng, species),
    shell: mostly(edit rng, shells),
    tags,
  }
}
