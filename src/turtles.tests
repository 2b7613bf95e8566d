import random
import ./drawn { drawn_observation }
import ./model { could_be_one_animal, expect_well_linked }
import ./record { Activity, Observation, Reading, Species }
import ./samples { date, numbered, seen }

fn linked(observations: [Observation]) -> Text { "{link(numbered(observations)).groups.groups()}" }

test "a history runs through lost and replaced tags" {
  expect linked([
    seen("2015-07-01", "+A1:L +B2:R"),
    seen("2016-07-01", "+X8:L +Y9:R"),
    seen("2018-07-01", "A1:L +C3:R"),
    seen("2021-07-01", "-C3:R +D4:R"),
    seen("2024-07-01", "+E5:L D4:R"),
  ]) == "[[0, 2, 3, 4], [1]]"
}

test "a number that two species share links each to its own kind" {
  expect linked([
    seen("2015-07-01", "A1 B2"),
    seen("2016-04-01", "A1 B2", species: :leatherback),
    seen("2018-07-01", "A1"),
    seen("2019-04-01", "A1", species: :leatherback),
  ]) == "[[0, 2], [1, 3]]"
}

test "a sighting of unknown species doesn't bridge two species" {
  expect linked([
    seen("2015-07-01", "A1"),
    seen("2016-07-01", "A1 B2", species: none),
    seen("2018-04-01", "B2", species: :leatherback),
  ]) == "[[0, 1], [2]]"
}

test "a misread number doesn't merge two turtles that look alike" {
  expect linked([
    seen("2015-07-01", "+A1:L +B3:R"),
    seen("2016-07-01", "+C1:L +B8:R"),
    seen("2018-07-01", "A1:L B3:R"),
    seen("2019-07-01", "C1:L B8:R"),
    seen("2021-07-01", "A1:L B8:R"),
  ]) == "[[0, 2, 4], [1, 3]]"
}

test "a stray sighting can't split two that share both their numbers" {
  expect linked([
    seen("2015-07-01", "A1 B2"),
    seen("2018-07-01", "A1"),
    seen("2018-07-03", "A1 B2"),
  ]) == "[[0, 2], [1]]"
}

test "no sightings, no tags, and a number written twice" {
  expect linked([]) == "[]"
  expect linked([seen("2015-07-01", ""), seen("2016-07-01", "")]) == "[[0], [1]]"
  expect linked([seen("2015-07-01", "A1 A1"), seen("2016-07-01", "A1")]) == "[[0, 1]]"
}

// There are few of each value, so that sightings often share numbers and often conflict.
type Number = a | b | c | d | e
type Fortnight = Int where 0 <= it <= 9

data Drawn {
  fortnight: Fortnight,
  is_late: Bool,
  activity: Activity,
  is_hawksbill: Bool?,
  left: Number?,
  right: Number?,
}

fn observed(drawn: Drawn) -> Observation {
  var tags = List<Reading>()
  if drawn.left is some(n) {
    tags.push(Reading { number: "L{Int(n)}", flipper: :front_left })
  }

  if drawn.right is some(n) {
    tags.push(Reading { number: "R{Int(n)}", flipper: :front_right })
  }

  Observation {
    night: date("2020-06-01").plus_days(drawn.fortnight * 14 + Int(drawn.is_late))
      else panic("fits"),
    beach: "Playa Norte",
    activity: drawn.activity,
    species: drawn.is_hawksbill.map(yes => if yes { Species.hawksbill } else { Species.green }),
    shell: none,
    tags,
  }
}

test "sightings that share a number are apart only if their turtles conflict" (drawn: List<Drawn>) {
  observations = drawn.map(one => observed(one))
  turtles = link(numbered(observations))
  for i, a in observations {
    for j, b in observations {
      if a.tags.any(x => b.has_number(x.number)) and turtles.turtle_of(i) != turtles.turtle_of(j) {
        expect turtles.conflict(turtles.turtle_of(i), turtles.turtle_of(j)) is not none
      }
    }
  }

  expect_well_linked(turtles.groups.groups().map(group => group.map(at => observations[at])))
}

test "a plain model agrees with each link and refusal, and with the records that show why" (
  seed: u64,
) {
  var rng = random.new(seed), observations = List<Observation>()
  for _ in 0..rng.below(20) { observations.push(drawn_observation(edit rng)) }
  turtles = link(numbered(observations))
  groups = turtles.groups.groups()
  expect_well_linked(groups.map(group => group.map(at => observations[at])))

  for i, first in groups {
    for second in groups[..i] {
      conflict =
        turtles.conflict(turtles.turtle_of(first[0]), turtles.turtle_of(second[0])) else continue
      expect conflict.witnesses.all(at => first.has(at) or second.has(at))
      expect not could_be_one_animal(conflict.witnesses.map(at => observations[at]))
    }
  }
}

// Each time that she's met, a turtle may have lost a tag and be given another.
type Loss = neither | left | right
data Meeting { turtle: Number, loss: Loss }
type Meetings = List<Meeting> where it.size <= 60

test "records with no mistakes give back the real turtles" (meetings: Meetings) {
  var wearing = Map<Number, (Int, Int)>(), observations = List<Observation>()
  for at, meeting in meetings {
    is_new = not wearing.has(meeting.turtle)
    edit tags = wearing.get_or_insert(meeting.turtle, (at, at))
    if meeting.loss is :left { tags.0 = at }
    if meeting.loss is :right { tags.1 = at }
    left = if is_new or meeting.loss is :left { "+" } else { "" }
    right = if is_new or meeting.loss is :right { "+" } else { "" }
    observations.push(seen("{1900 + 2 * at}-07-01", "{left}L{tags.0}:L {right}R{tags.1}:R"))
  }

  turtles = link(numbered(observations))
  for i, a in meetings {
    for j, b in meetings {
      expect (turtles.turtle_of(i) == turtles.turtle_of(j)) == (a.turtle == b.turtle)
    }
  }
}
