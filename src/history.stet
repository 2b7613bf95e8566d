// One turtle's sightings, and which turtles the night's tags lead to.
import time { Date }
import ./conflict { could_be_one_turtle }
import ./record { Name, Reading, Species }
import ./sighting { Sighting, is_in_date_order, no_record_twice, share_no_record }
import ./tag { Tag }
import ./turtles { Turtles }

// The sightings are in date order.
pub data History { sightings: List<Sighting> }

pub fn history_of(turtles: Turtles, turtle: Size) -> History {
  claim has_all_of_turtle(result, turtles, turtle) and is_part_of_turtle(result, turtles, turtle)
  claim if no_record_twice(turtles.sightings) and is_in_date_order(turtles.sightings) {
    result.is_sound()
  }

  positions = turtles.groups.sorted_members(turtle)
  History { sightings: positions.map(at => turtles.sightings[at]) }
}

spec fn has_all_of_turtle(history: History, turtles: Turtles, turtle: Size) -> Bool {
  every at, sighting in turtles.sightings {
    if turtles.groups.group_of[at] == turtle { history.sightings.has(sighting) }
  }
}

spec fn is_part_of_turtle(history: History, turtles: Turtles, turtle: Size) -> Bool {
  every sighting in history.sightings {
    any at, other in turtles.sightings {
      other == sighting and turtles.groups.group_of[at] == turtle
    }
  }
}

// It's in date order, has no record twice, and has no two sightings that can't be one animal.
spec fn History.is_sound(self) -> Bool {
  no_record_twice(@sightings) and is_in_date_order(@sightings) and every i, a in @sightings {
    every j, b in @sightings {
      if i != j { could_be_one_turtle(a.observation, b.observation) }
    }
  }
}

// **At most one turtle.** No record is in two of the histories, or twice in one.
pub spec fn are_separate_turtles(histories: [History]) -> Bool {
  (every history in histories { history.is_sound() }) and every i, first in histories {
    every j, second in histories {
      if i != j { have_no_record_in_common(first, second) }
    }
  }
}

spec fn have_no_record_in_common(first: History, second: History) -> Bool {
  every a in first.sightings {
    every b in second.sightings { share_no_record(a, b) }
  }
}

// **Nothing is left out** that has one of the night's numbers, or a number from one of the
// histories.
pub spec fn leave_nothing_out(
  histories: [History],
  sightings: [Sighting],
  night_tags: [Tag],
) -> Bool {
  every sighting in sightings {
    every number: Tag {
      if sighting.mentions(number) and (night_tags.has(number) or is_mentioned(number, histories)) {
        any history in histories { history.sightings.has(sighting) }
      }
    }
  }
}

spec fn is_mentioned(number: Tag, histories: [History]) -> Bool {
  any history in histories {
    any sighting in history.sightings { sighting.mentions(number) }
  }
}

pub fn histories_of(turtles: Turtles, chosen: [Size]) -> List<History> {
  proved require no_record_twice(turtles.sightings) and is_in_date_order(turtles.sightings)
  proved require has_no_repeats(chosen)
  claim are_separate_turtles(result)
  claim result.size == chosen.size
  claim every at, history in result {
    is_part_of_turtle(history, turtles, chosen[at])
      and has_all_of_turtle(history, turtles, chosen[at])
  }

  chosen.map(turtle => history_of(turtles, turtle))
}

spec fn has_no_repeats(turtles: [Size]) -> Bool {
  every j in 0..turtles.size {
    every i in 0..j { turtles[i] != turtles[j] }
  }
}

pub fn History.species(self) -> Species? {
  @sightings.filter_map(sighting => sighting.observation.species).first()
}

// Returns each number that she has carried, from the oldest on.
pub fn History.numbers(self) -> List<Tag> {
  Set.of(@sightings.flat_map(sighting => sighting.observation.numbers())).keys()
}

pub table Absence | reason: Str {
  found_dead      | "she was found dead"
  tag_removed     | "this tag was removed"
  tag_replaced    | "another tag has taken its place"
}

// Returns why she can't be on the beach with this number now, or none if she can.
pub fn History.absence(self, number: Tag) -> Absence? {
  if @sightings.any(sighting => sighting.observation.activity is :dead) { return :found_dead }
  if @readings_of(number).any(reading => reading.event is :removed) { return :tag_removed }
  if @has_replaced(number) { :tag_replaced } else { none }
}

// Whether she has since been seen without this number, and with another that's worn on its flipper.
fn History.has_replaced(self, number: Tag) -> Bool {
  with_it = @sightings.filter(sighting => sighting.observation.has_number(number))
  since = with_it.map(sighting => sighting.observation.night).min() else return false
  flippers = @readings_of(number).filter_map(reading => reading.flipper)
  readings = @sightings.flat_map(sighting => sighting.observation.tags)
  on_its_flipper = readings.filter(reading => flippers.any(flipper => reading.flipper == flipper))
  rivals = Set.of(on_its_flipper.map(reading => reading.number))
  @sightings.any(
    later => later.observation.night > since
      and not later.observation.has_number(number)
      and later.observation.tags.any(reading => rivals.has(reading.number))
  )
}

pub fn History.readings_of(self, number: Tag) -> List<Reading> {
  @sightings.flat_map(one => one.observation.tags.filter(reading => reading.number == number))
}

// `projects` has the project of each sighting of the nest. A copy adds none.
pub data Nest { night: Date, projects: List<Name> }

// Returns her nests from the earliest on. Two records of a nest on one night are one nest.
pub fn History.nests(self) -> List<Nest> {
  // **No nest is counted twice,** none is missed, and none is made up.
  claim every j in 0..result.size {
    every i in 0..j { result[i].night != result[j].night }
  }

  claim every sighting in @sightings {
    if sighting.observation.activity is :nest {
      any nest in result {
        nest.night == sighting.observation.night and nest.projects.has(sighting.id.project)
      }
    }
  }

  claim every nest in result {
    not nest.projects.is_empty() and every project in nest.projects {
      any sighting in @sightings {
        sighting.observation.activity is :nest
          and sighting.observation.night == nest.night
          and sighting.id.project == project
      }
    }
  }

  nesting = @sightings.filter(sighting => sighting.observation.activity is :nest)
  nesting
    .group_by(sighting => sighting.observation.night)
    .map((night, sightings) => Nest { night, projects: sightings.map(one => one.id.project) })
}

// Returns the days since the latest nest before this night, or none if there's no earlier nest.
pub fn History.days_since_nest(self, night: Date) -> Int? {
  claim (result is none) == every sighting in @sightings { nest_age(sighting, night) is none }
  claim if result is some(days) {
    days > 0
      and (any sighting in @sightings { nest_age(sighting, night) == days })
      and every sighting in @sightings {
        if nest_age(sighting, night) is some(age) { days <= age }
      }
  }

  var shortest: Int? = none
  for sighting in @sightings {
    days = time.days_between(sighting.observation.night, night)
    if sighting.observation.activity is :nest and days > 0 {
      shortest = min(shortest else days, days)
    }
  }

  shortest
}

spec fn nest_age(sighting: Sighting, night: Date) -> Int? {
  age = time.days_between(sighting.observation.night, night)
  if sighting.observation.activity is :nest and age > 0 { age } else { none }
}

// Returns the turtles that have carried each number, in the order that they were seen with it.
pub fn wearers_by_number(turtles: Turtles) -> Map<Tag, List<Size>> {
  turtles_by_number(turtles, turtles.sightings.map(sighting => sighting.observation.numbers()))
}

// The same, but a number also counts if it's only on a copy that was overruled.
pub fn mentions_by_number(turtles: Turtles) -> Map<Tag, List<Size>> {
  turtles_by_number(turtles, turtles.sightings.map(sighting => sighting.numbers_in_any_record()))
}

// `numbers` has a list for each sighting.
fn turtles_by_number(turtles: Turtles, numbers: [List<Tag>]) -> Map<Tag, List<Size>> {
  proved require numbers.size == turtles.sightings.size
  claim every at, own in numbers {
    every number in own { is_listed(result, number, turtles.groups.group_of[at]) }
  }

  var by_number = Map<Tag, List<Size>>()
  for at, own in numbers {
    for number in own {
      by_number.get_or_insert(number, []).push_unique(turtles.turtle_of(at))
    }
  }

  by_number
}

spec fn is_listed(by_number: Map<Tag, List<Size>>, number: Tag, turtle: Size) -> Bool {
  by_number.get(number) is some(listed) and listed.has(turtle)
}

// Returns the turtles that the night's tags lead to, nearest first. The trail goes on through links
// that were refused and copies that were overruled, since a project may yet correct either.
pub fn turtles_reached(turtles: Turtles, night_tags: [Tag]) -> List<Size> {
  claim has_no_repeats(result)
  claim is_whole_trail(result, turtles, night_tags)

  numbers = turtles.sightings.map(sighting => sighting.numbers_in_any_record())
  mentions = turtles_by_number(turtles, numbers)
  prove every at, sighting in turtles.sightings {
    every number: Tag { sighting.mentions(number) == numbers[at].has(number) }
  }

  var reached = Set<Size>(), followed = Set<Tag>(), trail = copy night_tags, next = 0
  while next < trail.size {
    invariant 0 <= next <= trail.size and every tag in night_tags { trail.has(tag) }
    invariant every number in trail[..next] { followed.has(number) }
    invariant every at, own in numbers {
      every number in own {
        (not followed.has(number) or reached.has(turtles.groups.group_of[at]))
          and (not reached.has(turtles.groups.group_of[at]) or trail.has(number))
      }
    }

    number = copy trail[next]
    next += 1
    if not followed.add(number) { continue }
    wearers = mentions.get(number) else continue
    for done, turtle in wearers {
      invariant next <= trail.size and (every tag in night_tags { trail.has(tag) })
      invariant every earlier in trail[..next] { followed.has(earlier) }
      invariant every earlier in wearers[..done] { reached.has(earlier) }
      invariant every at, own in numbers {
        every other in own {
          (other == number or not followed.has(other) or reached.has(turtles.groups.group_of[at]))
            and (not reached.has(turtles.groups.group_of[at]) or trail.has(other))
        }
      }

      if reached.add(turtle) { trail += numbers_of_turtle(turtles, numbers, turtle) }
    }
  }

  reached.keys()
}

fn numbers_of_turtle(turtles: Turtles, numbers: [List<Tag>], turtle: Size) -> List<Tag> {
  proved require numbers.size == turtles.sightings.size
  claim every at, own in numbers {
    if turtles.groups.group_of[at] == turtle {
      every number in own { result.has(number) }
    }
  }

  turtles.groups.sorted_members(turtle).flat_map(at => numbers[at])
}

spec fn is_whole_trail(reached: [Size], turtles: Turtles, night_tags: [Tag]) -> Bool {
  every at, sighting in turtles.sightings {
    every number: Tag {
      if sighting.mentions(number)
          and (night_tags.has(number) or any other_at, other in turtles.sightings {
            other.mentions(number) and reached.has(turtles.groups.group_of[other_at])
          }) {
        reached.has(turtles.groups.group_of[at])
      }
    }
  }
}
