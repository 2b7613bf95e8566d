// One turtle's sightings, and which turtles the night's tags lead to.
import time { Date }
import ./record { Reading, Species }
import ./sighting { Sighting }
import ./tag { Tag }
import ./turtles { Turtles }

// The sightings are in date order.
pub data History { sightings: List<Sighting> }

pub fn history_of(turtles: Turtles, turtle: Size) -> History {
  History { sightings: turtles.groups.members[turtle].sorted().map(at => turtles.sightings[at]) }
}

pub fn History.species(self) -> Species? {
  @sightings.filter_map(sighting => sighting.observation.species).first()
}

// Returns each number that she has carried, from the oldest on.
pub fn History.numbers(self) -> List<Tag> {
  Set.of(@sightings.flat_map(sighting => sighting.observation.numbers())).keys()
}

pub table Absence | reason: Str {
  found_dead      | "she was found dead"
  tag_removed     | "this tag was removed"
}

// Returns why she can't be on the beach with this number now, or none if she can.
pub fn History.absence(self, number: Tag) -> Absence? {
  if @sightings.any(sighting => sighting.observation.activity is :dead) { return :found_dead }
  if @readings_of(number).any(reading => reading.event is :removed) { :tag_removed } else { none }
}

pub fn History.readings_of(self, number: Tag) -> List<Reading> {
  @sightings.flat_map(one => one.observation.tags.filter(reading => reading.number == number))
}

// Two records of a nest on one night are one nest.
pub fn History.nest_count(self) -> Size {
  nests = @sightings.filter(sighting => sighting.observation.activity is :nest)
  Set.of(nests.map(sighting => sighting.observation.night)).size
}

// Returns the days since the latest nest before this night, or none if there's no earlier nest.
pub fn History.days_since_nest(self, night: Date) -> Int? {
  claim (result is none) == every sighting in @sightings { nest_age(sighting, night) is none }
  claim if result is some(days) {
    days > 0
      and (any sighting in @sightings { nest_age(sighting, night) == days })
      and every sighting in @sightings {
        if nest_age(sighting, night) is some(age) { days <= age }
      }
  }

  var shortest: Int? = none
  for sighting in @sightings {
    days = time.days_between(sighting.observation.night, night)
    if sighting.observation.activity is :nest and days > 0 {
      shortest = min(shortest else days, days)
    }
  }

  shortest
}

spec fn nest_age(sighting: Sighting, night: Date) -> Int? {
  age = time.days_between(sighting.observation.night, night)
  if sighting.observation.activity is :nest and age > 0 { age } else { none }
}

// Returns the turtles that have carried each number, in the order that they were seen with it.
pub fn wearers_by_number(turtles: Turtles) -> Map<Tag, List<Size>> {
  turtles_by_number(turtles, sighting => sighting.observation.numbers())
}

fn turtles_by_number(turtles: Turtles, numbers: fn(Sighting) -> List<Tag>) -> Map<Tag, List<Size>> {
  var by_number = Map<Tag, List<Size>>()
  for at, sighting in turtles.sightings {
    for number in numbers(sighting) {
      by_number.get_or_insert(number, []).push_unique(turtles.turtle_of(at))
    }
  }

  by_number
}

// Returns the turtles that the night's tags lead to, nearest first. The trail goes on through links
// that were refused and copies that were overruled, since a project may yet correct either.
pub fn turtles_reached(turtles: Turtles, night_tags: [Tag]) -> List<Size> {
  mentions = turtles_by_number(turtles, sighting => sighting.numbers_in_any_record())
  var reached = Set<Size>(), followed = Set<Tag>(), trail = Deque<Tag>()
  for tag in night_tags { trail.push_back(tag) }
  while trail.pop_front() is some(number) {
    if not followed.add(number) { continue }
    for turtle in mentions.get(number) else continue {
      if not reached.add(turtle) { continue }
      for sighting in history_of(turtles, turtle).sightings {
        for other in sighting.numbers_in_any_record() { trail.push_back(other) }
      }
    }
  }

  reached.keys()
}
