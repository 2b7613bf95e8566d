// Finds the contradictions that the projects should look into.
import time { Date }
import ./conflict { Conflict }
import ./history { History, history_of, wearers_by_number }
import ./nearby { StrayCopies }
import ./record { Observation, Reading, Record, RecordId }
import ./sighting { Sighting }
import ./sources { Source, Supplied, sources_of }
import ./tag { Tag }
import ./turtles { Turtles }

pub data RefusedLink { first: Size, second: Size, numbers: List<Tag>, conflict: Conflict }

pub type Detail = night | beach | activity | species | shell | tags

// `used` is the sighting's observation, and `other` has only what the copy says itself.
pub data DifferingCopy {
  other: Record,
  original: RecordId,
  used: Observation,
  details: List<Detail>,
  sources: List<Source>,  // of what it contradicts, where that isn't from `original`
}

pub type Contradiction =
  | refused_link(RefusedLink)
  | copy_differs(DifferingCopy)
  | nest_recorded_twice(first: RecordId, second: RecordId)
  | number_written_twice(record: RecordId, number: Tag)
  | in_the_future(record: RecordId, night: Date)

// Returns what's wrong in the records of these turtles. `records` are as the projects wrote them.
pub fn contradictions(
  turtles: Turtles,
  reached: [Size],
  records: Map<RecordId, Record>,
  stray_copies: StrayCopies,
  today: Date,
) -> List<Contradiction> {
  var found = refused_links(turtles, reached).map(refused => Contradiction.refused_link(refused))
  for turtle in reached {
    var nest_on = Map<Date, RecordId>()
    history = history_of(turtles, turtle)
    for sighting in history.sightings {
      found += differing_copies(sighting, sighting.observation, sighting.copies, history, records)
      if stray_copies.get(sighting.id) is some(strays) {
        // A stray had no say in her species, so it's checked against all that she's known to be.
        as_known = Observation { ..copy sighting.observation, species: history.species() }
        found += differing_copies(sighting, as_known, strays, history, records)
      }

      found += repeated_numbers(sighting)
      night = sighting.observation.night
      if night > today { found.push(:in_the_future(sighting.id, night)) }
      if sighting.observation.activity is :nest {
        first = nest_on.get_or_insert(night, sighting.id)
        if first != sighting.id { found.push(:nest_recorded_twice(first, sighting.id)) }
      }
    }
  }

  found
}

// Where many turtles share a number, each is set against the first, and not against all the rest.
fn refused_links(turtles: Turtles, reached: [Size]) -> List<RefusedLink> {
  is_reached = Set.of(reached)
  var shared_by = Map<(Size, Size), List<Tag>>()
  for number, wearers in wearers_by_number(turtles) {
    first = wearers[0]
    if not is_reached.has(first) { continue }
    for other in wearers[1..] {
      shared_by.get_or_insert((min(first, other), max(first, other)), []).push(number)
    }
  }

  var refused = List<RefusedLink>()
  for (first, second), numbers in shared_by {
    conflict = turtles.conflict(first, second) else panic("only a conflict keeps a number apart")
    refused.push(RefusedLink { first, second, numbers, conflict })
  }

  refused
}

fn repeated_numbers(sighting: Sighting) -> List<Contradiction> {
  var found = List<Contradiction>()
  for number, readings in sighting.observation.tags.group_by(reading => reading.number) {
    if readings.size > 1 { found.push(:number_written_twice(sighting.id, number)) }
  }

  found
}

// The copies are compared with `as_known`, and reported beside the sighting as it stands.
fn differing_copies(
  sighting: Sighting,
  as_known: Observation,
  copies: [Record],
  history: History,
  records: Map<RecordId, Record>,
) -> List<Contradiction> {
  if copies.is_empty() { return [] }

  sources = sources_of(sighting, history, records)
  var found = List<Contradiction>()
  for other in copies {
    details = Detail.all.filter(detail => differs(detail, as_known, other.observation))
    if details.is_empty() { continue }
    differing = DifferingCopy {
      other,
      original: sighting.id,
      used: sighting.observation,
      details,
      sources: sources.filter(source => disputes(source.supplied, as_known, other.observation)),
    }

    found.push(:copy_differs(differing))
  }

  found
}

fn disputes(supplied: Supplied, original: Observation, copied: Observation) -> Bool {
  match supplied {
    :species => differs(:species, original, copied)
    :shell => differs(:shell, original, copied)
    :flipper(number) => copied.tags.any(
      reading => reading.number == number
        and reading.flipper is not none
        and not original.tags.any(own => own.number == number and own.flipper == reading.flipper)
    )
  }
}

// A copy may leave out the species, the length, a flipper or an event without contradicting its
// original.
fn differs(detail: Detail, original: Observation, copied: Observation) -> Bool {
  match detail {
    :night => original.night != copied.night
    :beach => not original.is_on_same_beach(copied)
    :activity => original.activity != copied.activity
    :species => disagree(original.species, copied.species)
    :shell => disagree(original.shell, copied.shell)
    :tags => Set.of(original.numbers()) != Set.of(copied.numbers())
      or copied.tags.any(reading => not original.tags.any(own => says_as_much(own, reading)))
  }
}

// An event that was left out is read as `seen`.
fn says_as_much(original: Reading, copied: Reading) -> Bool {
  original.number == copied.number
    and (copied.flipper is none or copied.flipper == original.flipper)
    and (copied.event is :seen or copied.event == original.event)
}

pub fn disagree<T: Equal>(a: T?, b: T?) -> Bool { a is not none and b is not none and a != b }
