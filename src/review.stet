// Finds the contradictions that the projects should look into.
import time { Date }
import ./conflict { Conflict }
import ./history { history_of, wearers_by_number }
import ./nearby { StrayCopies }
import ./record { Observation, Reading, Record, RecordId }
import ./sighting { Sighting }
import ./sources { Source }
import ./tag { Tag }
import ./turtles { Turtles }

pub data RefusedLink { first: Size, second: Size, numbers: List<Tag>, conflict: Conflict }

pub type Detail = night | beach | activity | species | shell | tags

// `used` is the sighting's observation, and `other` has only what the copy says itself.
pub data DifferingCopy {
  other: Record,
  original: RecordId,
  used: Observation,
  details: List<Detail>,
  sources: List<Source>,  // of what it contradicts, where that isn't from `original`
}

pub type Contradiction =
  | refused_link(RefusedLink)
  | copy_differs(DifferingCopy)
  | nest_recorded_twice(first: RecordId, second: RecordId)
  | number_written_twice(record: RecordId, number: Tag)
  | in_the_future(record: RecordId, night: Date)

// Returns what's wrong in the records of these turtles.
pub fn contradictions(
  turtles: Turtles,
  reached: [Size],
  stray_copies: StrayCopies,
  today: Date,
) -> List<Contradiction> {
  var found = refused_links(turtles, reached).map(refused => Contradiction.refused_link(refused))
  for turtle in reached {
    var nest_on = Map<Date, RecordId>()
    history = history_of(turtles, turtle)
    earliest: read Sighting? =
      history.sightings.first_where(one => one.observation.species is not none)
    for sighting in history.sightings {
      // Her species may be known only from other nights, and a stray copy can still contradict it.
      species_from = if sighting.observation.species is none {
        earliest else sighting
      } else {
        sighting
      }

      for other in sighting.copies + (stray_copies.get(sighting.id) else []) {
        differing = differing_copy(other, sighting, species_from) else continue
        found.push(:copy_differs(differing))
      }

      found += repeated_numbers(sighting)
      night = sighting.observation.night
      if night > today { found.push(:in_the_future(sighting.id, night)) }
      if sighting.observation.activity is :nest {
        first = nest_on.get_or_insert(night, sighting.id)
        if first != sighting.id { found.push(:nest_recorded_twice(first, sighting.id)) }
      }
    }
  }

  found
}

// Where many turtles share a number, each is set against the first, and not against all the rest.
fn refused_links(turtles: Turtles, reached: [Size]) -> List<RefusedLink> {
  is_reached = Set.of(reached)
  var shared_by = Map<(Size, Size), List<Tag>>()
  for number, wearers in wearers_by_number(turtles) {
    first = wearers[0]
    if not is_reached.has(first) { continue }
    for other in wearers[1..] {
      shared_by.get_or_insert((min(first, other), max(first, other)), []).push(number)
    }
  }

  var refused = List<RefusedLink>()
  for (first, second), numbers in shared_by {
    conflict = turtles.conflict(first, second) else panic("only a conflict keeps a number apart")
    refused.push(RefusedLink { first, second, numbers, conflict })
  }

  refused
}

fn repeated_numbers(sighting: Sighting) -> List<Contradiction> {
  var found = List<Contradiction>()
  for number, readings in sighting.observation.tags.group_by(reading => reading.number) {
    if readings.size > 1 { found.push(:number_written_twice(sighting.id, number)) }
  }

  found
}

// Returns none if the copy doesn't differ. Its species is compared with that of `species_from`.
fn differing_copy(other: Record, sighting: Sighting, species_from: Sighting) -> DifferingCopy? {
  (used, copied) = (sighting.observation, other.observation)
  details = Detail.all.filter(detail => differs(detail, copied, used, species_from.observation))
  if details.is_empty() { return none }

  var sources = List<Source>()
  if details.has(:species) { sources.push(species_from.source_of(:species)) }
  if details.has(:shell) { sources.push(sighting.source_of(:shell)) }
  for at, reading in used.tags {
    if disputes_flipper(reading.number, copied, used) {
      sources.push(sighting.source_of(:flipper(at)))
    }
  }

  sources.retain(source => source.record != sighting.id)
  DifferingCopy { other, original: sighting.id, used, details, sources }
}

// A copy may leave out the species, the length, a flipper or an event without contradicting its
// original.
fn differs(
  detail: Detail,
  copied: Observation,
  used: Observation,
  species_from: Observation,
) -> Bool {
  match detail {
    :night => used.night != copied.night
    :beach => not used.is_on_same_beach(copied)
    :activity => used.activity != copied.activity
    :species => species_from.is_of_another_species(copied)
    :shell => used.shell is some(own) and copied.shell is some(other) and own != other
    :tags => Set.of(used.numbers()) != Set.of(copied.numbers())
      or copied.tags.any(reading => not is_covered(reading, used))
  }
}

// Whether the copy's reading of this number differs even without its event.
fn disputes_flipper(number: Tag, copied: Observation, used: Observation) -> Bool {
  copied.tags.any(
    reading => reading.number == number
      and not is_covered(Reading { ..reading, event: :seen }, used)
  )
}

// Whether one of the used readings says all that this one does. An event that was left out is read
// as `seen`.
fn is_covered(copied: Reading, used: Observation) -> Bool {
  used.tags.any(
    own => own.number == copied.number
      and (copied.flipper is none or copied.flipper == own.flipper)
      and (copied.event is :seen or copied.event == own.event)
  )
}
