import random
import ./drawn { drawn_records }
import ./history { turtles_reached }
import ./model { adds_nothing }
import ./samples { date, filed, numbered, seen }
import ./sighting { sightings_of }
import ./turtles { link }

fn found_from(number: Tag, sightings: [Sighting]) -> List<Contradiction> {
  turtles = link(sightings)
  reached = turtles_reached(turtles, [number])
  contradictions(turtles, reached, Map(), today: date("2027-03-01"))
}

fn found_in(records: [Record]) -> List<Contradiction> { found_from("A1", sightings_of(records)) }

fn details_that_differ(copied: Observation) -> List<Detail> {
  original = filed("north/1", seen("2022-07-03", "A1:L B2:R", shell: 1010))
  records = [original, filed("south/1", copied, copy_of: "north/1")]
  if found_in(records) is [:copy_differs(found)] { found.details } else { [] }
}

test details_that_differ {
  seen("2022-07-03", "B2 A1", species: none, beach: "playa norte")  => []
  seen("2022-07-03", "A1 B2", activity: :crawl, beach: "Playa Sur") => [:beach, :activity]
  seen("2022-07-03", "A1 B2", species: :hawksbill)                  => [:species]
  seen("2022-07-03", "A1:R B2:L")                                   => [:tags]
  seen("2022-07-03", "A1 B7")                                       => [:tags]
}

test "one number on both flippers is a contradiction by itself" {
  expect found_from("A1", numbered([seen("2022-07-03", "A1:L A1:R")]))
    is [:number_written_twice(_, "A1")]
}

test "today isn't the future, and tomorrow is" {
  expect found_from("A1", numbered([seen("2027-03-01", "A1")])).is_empty()
  expect found_from("A1", numbered([seen("2027-03-02", "A1")])) is [:in_the_future(_, _)]
}

test "the contradictions of turtles that weren't reached are left out" {
  sightings = numbered([
    seen("2019-07-01", "A1"),
    seen("2020-07-01", "X8"),
    seen("2021-07-01", "X8", species: :hawksbill),
  ])
  expect found_from("A1", sightings).is_empty()
  expect found_from("X8", sightings) is [:refused_link(_)]
}

test "the records of every turtle that was reached are reviewed" {
  sightings = numbered([seen("2019-07-01", "A1"), seen("2052-07-01", "A1", species: :hawksbill)])
  expect found_from("A1", sightings) is [:refused_link(_), :in_the_future(_, _)]
}

// The bare copy stands, since neither is marked and north sorts first.
fn found_with_copy(original: Str, copied: Str, later: Str) -> List<Contradiction> {
  found_in([
    filed("south/1", seen("2018-07-01", original)),
    filed("north/1", seen("2018-07-01", copied)),
    filed("south/2", seen("2022-07-01", later)),
  ])
}

test "a bare copy doesn't hide a tag that changed flippers, or was removed" {
  expect found_with_copy("A1:L", "A1", later: "A1:R") is [:refused_link(_)]
  expect found_with_copy("-A1:L", "A1:L", later: "A1:L") is [:copy_differs(found)]
    and found.details == [:tags]
}

test "an exact copy doesn't differ, even if it has one number on both flippers" {
  expect found_with_copy("A1:L A1:R", "A1:L A1:R", later: "B2") is [:number_written_twice(_, _)]
}

test "a copy is reported exactly if its sighting leaves out or overrules something that it says" (
  seed: u64,
) {
  var rng = random.new(seed)
  records = drawn_records(edit rng)
  turtles = link(sightings_of(records))
  everyone = Set.of(turtles.groups.group_of).keys()
  found = contradictions(turtles, everyone, Map(), today: date("2027-03-01"))
  for sighting in turtles.sightings {
    for other in sighting.copies {
      is_reported = found.any(one => one is :copy_differs(differing) and differing.other == other)
      expect is_reported != adds_nothing(other.observation, sighting.observation)
    }
  }
}
