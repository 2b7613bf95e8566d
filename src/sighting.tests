import ./samples { filed, seen }

// Names each sighting's records, with the one that stands for it first.
fn counted(records: [Record]) -> Text {
  sightings_of(records)
    .map(sighting => "{sighting.id}" + sighting.copies.map(other => "={other.id}").join(""))
    .join(" ")
}

test "a marked copy counts once, and the original stands even if they differ" {
  original = filed("south/1", seen("2025-07-04", "A1 B2"))
  copied = filed("north/9", seen("2025-07-05", "A7", species: :hawksbill), copy_of: "south/1")
  expect counted([original, copied]) == "south/1=north/9"
  expect counted([copied, original]) == "south/1=north/9"
  expect sightings_of([copied, original])[0].observation == original.observation
}

test "a copy supplies the species and length that its original lacks" {
  known = seen("2025-07-04", "A1", species: :hawksbill, shell: 850)
  original = filed("south/1", seen("2025-07-04", "A1", species: none))
  expect sightings_of([original, filed("north/9", known, copy_of: "south/1")])[0].observation
    == known
}

test "a copy of a copy counts once" {
  expect counted([
    filed("south/2", seen("2025-07-06", "A1"), copy_of: "north/9"),
    filed("south/1", seen("2025-07-04", "A1")),
    filed("north/9", seen("2025-07-05", "A1"), copy_of: "south/1"),
  ]) == "south/1=north/9=south/2"
}

test "copies of a third project's record count once, marked or not" {
  expect counted([
    filed("north/1", seen("2025-07-04", "A1"), copy_of: "east/5"),
    filed("south/1", seen("2025-07-04", "A1 B2"), copy_of: "east/5"),
    filed("south/2", seen("2025-07-04", "A1")),
  ]) == "south/2=north/1=south/1"
}

test "records that each claim to copy the other count once" {
  expect counted([
    filed("north/1", seen("2025-07-04", "A1"), copy_of: "south/1"),
    filed("south/1", seen("2025-07-04", "A1"), copy_of: "north/1"),
  ]) == "north/1=south/1"
}

test "a record that was retyped counts once" {
  expect counted([
    filed("south/1", seen("2025-07-04", "A1 B2", beach: "PLAYA NORTE ")),
    filed("north/9", seen("2025-07-04", "B2 A1")),
  ]) == "north/9=south/1"
}

test "different sightings stay apart, even with the same id at each project" {
  other = each(
    seen("2025-07-18", "A1 B2"),
    seen("2025-07-04", "A1 B3"),
    seen("2025-07-04", "A1 B2", beach: "Playa Sur"),
    seen("2025-07-04", "A1 B2", activity: :crawl),
    seen("2025-07-04", "A1 B2", species: :leatherback),
  )
  records = [filed("south/1", other), filed("north/1", seen("2025-07-04", "A1 B2"))]
  expect counted(records) == "north/1 south/1"
}

test "two untagged turtles on one night are two sightings" {
  untagged = seen("2025-07-04", "")
  expect counted([filed("north/1", untagged), filed("north/2", untagged)]) == "north/1 north/2"
}

test "a copy with the wrong date doesn't swallow that night's nest" {
  expect counted([
    filed("south/1", seen("2025-07-04", "A1")),
    filed("south/2", seen("2025-07-14", "A1")),
    filed("north/9", seen("2025-07-14", "A1"), copy_of: "south/1"),
  ]) == "south/1=north/9 south/2"
}

test "a copy of a third project's record overrules a copy that was made from it" {
  expect counted([
    filed("north/1", seen("2025-07-05", "A1"), copy_of: "south/9"),
    filed("south/9", seen("2025-07-04", "A1"), copy_of: "east/5"),
  ]) == "south/9=north/1"
}

test "a record that names itself as its original still overrules its copies, marked or not" {
  expect counted([
    filed("north/1", seen("2025-07-05", "A1"), copy_of: "south/9"),
    filed("south/9", seen("2025-07-04", "A1"), copy_of: "south/9"),
  ]) == "south/9=north/1"
  expect counted([
    filed("north/1", seen("2025-07-04", "A1")),
    filed("south/9", seen("2025-07-04", "A1"), copy_of: "south/9"),
  ]) == "north/1=south/9"
}

test "two copies of a third project's record can't merge two originals that differ" {
  green = seen("2025-07-04", "A1")
  other = each(seen("2025-07-14", "A1"), seen("2025-07-04", "A1", species: :hawksbill))
  records = [
    filed("north/1", green),
    filed("north/2", green, copy_of: "east/5"),
    filed("south/1", other, copy_of: "east/5"),
    filed("south/2", other),
  ]
  expect counted(records) == "north/1=north/2=south/1 south/2"
  expect counted(records.reversed()) == "north/1=north/2=south/1 south/2"
}
