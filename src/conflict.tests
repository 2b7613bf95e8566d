import ./samples { numbered, seen }

// Also checks that the order of the two makes no difference.
fn problem(a: Observation, b: Observation) -> Problem? {
  expect problem_between(a, b) == problem_between(b, a)
  problem_between(a, b)
}

test "different species conflict, and an unknown one doesn't" {
  green = seen("2020-07-01", "A1")
  expect problem(green, seen("2023-07-01", "A1", species: :hawksbill)) == :different_species
  expect problem(green, seen("2020-07-01", "A1", species: :hawksbill)) == :different_species
  expect problem(green, seen("2023-07-01", "A1", species: none)) is none
}

fn after_one_meter(night: Str, shell: record.Millimeters?) -> Problem? {
  problem(seen("2021-07-01", "A1", shell: 1000), seen(night, "A1", shell: shell))
}

test after_one_meter {
  "2021-07-15", 950  => none
  "2021-07-15", 949  => :shell_shrank
  "2021-07-15", 1050 => none
  "2021-07-15", 1051 => :shell_grew_too_fast
  "2023-07-01", 1090 => none
  "2023-07-01", 1091 => :shell_grew_too_fast
  "2051-07-01", 949  => :shell_shrank
  "9999-12-31", 3000 => none
  "2021-07-15", none => none
}

fn tags_a_year_apart(before: Str, after: Str) -> Problem? {
  problem(seen("2021-07-01", before), seen("2022-07-01", after))
}

test tags_a_year_apart {
  "+A1:L +B2:R", "A1:L -B2:R +C3:R" => none
  "A1:L", "A1"                      => none
  "A1:L", "A1:R"                    => :tag_moved("A1")
  "A1:L", "+A1:L"                   => :read_before_applied("A1")
  "+A1:L", "+A1:L"                  => :read_before_applied("A1")
  "-A1:L", "A1:L"                   => :read_after_removed("A1")
}

test "nests are at least a week apart, and a crawl can be any time" {
  nest = seen("2021-07-01", "A1")
  expect problem(nest, seen("2021-07-02", "A1")) == :nests_too_close
  expect problem(nest, seen("2021-07-07", "A1")) == :nests_too_close
  expect problem(nest, seen("2021-07-08", "A1")) is none
  expect problem(nest, seen("2021-07-02", "A1", activity: :crawl)) is none
  expect problem(nest, seen("2021-07-01", "A1", beach: "Playa Sur")) == :nests_on_two_beaches
  expect problem(nest, seen("2021-07-01", "A1 B2", beach: "playa norte")) is none
}

test "a dead turtle can be found twice, but doesn't nest again" {
  dead = seen("2021-07-01", "A1", activity: :dead)
  expect problem(dead, seen("2021-07-02", "A1", activity: :crawl)) == :alive_after_death
  expect problem(dead, seen("2021-07-02", "A1", activity: :dead)) is none
  expect problem(dead, seen("2021-07-01", "A1")) is none
  expect problem(dead, seen("2020-07-01", "A1")) is none
}

fn between_two_sightings_of_b2(tags: Str) -> Conflict? {
  sightings = numbered([
    seen("2018-07-01", "A1:L B2:R"),
    seen("2024-07-01", "A1:L B2:R"),
    seen("2021-07-01", tags),
  ])
  conflict_between(sightings, [1, 0], [2])
}

test "a tag can be overlooked, but not replaced and then come back" {
  expect between_two_sightings_of_b2(each("A1:L", "A1:L C3", "A1:L B2:R C3:R")) is none
  expect between_two_sightings_of_b2("A1:L C3:R")
    == Conflict { problem: :tag_came_back("B2", :front_right), witnesses: [0, 2, 1] }
}

// Each sighting is a year after the one before. Returns those that show that A1 came back.
fn witnesses_of_return(tags: [Str]) -> List<Size>? {
  sightings = numbered(List.filled_by(tags.size, at => seen("{2018 + at}-07-01", tags[at])))
  conflict = try conflict_between(sightings, [0], List<Size>.filled_by(tags.size - 1, at => at + 1))
  expect conflict.problem == :tag_came_back("A1", :front_left)
  conflict.witnesses
}

test witnesses_of_return {
  ["A1:L", "C3:L", "A1"]       => [0, 1, 2]
  ["A1", "C3:L", "A1:L"]       => [0, 1, 2]
  ["A1", "A1:L", "C3:L", "A1"] => [0, 1, 2, 3]
  ["A1", "C3:L", "A1"]         => none
  ["A1:L", "C3:R", "A1"]       => none
}

test "two tags can't take turns on a flipper, even if one project never writes flippers down" {
  expect witnesses_of_return(["A1:L", "C3", "A1", "C3:L"]) == [0, 1, 2, 3]
}

// Each says which of three tags she had, a year apart, and whether their flipper was written down.
data Check { has_a1: Bool, has_c3: Bool, has_k5: Bool, is_placed: Bool }
type Checks = List<Check> where it.size <= 8

fn could_be_hers(checks: [Check], is_placed: fn(Check, Str) -> Bool) -> Bool {
  sightings = numbered(List.filled_by(checks.size, at => {
    words = numbers_at(checks[at])
      .map(number => if is_placed(checks[at], number) { "{number}:L" } else { number })
    seen("{2000 + at}-07-01", words.join(" "))
  }))

  conflict_between(sightings, [], List<Size>.filled_by(checks.size, at => at)) is none
}

fn numbers_at(check: Check) -> List<Text> {
  all: List<(Text, Bool)> = [("A1", check.has_a1), ("C3", check.has_c3), ("K5", check.has_k5)]
  all.filter(one => one.1).map(one => one.0)
}

test "writing a tag's flipper down once is as good as writing it every time" (checks: Checks) {
  placed = checks.filter(check => check.is_placed).flat_map(check => numbers_at(check))
  expect could_be_hers(checks, (check, _) => check.is_placed)
    == could_be_hers(checks, (_, number) => placed.has(number))
}
