// What a project writes down when it meets a turtle.
import json { Json }
import time { Date }
import unicode
import ./tag { Tag }

pub table Species | title: Str {
  green           | "green turtle"
  leatherback     | "leatherback"
  hawksbill       | "hawksbill"
  loggerhead      | "loggerhead"
  olive_ridley    | "olive ridley"
  kemps_ridley    | "Kemp's ridley"
  flatback        | "flatback"
}

// A crawl is a visit to the beach that ended without a nest.
pub type Activity = nest | crawl | dead

pub table Flipper | title: Str    | code: Str {
  front_left      | "front left"  | "FL"
  front_right     | "front right" | "FR"
  rear_left       | "rear left"   | "RL"
  rear_right      | "rear right"  | "RR"
}

// Whether the turtle came with the tag and kept it, was given it, or had it taken off.
pub type TagEvent = seen | applied | removed

pub data Reading { number: Tag, flipper: Flipper? = none, event: TagEvent = :seen }

// The longest shell ever measured was under three metres.
pub type Millimeters = Int where 1 <= it <= 3000

pub fn in_millimeters(centimeters: F64) -> Millimeters? {
  Millimeters.of(try (centimeters * 10).round().to_int())
}

// One turtle, on one beach, on one night.
pub data Observation {
  night: Date,
  beach: Text,
  activity: Activity,
  species: Species?,
  shell: Millimeters?,  // the curved length
  tags: List<Reading>,
}

pub fn Observation.is_on_same_beach(self, other: Observation) -> Bool {
  unicode.name_key(@beach) == unicode.name_key(other.beach)
}

// One with no species could be of any.
pub fn Observation.is_of_another_species(self, other: Observation) -> Bool {
  @species is not none and other.species is not none and @species != other.species
}

pub fn Observation.numbers(self) -> List<Tag> { @tags.map(reading => reading.number) }

pub fn Observation.has_number(self, number: Str) -> Bool {
  @tags.any(reading => reading.number == number)
}

// A project's name or a record's id. Users paste these into a shell, so they're kept harmless.
pub type Name = Text where is_name(it), "must be letters, digits, '.', '_' or '-'"

fn is_name(text: Str) -> Bool {
  not text.is_empty()
    and text.bytes.all(c => c is 'A'..='Z' | 'a'..='z' | '0'..='9' | '.' | '_' | '-')
}

pub data RecordId { project: Name, id: Name }
pub RecordId is Json
pub RecordId is Ordered

pub RecordId is Shown {
  fn text(self) -> Text { "{@project}/{@id}" }
}

pub data Record {
  id: RecordId,
  copy_of: RecordId?,
  observation: Observation,
  is_not_a_copy: Bool = false,  // the user has said so, and it's never matched by what it says
}

pub spec fn have_distinct_ids(records: [Record]) -> Bool {
  every i, a in records {
    every j, b in records {
      if i != j { a.id != b.id }
    }
  }
}
