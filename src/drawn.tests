// Draws records at random. There are few of each value, so that they often overlap, and the odds
// favor those that fit together, so that histories grow long enough to matter.
import random { Rng }
import ./approval { Approval, Change }
import ./fake_projects { Placeholder, SentTag }
import ./record {
  Activity, Flipper, Millimeters, Observation, Reading, Record, RecordId, Species, TagEvent,
}
import ./samples { date, id_of, seen }
import ./tag { Tag }

// They come in pairs of lookalikes.
pub const numbers: List<Tag> = ["A3", "A8", "C1", "C7", "K5", "K6", "W4", "W9", "X2", "X7"]

pub fn one_of<T: Copy>(edit rng: Rng, choices: [T]) -> T { choices[rng.below(choices.size)] }

// Returns the first choice five times out of six.
fn mostly<T: Copy>(edit rng: Rng, choices: [T]) -> T {
  if rng.below(6) > 0 { choices[0] } else { one_of(edit rng, choices[1..]) }
}

fn drawn_reading(edit rng: Rng) -> Reading {
  at = rng.below(numbers.size)
  (own, other) = if at % 4 < 2 {
    (Flipper.front_left, Flipper.front_right)
  } else {
    (Flipper.front_right, Flipper.front_left)
  }

  flippers: [Flipper?] = [own, none, none, other]
  events: [TagEvent] = [:seen, :applied, :removed]
  Reading {
    number: numbers[at],
    flipper: mostly(edit rng, flippers),
    event: mostly(edit rng, events),
  }
}

pub fn drawn_observation(edit rng: Rng) -> Observation {
  days = 365 * rng.below(8) + mostly(edit rng, [0, 1, 6, 7])
  beaches: [Text] = ["Playa Norte", "PLAYA NORTE ", "Playa Sur"]
  activities: [Activity] = [:nest, :crawl, :crawl, :dead]
  species: [Species?] = [:green, none, :hawksbill]
  shells: [Millimeters?] = [none, 1000, 1050, 1051, 1071]
  var tags = List<Reading>()
  for _ in 0..one_of(edit rng, [1, 1, 1, 1, 2, 2, 2, 3, 0]) { tags.push(drawn_reading(edit rng)) }
  Observation {
    night: date("2015-07-01").plus_days(days) else panic("that's a real date"),
    beach: mostly(edit rng, beaches),
    activity: mostly(edit rng, activities),
    species: mostly(edit rng, species),
    shell: mostly(edit rng, shells),
    tags,
  }
}

// Nearly half are copies, marked or not and often mistyped. A mark may name another copy, a third
// project's record, a record that's missing, a later record or the copy itself.
pub fn drawn_records(edit rng: Rng) -> List<Record> {
  var records = List<Record>()
  for at in 0..1 + rng.below(14) {
    var record = Record {
      id: drawn_id(edit rng, at),
      copy_of: none,
      observation: drawn_observation(edit rng),
    }

    if at > 0 and rng.below(2) == 0 {
      source = one_of(edit rng, records)
      record.observation = retyped(edit rng, source.observation, record.observation)
      marks: [RecordId?] = [
        source.id,
        source.id,
        source.copy_of,
        none,
        id_of("east/{rng.below(2)}"),
        drawn_id(edit rng, at + rng.below(2)),
      ]
      record.copy_of = one_of(edit rng, marks)
    } else if rng.below(5) == 0 {
      record.copy_of = id_of("east/{rng.below(2)}")
    }

    records.push(record)
  }

  records
}

// Returns one sighting's records, which often leave things out, and often disagree on the rest.
pub fn drawn_versions(edit rng: Rng) -> List<Record> {
  species: [Species?] = [none, none, :green, :hawksbill]
  shells: [Millimeters?] = [none, none, 1000, 1050]
  flippers: [Flipper?] = [none, none, :front_left, :front_right]
  var records = List<Record>()
  for at in 0..3 + rng.below(3) {
    var observation =
      seen("2019-07-01", "", species: one_of(edit rng, species), shell: one_of(edit rng, shells))
    for _ in 0..1 + rng.below(3) {
      number = one_of(edit rng, numbers[..3])
      observation.tags.push(Reading { number, flipper: one_of(edit rng, flippers) })
    }

    records.push(Record { id: drawn_id(edit rng, at), copy_of: records.first()?.id, observation })
  }

  records
}

// Adds records that repeat the others' tags in later years, with flippers often swapped, and copies
// that are dated the next morning.
pub fn with_slips(edit rng: Rng, take records: List<Record>) -> List<Record> {
  for _ in 0..rng.below(8) {
    var observation = one_of(edit rng, records).observation
    days = one_of(edit rng, [1, 365, 730])
    observation.night = observation.night.plus_days(days) else panic("that's a real date")
    if observation.tags.size > 1 and rng.below(3) == 0 {
      flippers = observation.tags.map(reading => reading.flipper).reversed()
      for at, flipper in flippers { observation.tags[at].flipper = flipper }
    }

    records.push(Record { id: drawn_id(edit rng, records.size), copy_of: none, observation })
  }

  records
}

// Moves half of the records to the first or the last day of a month, where a season may turn.
pub fn over_the_year(edit rng: Rng, take records: List<Record>) -> List<Record> {
  for edit record in records {
    if rng.below(2) == 0 { continue }
    first = date("2018-01-01").plus_months(rng.below(24))
    record.observation.night = first?.plus_days(-rng.below(2)) else panic("that's a real date")
  }

  records
}

fn drawn_id(edit rng: Rng, at: Int) -> RecordId {
  id_of("{one_of(edit rng, ["north", "south"])}/{at}")
}

// Any mistake is taken from `other`.
fn retyped(edit rng: Rng, source: Observation, other: Observation) -> Observation {
  match rng.below(10) {
    0 => Observation { ..source, night: other.night }
    1 => Observation { ..source, species: other.species, shell: other.shell }
    2 => Observation { ..source, tags: other.tags }
    3 => Observation {
      ..source,
      tags: source.tags.map(reading => Reading { ..reading, number: misread(reading.number) }),
    }
    4 => Observation {
      ..source,
      tags: source.tags.map(reading => Reading { ..reading, flipper: none }),
    }
    5 => Observation {
      ..source,
      tags: source.tags.map(reading => Reading { ..reading, event: :seen }),
    }
    else => Observation { ..source, tags: source.tags.reversed() }
  }
}

fn misread(number: Tag) -> Tag {
  numbers[(numbers.find(number) else panic("it was drawn")) ^ 1]
}

// Most name a number or a value that their record has.
pub fn drawn_approvals(edit rng: Rng, records: [Record]) -> List<Approval> {
  var approvals = List<Approval>()
  for _ in 0..one_of(edit rng, [0, 0, 1, 2, 4]) {
    record = one_of(edit rng, records)
    own = record.observation.numbers()
    written = one_of(edit rng, own + own + [one_of(edit rng, numbers)])
    meant = one_of(edit rng, [misread(written), one_of(edit rng, numbers)])
    approvals.push(Approval { record: record.id, change: :number(written, meant) })
  }

  if rng.below(3) == 0 {
    record = one_of(edit rng, records)
    approvals += drawn_tangle(edit rng, record)
  }

  for _ in 0..one_of(edit rng, [0, 0, 1, 3, 8]) {
    record = one_of(edit rng, records)
    named = mostly(edit rng, [record.id, record.copy_of else id_of("north/99")])
    approvals.push(Approval {
      record: named,
      change: drawn_correction(edit rng, record.observation),
    })
  }

  if rng.below(2) == 0 { approvals += drawn_marks(edit rng, records) }
  rng.shuffle(edit approvals)
  approvals
}

// Returns approvals that mostly turn a record's numbers into each other, in chains and circles.
pub fn drawn_tangle(edit rng: Rng, record: Record) -> List<Approval> {
  own = record.observation.numbers()
  choices = own + own + [one_of(edit rng, numbers)]
  List.filled_by(1 + rng.below(4), _ => Approval {
    record: record.id,
    change: :number(one_of(edit rng, choices), one_of(edit rng, choices)),
  })
}

// Returns approvals about copies. A few name a record that isn't there.
pub fn drawn_marks(edit rng: Rng, records: [Record]) -> List<Approval> {
  ids = records.map(record => record.id) + [id_of("south/99")]
  var approvals = List<Approval>()
  for _ in 0..1 + rng.below(6) {
    (record, original) = (one_of(edit rng, ids), one_of(edit rng, ids))
    change: Change = if record == original or rng.below(4) == 0 {
      :not_a_copy
    } else {
      :copy_of(original)
    }

    approvals.push(Approval { record, change })
  }

  approvals
}

fn drawn_correction(edit rng: Rng, own: Observation) -> Change {
  other = drawn_observation(edit rng)
  stranger = drawn_reading(edit rng)
  reading = one_of(edit rng, own.tags + own.tags + [stranger])
  flippers: [Flipper?] = [:front_left, :front_right, none]
  match rng.below(6) {
    0 => :night(own.night, other.night)
    1 => :activity(own.activity, one_of(edit rng, Activity.all))
    2 => :shell(own.shell else 1000, other.shell)
    3 => :event(reading.number, reading.event, one_of(edit rng, TagEvent.all))
    else => :flipper(reading.number, reading.flipper else :front_left, one_of(edit rng, flippers))
  }
}

pub const placeholder_numbers: List<Text> = [
  "", "0", "00", "0000000", "NONE", "NA", "N/A", "NOTAG", "UNKNOWN",
]

// They go anywhere among a record's tags, and may have a flipper or an event that no tag could.
pub fn drawn_placeholders(edit rng: Rng, records: [Record]) -> List<Placeholder> {
  flippers: [Text?] = ["front_left", "front_right", "rear_left", none, "n/a"]
  events: [Text] = ["seen", "applied", "removed", "lost"]
  var placeholders = List<Placeholder>()
  for record in records {
    for _ in 0..rng.below(3) {
      number = one_of(edit rng, placeholder_numbers)
      entry = SentTag {
        number: respelled(edit rng, number),
        flipper: one_of(edit rng, flippers),
        event: one_of(edit rng, events),
      }

      at = rng.below(record.observation.tags.size + 1)
      placeholders.push(Placeholder { record: record.id, at, entry })
    }
  }

  placeholders
}

// Mixes the case, and adds spaces and hyphens.
fn respelled(edit rng: Rng, number: Str) -> Text {
  gaps: [Text] = ["", " ", "-"]
  var written = mostly(edit rng, gaps)
  for c in number.chars {
    written.push_char(one_of(edit rng, [c, c.lower_ascii()]))
    written += mostly(edit rng, gaps)
  }

  written
}
