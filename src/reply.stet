// Reads a project's answer to a search.
import json { Json }
import time { Date }
import ./record {
  Activity, Flipper, Millimeters, Name, Observation, Reading, Record, RecordId, Species, TagEvent,
  in_millimeters,
}
import ./tag { Tag, is_placeholder, parse_tag }

// One mistyped record shouldn't cost a patrol its whole night, so each is decoded by itself.
pub data Reply is Json { project: Name, sightings: List<json.RawJson> }

data SentRecord is Json {
  id: Name,
  copy_of: RecordId?,
  night: Date,
  beach: Text,
  activity: Activity,
  species: Species?,
  shell_cm: F64?,
  tags: List<json.RawJson>,
}

data SentReading { number: Text, flipper: Flipper?, event: TagEvent? }

// A record that had to be left out. `name` is the project's, and the record's id if it has one.
pub data Unreadable { name: Text, reason: Text }

type BadValue { reason: Text }

pub fn read_record(project: Name, sent: json.RawJson) -> Record fails Unreadable {
  decode_record(project, sent) catch e {
    name = if json.try_decode<JustId>(sent.text()) is some(known) {
      "{project}/{known.id}"
    } else {
      "{project}/?"
    }

    reason = match e {
      json.Error(problem) => "{problem}"
      BadValue(bad) => bad.reason
    }

    fail Unreadable { name, reason }
  }
}

data JustId is Json { id: Name }

fn decode_record(project: Name, raw: json.RawJson) -> Record {
  sent = raw.decode<SentRecord>()
  readings = without_placeholders(sent.tags)
  observation = Observation {
    night: sent.night,
    beach: sent.beach,
    activity: sent.activity,
    species: sent.species,
    shell: if sent.shell_cm is some(length) { checked_length(length) } else { none },
    tags: readings.map(reading => Reading {
      number: checked_tag(reading.number),
      flipper: reading.flipper,
      event: reading.event else :seen,
    }),
  }

  Record { id: RecordId { project, id: sent.id }, copy_of: sent.copy_of, observation }
}

data JustNumber is Json { number: Text }
data JustTags is Json { tags: List<SentReading> }

// Placeholders are dropped before the rest is decoded. So their flippers and events may be
// anything, and they don't count in an error's path, such as tags[1].flipper.
fn without_placeholders(entries: [json.RawJson]) -> List<SentReading> {
  real = entries.filter(entry => not has_placeholder(entry))
  json.decode<JustTags>(json.object().json_list("tags", real).finish()).tags
}

fn has_placeholder(entry: json.RawJson) -> Bool {
  json.try_decode<JustNumber>(entry.text()) is some(sent) and is_placeholder(sent.number)
}

fn checked_length(centimeters: F64) -> Millimeters {
  in_millimeters(centimeters) else fail BadValue { reason: "\"shell_cm\": must be 0.1 to 300" }
}

fn checked_tag(written: Str) -> Tag {
  parse_tag(written) else fail BadValue { reason: "{json.quote(written)} isn't a tag number" }
}
