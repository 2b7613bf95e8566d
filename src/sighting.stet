// Turns records into sightings, so that one that was copied between projects counts once.
import time { Date }
import unicode
import ./approval { Approval }
import ./partition { Partition }
import ./record { Activity, Observation, Record, RecordId, Species }
import ./tag { Tag }

// `id` and `observation` are the original record's. `copies` are the other records of it.
pub data Sighting {
  id: RecordId,
  observation: Observation,
  copies: List<Record> = [],
  approved: List<Approval> = [],  // the corrections that have been made to its numbers
}

pub fn Sighting.has_record(self, id: RecordId) -> Bool {
  @id == id or @copies.any(other => other.id == id)
}

pub fn Sighting.numbers_in_any_record(self) -> List<Tag> {
  @observation.numbers() + @copies.flat_map(other => other.observation.numbers())
}

// Returns the sightings from the earliest night on, whatever order the records came in.
pub fn sightings_of(records: [Record]) -> List<Sighting> {
  var sightings =
    group_copies(records).groups().map(group => one_sighting(group.map(at => records[at])))
  sightings.sort_by(sighting => (sighting.observation.night, sighting.id))
  sightings
}

// An original outranks its copies, since that's where a project makes its corrections.
fn one_sighting(take versions: List<Record>) -> Sighting {
  versions.sort_by(record => (record.copy_of is not none, record.id))
  var original = versions.remove(0)

  // What only a copy knows still has to be checked, or a hawksbill could pass for a green turtle.
  for other in versions {
    original.observation.species = original.observation.species else other.observation.species
    original.observation.shell = original.observation.shell else other.observation.shell
  }

  Sighting { id: original.id, observation: original.observation, copies: versions }
}

// **A copy counts once.** It's grouped with its original, and with the other copies of that. So is
// a record that was fetched twice.
spec fn keeps_copies_together(groups: Partition, records: [Record]) -> Bool {
  groups.group_of.size == records.size and every i, a in records {
    every j, b in records {
      if a.id == b.id or a.copy_of == b.id or (a.copy_of is not none and a.copy_of == b.copy_of) {
        groups.group_of[i] == groups.group_of[j]
      }
    }
  }
}

fn group_copies(records: [Record]) -> Partition {
  claim keeps_copies_together(result, records)

  var groups = group_marked_copies(records)
  merge_retyped_copies(edit groups, records)
  groups
}

fn group_marked_copies(records: [Record]) -> Partition {
  claim keeps_copies_together(result, records)

  var groups = Partition(records.size), first_to_name = Map<RecordId, Size>()
  for at, record in records {
    invariant every done in 0..at {
      is_with(groups, done, first_to_name.get(records[done].id))
        and if records[done].copy_of is some(id) { is_with(groups, done, first_to_name.get(id)) }
    }

    groups.merge(first_to_name.get_or_insert(record.id, at), at)
    if record.copy_of is some(original) {
      groups.merge(first_to_name.get_or_insert(original, at), at)
    }
  }

  groups
}

spec fn is_with(groups: Partition, item: Int, other: Size?) -> Bool {
  other is some(at) and groups.group_of.get(at) == groups.group_of.get(item)
}

// What gives away a copy that nobody marked as one.
data Fingerprint {
  night: Date,
  beach: Text,
  activity: Activity,
  species: Species?,
  numbers: List<Tag>,
}

fn fingerprint(observation: Observation) -> Fingerprint {
  Fingerprint {
    night: observation.night,
    beach: unicode.name_key(observation.beach),
    activity: observation.activity,
    species: observation.species,
    numbers: observation.numbers().sorted(),
  }
}

fn merge_retyped_copies(edit groups: Partition, records: [Record]) {
  claim if keeps_copies_together(old groups, records) { keeps_copies_together(groups, records) }

  known = Set.of(records.map(record => record.id))
  var first_alike = Map<Fingerprint, Size>()
  for at, record in records {
    // A copy with a mistyped date could match another night's record, and swallow that nest.
    is_outranked = record.copy_of is some(original) and known.has(original)
    if is_outranked or record.observation.tags.is_empty() { continue }
    groups.merge(first_alike.get_or_insert(fingerprint(record.observation), at), at)
  }
}
