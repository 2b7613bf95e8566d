// Decides which records are copies of each other.
import time { Date }
import unicode
import ./partition { Partition }
import ./record { Activity, Observation, Record, RecordId, Species, have_distinct_ids }
import ./tag { Tag }

// One names the other as its original, they name the same one, or it's a record that was fetched
// twice.
pub spec fn is_marked_copy(a: Record, b: Record) -> Bool {
  a.id == b.id or a.copy_of == b.id or (a.copy_of is not none and a.copy_of == b.copy_of)
}

// They say the same, and neither is overruled by its original.
pub spec fn is_retyped_copy(records: [Record], a: Record, b: Record) -> Bool {
  say_the_same(a.observation, b.observation)
    and can_be_matched(records, a)
    and can_be_matched(records, b)
}

spec fn can_be_matched(records: [Record], record: Record) -> Bool {
  not record.observation.tags.is_empty()
    and not record.is_not_a_copy
    and every other in records { record.copy_of != other.id or other.id == record.id }
}

pub spec fn say_the_same(a: Observation, b: Observation) -> Bool {
  opaque
  a.night == b.night
    and a.is_on_same_beach(b)
    and a.activity == b.activity
    and a.species == b.species
    and is_permutation(a.tags.map(reading => reading.number), b.tags.map(reading => reading.number))
}

pub spec fn no_copy_crosses(side: Set<Int>, records: [Record]) -> Bool {
  every i, a in records {
    every j, b in records {
      if is_marked_copy(a, b) or is_retyped_copy(records, a, b) { side.has(i) == side.has(j) }
    }
  }
}

spec fn keeps_copies_together(groups: Partition, records: [Record]) -> Bool {
  groups.group_of.size == records.size and every i, a in records {
    every j, b in records {
      if is_marked_copy(a, b) { groups.group_of[i] == groups.group_of[j] }
    }
  }
}

spec fn keeps_retyped_together(groups: Partition, records: [Record]) -> Bool {
  groups.group_of.size == records.size and every i, a in records {
    every j, b in records {
      if is_retyped_copy(records, a, b) {
        is_matched(groups, records, i, j)
          and if a.copy_of is none and b.copy_of is none {
            groups.group_of[i] == groups.group_of[j]
          }
      }
    }
  }
}

// They're together, unless that would merge two originals.
spec fn is_matched(groups: Partition, records: [Record], i: Int, j: Int) -> Bool {
  groups.group_of.get(i) == groups.group_of.get(j)
    or (is_with_original(groups, records, i) and is_with_original(groups, records, j))
}

spec fn is_with_original(groups: Partition, records: [Record], item: Int) -> Bool {
  any at, record in records {
    record.copy_of is none and groups.group_of.get(at) == groups.group_of.get(item)
  }
}

spec fn keeps_originals_apart(groups: Partition, records: [Record]) -> Bool {
  every i, a in records {
    every j, b in records {
      if i != j
          and a.copy_of is none
          and b.copy_of is none
          and groups.group_of.get(i) == groups.group_of.get(j) {
        is_retyped_copy(records, a, b)
      }
    }
  }
}

spec fn is_sound(groups: Partition, records: [Record]) -> Bool {
  keeps_copies_together(groups, records)
    and joins_only_copies(groups, records)
    and if have_distinct_ids(records) { keeps_originals_apart(groups, records) }
}

spec fn joins_only_copies(groups: Partition, records: [Record]) -> Bool {
  every side: Set<Int> {
    if no_copy_crosses(side, records) { groups.no_group_crosses(side) }
  }
}

// The groups' members are positions in `records`.
pub fn group_copies(records: [Record]) -> Partition {
  claim is_sound(result, records)
  claim keeps_retyped_together(result, records)

  var groups = group_marked_copies(records)
  merge_retyped_copies(edit groups, records)
  groups
}

// Groups the records that share a mark or say the same. Whichever marks are ignored, no sighting
// has records from two of these groups.
pub fn group_possible_copies(records: [Record]) -> Partition {
  var groups = group_marked_copies(records), first_alike = Map<Fingerprint, Size>()
  for at, print in fingerprints(records) { groups.merge(first_alike.get_or_insert(print, at), at) }
  groups
}

fn group_marked_copies(records: [Record]) -> Partition {
  claim is_sound(result, records)

  var groups = Partition(records.size), first_to_name = Map<RecordId, Size>()
  for at, record in records {
    invariant every done in 0..at {
      is_with(groups, done, first_to_name.get(records[done].id))
        and if records[done].copy_of is some(id) { is_with(groups, done, first_to_name.get(id)) }
    }

    invariant every id, first in first_to_name {
      first < at and (records[first].id == id or records[first].copy_of == id)
    }

    invariant joins_only_copies(groups, records)
    invariant every later in at..records.size {
      every other, group in groups.group_of {
        if group == groups.group_of[later] { other == later }
      }
    }

    // A record names one original at most, so the marks in a group all lead to one record.
    invariant if have_distinct_ids(records) {
      every a, i in first_to_name {
        every b, j in first_to_name {
          a == b
            or groups.group_of[i] != groups.group_of[j]
            or is_marked(records, at, a)
            or is_marked(records, at, b)
        }
      }
    }

    groups.merge(first_to_name.get_or_insert(record.id, at), at)
    if record.copy_of is some(original) {
      groups.merge(first_to_name.get_or_insert(original, at), at)
    }
  }

  groups
}

// One of the first `count` records has this id, and is a copy.
spec fn is_marked(records: [Record], count: Int, id: RecordId) -> Bool {
  any at, record in records {
    at < count and record.id == id and record.copy_of is not none
  }
}

spec fn is_with(groups: Partition, item: Int, other: Size?) -> Bool {
  other is some(at) and groups.group_of.get(at) == groups.group_of.get(item)
}

// What gives away a copy that nobody marked as one.
pub data Fingerprint {
  night: Date,
  beach: Text,
  activity: Activity,
  species: Species?,
  numbers: List<Tag>,
}

pub fn fingerprint(observation: Observation) -> Fingerprint {
  Fingerprint {
    night: observation.night,
    beach: unicode.name_key(observation.beach),
    activity: observation.activity,
    species: observation.species,
    numbers: observation.numbers().sorted(),
  }
}

proof fn fingerprints_match(a: Observation, b: Observation) {
  claim (fingerprint(a) == fingerprint(b)) == say_the_same(a, b)
}

fn fingerprints(records: [Record]) -> List<Fingerprint> {
  claim result.size == records.size
  claim every i, a in records {
    every j, b in records {
      (result[i] == result[j]) == say_the_same(a.observation, b.observation)
    }
  } by {
    fingerprints_match(a.observation, b.observation)
  }

  records.map(record => fingerprint(record.observation))
}

// Whether the record that this one was copied from is at hand.
pub fn is_outranked(record: Record, known: Set<RecordId>) -> Bool {
  record.copy_of is some(original) and original != record.id and known.has(original)
}

fn is_never_matched(record: Record) -> Bool {
  record.is_not_a_copy or record.observation.tags.is_empty()
}

fn merge_retyped_copies(edit groups: Partition, records: [Record]) {
  proved require is_sound(groups, records)
  claim is_sound(groups, records)
  claim keeps_retyped_together(groups, records)

  prints = fingerprints(records)
  var first_alike = Map<Fingerprint, Size>()
  for at, record in records {
    invariant is_sound(groups, records)
    invariant every print, first in first_alike {
      first < at
        and prints[first] == print
        and can_be_matched(records, records[first])
        and records[first].copy_of is none
    }

    if record.copy_of is not none or is_never_matched(record) { continue }
    first = first_alike.get_or_insert(prints[at], at)
    groups.merge(first, at)
  }

  waiting = stand_ins(records)
  for count, at in waiting {
    invariant is_sound(groups, records)
    invariant every print, first in first_alike {
      first < records.size and prints[first] == print and can_be_matched(records, records[first])
    }

    invariant every done, record in records {
      if record.copy_of is none and can_be_matched(records, record) {
        is_with(groups, done, first_alike.get(prints[done]))
      }
    }

    invariant every done in waiting[..count] {
      first_alike.get(prints[done]) is some(first) and is_matched(groups, records, first, done)
    }

    // Originals that say the same are together by now, so any two that are apart have to stay so.
    first = first_alike.get_or_insert(prints[at], at)
    if not (has_original(groups, records, first) and has_original(groups, records, at)) {
      groups.merge(first, at)
    }
  }
}

// Returns the copies that stand in for an original which isn't at hand, by id. No other copy is
// matched by what it says, since one with a mistyped date could match another night's record, and
// swallow that nest.
fn stand_ins(records: [Record]) -> List<Size> {
  claim every at in result { at < records.size and can_be_matched(records, records[at]) }
  claim every at, record in records {
    if record.copy_of is not none and can_be_matched(records, record) { result.has(at) }
  }

  known = Set.of(records.map(record => record.id))
  var found = List<Size>()
  for at, record in records {
    invariant every done in 0..at {
      if records[done].copy_of is not none and can_be_matched(records, records[done]) {
        found.has(done)
      }
    }

    if record.copy_of is none or is_never_matched(record) { continue }
    if not is_outranked(record, known) { found.push(at) }
  }

  found.sorted_by(at => records[at].id)
}

fn has_original(groups: Partition, records: [Record], item: Size) -> Bool {
  proved require groups.group_of.size == records.size and item < records.size
  claim result == is_with_original(groups, records, item)

  groups.members[groups.group_of[item]].any(at => records[at].copy_of is none)
}
