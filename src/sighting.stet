// Turns records into sightings, so that one that was copied between projects counts once.
import ./approval { Approval }
import ./copies { group_copies, is_marked_copy, is_outranked, is_retyped_copy, no_copy_crosses }
import ./record { Observation, Record, RecordId, have_distinct_ids }
import ./sources { Gap, Source, filled_in, only_gaps_are_filled }
import ./tag { Tag }
import ./verdict { Verdict }

// `id` and `observation` are the original record's. `copies` are the other records of it.
pub data Sighting {
  id: RecordId,
  observation: Observation,
  copies: List<Record> = [],
  sources: List<Source> = [],    // of the values that its copies supplied
  verdicts: List<Verdict> = [],  // on the corrections of what its records say
}

pub fn Sighting.has_record(self, id: RecordId) -> Bool {
  @id == id or @copies.any(other => other.id == id)
}

pub fn Sighting.record_ids(self) -> List<RecordId> { [@id] + @copies.map(other => other.id) }

// It's the sighting's own record, unless a copy supplied the value.
pub fn Sighting.source_of(self, gap: Gap) -> Source {
  @sources.first_where(source => source.gap == gap) else Source { gap, record: @id }
}

// Returns those that name one of its records.
pub fn Sighting.own_approvals(self, approvals: [Approval]) -> List<Approval> {
  approvals.filter(approval => @has_record(approval.record))
}

pub spec fn Sighting.mentions(self, number: Tag) -> Bool {
  @observation.has_number(number) or any other in @copies { other.observation.has_number(number) }
}

pub fn Sighting.numbers_in_any_record(self) -> List<Tag> {
  claim every number: Tag { result.has(number) == @mentions(number) }

  @observation.numbers() + @copies.flat_map(other => other.observation.numbers())
}

pub spec fn Sighting.names_each_record_once(self) -> Bool {
  have_distinct_ids(@copies) and every other in @copies { other.id != @id }
}

pub spec fn share_no_record(a: Sighting, b: Sighting) -> Bool {
  every id: RecordId { not (a.has_record(id) and b.has_record(id)) }
}

pub spec fn no_record_twice(sightings: [Sighting]) -> Bool {
  (every sighting in sightings { sighting.names_each_record_once() }) and every i, a in sightings {
    every j, b in sightings {
      if i != j { share_no_record(a, b) }
    }
  }
}

pub spec fn is_in_date_order(sightings: [Sighting]) -> Bool {
  every j in 0..sightings.size {
    every i in 0..j {
      sightings[i].observation.night <= sightings[j].observation.night
    }
  }
}

// The id settles a tie, so that no history depends on the order of the servers' replies.
pub fn sort_by_night(edit sightings: List<Sighting>) {
  sightings.sort_by(sighting => (sighting.observation.night, sighting.id))
}

// Returns the sightings from the earliest night on, whatever order the records came in.
pub fn sightings_of(records: [Record]) -> List<Sighting> {
  proved require have_distinct_ids(records)

  // **Each record is in exactly one sighting,** and a sighting has nothing that no record says.
  claim every record in records {
    any sighting in result { sighting.has_record(record.id) }
  }

  claim no_record_twice(result)
  claim every sighting in result { is_made_from(records, sighting) }
  claim is_in_date_order(result)

  // **A copy counts once.** If it isn't marked as one, it's only left out of a sighting to keep two
  // originals apart.
  claim every a in records {
    every b in records {
      if is_marked_copy(a, b)
          or (is_retyped_copy(records, a, b) and a.copy_of is none and b.copy_of is none) {
        every sighting in result { sighting.has_record(a.id) == sighting.has_record(b.id) }
      }
    }
  }

  claim every a in records {
    every b in records {
      if is_retyped_copy(records, a, b) {
        every sighting in result {
          if sighting.has_record(a.id) and not sighting.has_record(b.id) {
            has_an_original(records, sighting)
          }
        }
      }
    }
  }

  // **No visit is swallowed.** Two records that aren't marked as copies are one sighting only if
  // they say the same.
  claim every sighting in result {
    every a in records {
      every b in records {
        if a.id != b.id
            and a.copy_of is none
            and b.copy_of is none
            and sighting.has_record(a.id)
            and sighting.has_record(b.id) {
          is_retyped_copy(records, a, b)
        }
      }
    }
  }

  // **Different sightings stay apart.** However the records are put on two sides, if none is a copy
  // of one on the other side then no sighting is on both.
  claim every side: Set<Int> {
    if no_copy_crosses(side, records) {
      every sighting in result {
        every i, a in records {
          every j, b in records {
            if sighting.has_record(a.id) and sighting.has_record(b.id) {
              side.has(i) == side.has(j)
            }
          }
        }
      }
    }
  }

  groups = group_copies(records)
  lists = groups.groups()
  var sightings = lists.map(group => sighting_of_group(records, group))
  prove every at, sighting in sightings {
    every i, record in records {
      sighting.has_record(record.id) == (groups.group_of[i] == groups.group_of[lists[at][0]])
    }
  }

  prove every record in records {
    any sighting in sightings { sighting.has_record(record.id) }
  }

  prove every sighting in sightings {
    every id: RecordId {
      if sighting.has_record(id) {
        any record in records { record.id == id }
      }
    }
  }

  prove no_record_twice(sightings)
  sort_by_night(edit sightings)
  sightings
}

spec fn has_an_original(records: [Record], sighting: Sighting) -> Bool {
  any record in records { record.copy_of is none and sighting.has_record(record.id) }
}

spec fn is_made_from(records: [Record], sighting: Sighting) -> Bool {
  (any record in records { stands_for(record, sighting) })
    and every other in sighting.copies { records.has(other) }
}

fn sighting_of_group(records: [Record], group: [Size]) -> Sighting {
  proved require have_distinct_ids(records)
  proved require every j in 0..group.size {
    group[j] < records.size and every i in 0..j { group[i] < group[j] }
  }

  claim is_made_from(records, result) and result.names_each_record_once()
  claim every at, record in records { result.has_record(record.id) == group.has(at) }
  claim every id: RecordId {
    if result.has_record(id) {
      any record in records { record.id == id }
    }
  }

  one_sighting(group.map(at => records[at]))
}

// **An original overrules its copies,** since that's where a project makes its corrections.
spec fn stands_for(record: Record, sighting: Sighting) -> Bool {
  record.id == sighting.id
    and only_gaps_are_filled(record.observation, sighting)
    and every other in sighting.copies {
      (record.copy_of is none or other.copy_of is not none)
        // Where every record claims to copy another, one of them has to stand.
        and (not copies_another(record, sighting) or copies_another(other, sighting))
    }
}

spec fn copies_another(record: Record, sighting: Sighting) -> Bool {
  record.copy_of is some(original) and original != record.id and sighting.has_record(original)
}

fn one_sighting(take versions: List<Record>) -> Sighting {
  claim is_made_from(old versions, result)
  claim if have_distinct_ids(old versions) { result.names_each_record_once() }
  claim every id: RecordId {
    result.has_record(id) == any record in old versions { record.id == id }
  }

  known = Set.of(versions.map(record => record.id))
  versions.sort_by(record => (record.copy_of is not none, is_outranked(record, known), record.id))
  original = versions[0]
  sighting = filled_in(Sighting {
    id: original.id,
    observation: original.observation,
    copies: copy versions[1..],
  })

  prove every id: RecordId { known.has(id) == sighting.has_record(id) }
  prove stands_for(original, sighting)
  sighting
}
