// Finds the records that really said what a sighting says, so that the right project is asked.
import ./history { History }
import ./record { Record, RecordId }
import ./sighting { Sighting }
import ./tag { Tag }
import ./verdict { followed_approvals }
import ./value_correction { corrected_observation }

// A flipper goes by its number as approved.
pub type Supplied = species | shell | flipper(Tag)

pub data Source { supplied: Supplied, record: RecordId }

// Returns the source of each value that the record which stands doesn't give itself. `records` are
// as the projects wrote them.
pub fn sources_of(
  sighting: Sighting,
  history: History,
  records: Map<RecordId, Record>,
) -> List<Source> {
  versions = own_words(sighting, records)
  var found = List<Source>()
  if (species_source(sighting, records) else earliest_species_source(history, records))
      is some(record) {
    found.push(Source { supplied: :species, record })
  }

  if versions.first_where(one => one.observation.shell is not none) is some(first) {
    found.push(Source { supplied: :shell, record: first.id })
  }

  for at, own in versions[0].observation.tags {
    if own.flipper is not none { continue }
    first = versions[1..].first_where(one => places(one, own.number)) else continue
    number = sighting.observation.tags[at].number
    found.push_unique(Source { supplied: :flipper(number), record: first.id })
  }

  found.filter(source => source.record != sighting.id)
}

// Returns the sighting's records, from the one that stands, each without what the others supplied.
// Their values are as approved. Their numbers are as written, since flippers are supplied by those.
fn own_words(sighting: Sighting, records: Map<RecordId, Record>) -> List<Record> {
  sighting.record_ids().map(id => Record {
    ..records[id],
    observation: corrected_observation(
      records[id].observation,
      followed_approvals(sighting.verdicts),
    ),
  })
}

fn species_source(sighting: Sighting, records: Map<RecordId, Record>) -> RecordId? {
  sighting.record_ids().first_where(id => records[id].observation.species is not none)
}

fn earliest_species_source(history: History, records: Map<RecordId, Record>) -> RecordId? {
  earliest = try history.sightings.first_where(one => one.observation.species is not none)
  species_source(earliest, records)
}

fn places(record: Record, number: Tag) -> Bool {
  record.observation.tags.any(reading => reading.number == number and reading.flipper is not none)
}
