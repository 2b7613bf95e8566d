// Applies the approvals that end in WRITTEN=MEANT. A record is "corrected" by those, for one run.
// It's only "mended" once its project has fixed it on the server.
import ./approval { Approval }
import ./number_correction { number_verdicts, with_numbers_corrected }
import ./record { RecordId }
import ./sighting { Sighting }
import ./value_correction { value_verdicts, with_values_corrected }

// A file may have thousands of approvals, so each sighting is only given its own, in their order.
pub fn all_corrected(sightings: [Sighting], approvals: [Approval]) -> List<Sighting> {
  claim result.size == sightings.size
  claim every at, sighting in sightings { has_same_records(result[at], sighting) }

  var positions = Map<RecordId, List<Size>>()
  for at, approval in approvals { positions.get_or_insert(approval.record, []).push(at) }
  sightings.map(sighting => {
    own = sighting.record_ids().flat_map(id => positions.get(id) else []).sorted()
    if own.is_empty() { sighting } else { corrected(sighting, own.map(at => approvals[at])) }
  })
}

// The values go first, since their corrections name each tag by its number as it was written.
// The verdicts are in the order that the report lists them.
pub fn corrected(sighting: Sighting, approvals: [Approval]) -> Sighting {
  claim has_same_records(result, sighting)

  with_values = with_values_corrected(sighting, approvals)
  Sighting {
    ..with_numbers_corrected(with_values, approvals),
    verdicts: number_verdicts(with_values, approvals) + value_verdicts(sighting, approvals),
  }
}

spec fn has_same_records(after: Sighting, before: Sighting) -> Bool {
  (every id: RecordId { after.has_record(id) == before.has_record(id) })
    and if before.names_each_record_once() { after.names_each_record_once() }
}
