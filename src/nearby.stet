// What the search for lookalikes turned up. It's only for suggestions and contradictions, and no
// printed history is made from it.
import ./approval { Approval }
import ./marks { remarked }
import ./record { Record, RecordId }
import ./search { Search }
import ./sighting { Sighting, sightings_of }
import ./turtles { Turtles, link }
import ./value_correction { verdicts_on_observation, with_values_corrected }
import ./verdict { Verdict }

pub data Nearby {
  // These are the turtles that were known already, and those that wear a lookalike.
  turtles: Turtles,
  // These are copies whose numbers were mistyped, by the id of the known sighting that they copy.
  stray_copies: Map<RecordId, List<Record>> = Map(),
  // These are on the corrections of what those copies say.
  verdicts: List<Verdict> = [],
}

// `known` was built from the records that the search had before it looked for lookalikes. `marks`
// are the approvals about copies that it followed.
pub fn nearby(known: Turtles, search: Search, marks: [Approval], approvals: [Approval]) -> Nearby {
  var sighting_of = Map<RecordId, RecordId>()
  for sighting in known.sightings {
    for id in sighting.record_ids() { sighting_of[id] = sighting.id }
  }

  var sightings = copy known.sightings, stray_copies = Map<RecordId, List<Record>>()
  for sighting in take sightings_of(remarked(search.records.values(), marks)) {
    ids = sighting.record_ids()
    if ids.filter_map(id => sighting_of.get(id)).first() is some(copied) {
      for id in ids {
        if not sighting_of.has(id) {
          stray_copies.get_or_insert(copied, []).push(search.records[id])
        }
      }
    } else {
      sightings.push(sighting)
    }
  }

  var verdicts = List<Verdict>()
  for sighting in known.sightings {
    edit strays = stray_copies.get(sighting.id) else continue
    as_written = Sighting {
      id: sighting.id,
      observation: search.records[sighting.id].observation,
      copies: sighting.copies.map(other => search.records[other.id]) + strays,
    }

    own = approvals.filter(one => sighting.has_record(one.record))
    verdicts += strays.flat_map(stray => verdicts_on_observation(stray.observation, own))
    corrected = with_values_corrected(as_written, own)
    strays = copy corrected.copies[sighting.copies.size..]
  }

  sightings.sort_by(sighting => (sighting.observation.night, sighting.id))
  Nearby { turtles: link(sightings), stray_copies, verdicts }
}
