// What the search for lookalikes turned up. It's only for suggestions and contradictions, and no
// printed history is made from it.
import ./approval { Approval }
import ./marks { remarked }
import ./record { Record, RecordId }
import ./search { Search }
import ./sighting { Sighting, sightings_of, sort_by_night }
import ./turtles { Turtles, link }
import ./value_correction { corrected_observation, verdicts_on_observation }
import ./verdict { Verdict }

// A stray is a copy that only a lookalike found, because its numbers were mistyped. Each is listed
// under the id of the known sighting that it copies.
pub type StrayCopies = Map<RecordId, List<Record>>

pub data Nearby {
  turtles: Turtles,  // those that were known already, and those that wear a lookalike
  stray_copies: StrayCopies = Map(),
  verdicts: List<Verdict> = [],  // on the corrections of what the strays say
}

// `known` was built from the records that the search had before it looked for lookalikes.
// `marks` are the approvals about copies that it followed.
pub fn nearby(known: Turtles, search: Search, marks: [Approval], approvals: [Approval]) -> Nearby {
  (strays, new_sightings) = sorted_out(known.sightings, search, marks)
  (stray_copies, verdicts) = corrected_strays(strays, known.sightings, approvals)
  Nearby { turtles: linked_together(known.sightings, new_sightings), stray_copies, verdicts }
}

// Parts the records that only a lookalike found into copies of the known sightings, and new
// sightings.
fn sorted_out(
  known: [Sighting],
  search: Search,
  marks: [Approval],
) -> (StrayCopies, List<Sighting>) {
  var sighting_of = Map<RecordId, RecordId>()
  for sighting in known {
    for id in sighting.record_ids() { sighting_of[id] = sighting.id }
  }

  var strays = StrayCopies(), new_sightings = List<Sighting>()
  for sighting in take sightings_of(remarked(search.records.values(), marks)) {
    ids = sighting.record_ids()
    if ids.filter_map(id => sighting_of.get(id)).first() is some(copied) {
      for id in ids {
        if not sighting_of.has(id) { strays.get_or_insert(copied, []).push(search.records[id]) }
      }
    } else {
      new_sightings.push(sighting)
    }
  }

  (strays, new_sightings)
}

// Gives each stray the corrections of the sighting that it copies. None has a number to correct,
// since the search for that number would have found it.
fn corrected_strays(
  take strays: StrayCopies,
  known: [Sighting],
  approvals: [Approval],
) -> (StrayCopies, List<Verdict>) {
  var verdicts = List<Verdict>()
  for sighting in known {
    edit copies = strays.get(sighting.id) else continue
    own = sighting.own_approvals(approvals)
    for edit stray in copies {
      verdicts += verdicts_on_observation(stray.observation, own)
      stray.observation = corrected_observation(stray.observation, own)
    }
  }

  (strays, verdicts)
}

fn linked_together(known: [Sighting], take new_sightings: List<Sighting>) -> Turtles {
  var sightings = known + new_sightings
  sort_by_night(edit sightings)
  link(sightings)
}
