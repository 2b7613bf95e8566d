// Suggests slips on a data sheet, other than misread numbers. It only reads the printed sightings,
// and can't change them.
import ./approval { Approval }
import ./copies { Fingerprint, fingerprint }
import ./record { Flipper, Record, RecordId, Species }
import ./sighting { Sighting }
import ./tag { Tag }
import ./verdict { Outcome, Verdict }

// The counts are of the readings that have the two numbers on these flippers, and on each other's.
pub data Swap {
  record: RecordId,
  numbers: List<Tag>,
  agreeing: Int,
  opposed: Int,
  corrections: List<Approval>,
}

// `records` are as the projects wrote them.
pub fn swapped_flippers(printed: [Sighting], records: Map<RecordId, Record>) -> List<Swap> {
  var counts = Counts(), found = List<Swap>()
  for sighting in printed {
    for (number, flipper) in placements(sighting) {
      counts.increment((number, flipper, sighting.observation.species))
    }
  }

  for sighting in printed {
    numbers = Set.of(sighting.observation.numbers()).keys()
    [(a, at_a), (b, at_b)] = placements(sighting) else continue
    if numbers.size != 2 or a == b or at_a == at_b { continue }

    species = sighting.observation.species
    agreeing = readings(counts, a, at_a, species) + readings(counts, b, at_b, species)
    opposed = readings(counts, a, at_b, species) + readings(counts, b, at_a, species)
    if opposed <= agreeing { continue }

    var corrections = List<Approval>()
    for at, reading in sighting.observation.tags {
      if reading.flipper is none { continue }
      meant = if reading.number == a { at_b } else { at_a }
      corrections.push_unique(flipper_correction(sighting, at, meant, records))
    }

    found.push(Swap { record: sighting.id, numbers, agreeing, opposed, corrections })
  }

  found
}

// How many sightings of each species have a number on a flipper.
type Counts = Map<(Tag, Flipper, Species?), Int>

fn placements(sighting: Sighting) -> List<(Tag, Flipper)> {
  Set.of(sighting.observation.tags.filter_map(reading => (reading.number, try reading.flipper)))
    .keys()
}

// A sighting with no species could be of any.
fn readings(counts: Counts, number: Tag, flipper: Flipper, species: Species?) -> Int {
  possible = Species.all.filter(other => species is none or species == other)
  (counts.get((number, flipper, none)) else 0)
    + possible.sum(other => counts.get((number, flipper, other)) else 0)
}

// Returns the approval that would put a sighting's reading on this flipper. Corrections don't
// chain, so it names the number and the flipper as they were written.
fn flipper_correction(
  sighting: Sighting,
  at: Size,
  meant: Flipper,
  records: Map<RecordId, Record>,
) -> Approval {
  source = sighting.source_of(:flipper(at))
  written = records[source.record].observation.tags[source.reading else at]
  flipper = written.flipper else panic("that's where the sighting's flipper came from")
  Approval { record: sighting.id, change: :flipper(written.number, flipper, meant) }
}

// A record that may be a copy, dated on the morning after its original's night.
pub data LateCopy { later: RecordId, earlier: RecordId }

pub fn LateCopy.approval(self) -> Approval {
  Approval { record: @later, change: :copy_of(@earlier) }
}

pub fn late_copies(
  printed: [Sighting],
  records: Map<RecordId, Record>,
  verdicts: [Verdict],
) -> List<LateCopy> {
  // These have the user's last word that they aren't copies.
  var said = Map<RecordId, Outcome>()
  for verdict in verdicts {
    if verdict.approval.change is :not_a_copy and verdict.outcome != :unused(:overridden) {
      said[verdict.approval.record] = verdict.outcome
    }
  }

  lone = printed.filter(
    sighting => sighting.observation.activity is :nest
      and sighting.copies.is_empty()
      and (records[sighting.id].copy_of is none or said.get(sighting.id) == :followed)
  )

  alike = lone.group_by(sighting => fingerprint(sighting.observation))
  var found = List<LateCopy>()
  for later in lone {
    if said.has(later.id) { continue }
    night = later.observation.night.plus_days(-1) else continue
    for earlier in alike.get(Fingerprint { ..fingerprint(later.observation), night })
        else continue {
      if earlier.id.project != later.id.project {
        found.push(LateCopy { later: later.id, earlier: earlier.id })
      }
    }
  }

  found
}
