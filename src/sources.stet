// Fills in what an original leaves out from its copies, and notes which copy supplied each value,
// so that the right project is asked about it.
import ./record { Flipper, Observation, Reading, Record, RecordId }
import ./sighting { Sighting }
import ./tag { Tag }

// A value that an original may leave out. A flipper goes by its position among the sighting's tags.
pub type Gap = species | shell | flipper(Size)

// If a copy supplied a flipper, `reading` is its position among that copy's tags.
pub data Source { gap: Gap, record: RecordId, reading: Size? = none }

// What only a copy knows still has to be checked, or a hawksbill could pass for a green turtle.
pub fn filled_in(take sighting: Sighting) -> Sighting {
  claim result.id == (old sighting).id and result.copies == (old sighting).copies
  claim only_gaps_are_filled((old sighting).observation, result)

  // This is done again after the corrections. A value that one of them struck out has no source.
  sighting.sources.retain(source => not is_missing(source.gap, sighting.observation))

  if is_missing(:species, sighting.observation)
      and sighting.copies.first_where(one => not is_missing(:species, one.observation))
        is some(other) {
    sighting.observation.species = other.observation.species
    sighting.sources.push(Source { gap: :species, record: other.id })
  }

  if is_missing(:shell, sighting.observation)
      and sighting.copies.first_where(one => not is_missing(:shell, one.observation))
        is some(other) {
    sighting.observation.shell = other.observation.shell
    sighting.sources.push(Source { gap: :shell, record: other.id })
  }

  for at, edit reading in sighting.observation.tags {
    invariant every done in 0..at {
      only_flipper_is_filled(
        sighting.observation.tags[done],
        (old sighting).observation.tags[done],
        sighting.copies,
      )
    }

    if reading.flipper is not none { continue }
    (flipper, record, position) = first_flipper(reading.number, sighting.copies) else continue
    reading.flipper = flipper
    sighting.sources.push(Source { gap: :flipper(at), record, reading: position })
  }

  sighting
}

fn is_missing(gap: Gap, observation: Observation) -> Bool {
  match gap {
    :species => observation.species is none
    :shell => observation.shell is none
    :flipper(at) => observation.tags[at].flipper is none
  }
}

// Returns the first flipper that any of the copies gives for this number, and where it does.
fn first_flipper(number: Tag, copies: [Record]) -> (Flipper, RecordId, Size)? {
  claim if result is some((flipper, _, _)) {
    any_copy_places(copies, number, flipper)
  } else {
    every flipper: Flipper { not any_copy_places(copies, number, flipper) }
  }

  for other in copies {
    for at, reading in other.observation.tags {
      if reading.number == number and reading.flipper is some(flipper) {
        return (flipper, other.id, at)
      }
    }
  }

  none
}

// The copies supply a species, a length or a tag's flipper if the original has none, and nothing
// else.
pub spec fn only_gaps_are_filled(original: Observation, sighting: Sighting) -> Bool {
  merged = sighting.observation
  merged
      == Observation { ..original, species: merged.species, shell: merged.shell, tags: merged.tags }
    and is_filled_from(
      merged.species,
      original.species,
      sighting.copies.map(other => other.observation.species),
    )
    and is_filled_from(
      merged.shell,
      original.shell,
      sighting.copies.map(other => other.observation.shell),
    )
    and merged.tags.size == original.tags.size
    and every at, reading in original.tags {
      only_flipper_is_filled(merged.tags[at], reading, sighting.copies)
    }
}

spec fn only_flipper_is_filled(merged: Reading, original: Reading, copies: [Record]) -> Bool {
  if original.flipper is not none { return merged == original }
  merged == Reading { ..original, flipper: merged.flipper }
    and if merged.flipper is some(flipper) {
      any_copy_places(copies, original.number, flipper)
    } else {
      every flipper: Flipper { not any_copy_places(copies, original.number, flipper) }
    }
}

spec fn any_copy_places(copies: [Record], number: Tag, flipper: Flipper) -> Bool {
  any other in copies {
    any reading in other.observation.tags {
      reading.number == number and reading.flipper == flipper
    }
  }
}

spec fn is_filled_from<T: Exact>(merged: T?, original: T?, copies: [T?]) -> Bool {
  if original is not none { return merged == original }
  if merged is none {
    every value in copies { value is none }
  } else {
    copies.has(merged)
  }
}
