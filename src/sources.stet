// Fills in what an original leaves out from its copies, and notes which copy supplied each value,
// so that the right project is asked about it.
import ./record { Flipper, Observation, Reading, Record, RecordId }
import ./sighting { Sighting }
import ./tag { Tag }

// These name a copy only for a value that it supplied.
pub data Sources {
  species: RecordId? = none,
  shell: RecordId? = none,
  flippers: Map<Size, ReadingId> = Map(),  // by the position of the sighting's own reading
}

// One entry among a record's tags.
pub data ReadingId { record: RecordId, at: Size }

// What only a copy knows still has to be checked, or a hawksbill could pass for a green turtle.
// It's done again after corrections, since one may strike a value out. Any other keeps its source.
pub fn filled_in(take sighting: Sighting) -> Sighting {
  claim result.id == (old sighting).id and result.copies == (old sighting).copies
  claim only_gaps_are_filled((old sighting).observation, result)

  if sighting.observation.species is none {
    supplier: read Record? =
      sighting.copies.first_where(other => other.observation.species is not none)
    sighting.observation.species = supplier?.observation.species
    sighting.sources.species = supplier?.id
  }

  if sighting.observation.shell is none {
    supplier: read Record? =
      sighting.copies.first_where(other => other.observation.shell is not none)
    sighting.observation.shell = supplier?.observation.shell
    sighting.sources.shell = supplier?.id
  }

  for at, edit reading in sighting.observation.tags {
    invariant every done in 0..at {
      only_flipper_is_filled(
        sighting.observation.tags[done],
        (old sighting).observation.tags[done],
        sighting.copies,
      )
    }

    if reading.flipper is not none { continue }
    if first_flipper(reading.number, sighting.copies) is some((flipper, source)) {
      reading.flipper = flipper
      sighting.sources.flippers[at] = source
    } else {
      _ = sighting.sources.flippers.swap_remove(at)
    }
  }

  sighting
}

// Returns the first flipper that any of the copies gives for this number, and where it does.
fn first_flipper(number: Tag, copies: [Record]) -> (Flipper, ReadingId)? {
  claim if result is some((flipper, _)) {
    any_copy_places(copies, number, flipper)
  } else {
    every flipper: Flipper { not any_copy_places(copies, number, flipper) }
  }

  for other in copies {
    for at, reading in other.observation.tags {
      if reading.number == number and reading.flipper is some(flipper) {
        return (flipper, ReadingId { record: other.id, at })
      }
    }
  }

  none
}

// The copies supply a species, a length or a tag's flipper if the original has none, and nothing
// else.
pub spec fn only_gaps_are_filled(original: Observation, sighting: Sighting) -> Bool {
  merged = sighting.observation
  merged
      == Observation { ..original, species: merged.species, shell: merged.shell, tags: merged.tags }
    and is_filled_from(
      merged.species,
      original.species,
      sighting.copies.map(other => other.observation.species),
    )
    and is_filled_from(
      merged.shell,
      original.shell,
      sighting.copies.map(other => other.observation.shell),
    )
    and merged.tags.size == original.tags.size
    and every at, reading in original.tags {
      only_flipper_is_filled(merged.tags[at], reading, sighting.copies)
    }
}

spec fn only_flipper_is_filled(merged: Reading, original: Reading, copies: [Record]) -> Bool {
  if original.flipper is not none { return merged == original }
  merged == Reading { ..original, flipper: merged.flipper }
    and if merged.flipper is some(flipper) {
      any_copy_places(copies, original.number, flipper)
    } else {
      every flipper: Flipper { not any_copy_places(copies, original.number, flipper) }
    }
}

spec fn any_copy_places(copies: [Record], number: Tag, flipper: Flipper) -> Bool {
  any other in copies {
    any reading in other.observation.tags {
      reading.number == number and reading.flipper == flipper
    }
  }
}

spec fn is_filled_from<T: Exact>(merged: T?, original: T?, copies: [T?]) -> Bool {
  if original is not none { return merged == original }
  if merged is none {
    every value in copies { value is none }
  } else {
    copies.has(merged)
  }
}
