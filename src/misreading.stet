// Suggests numbers that were probably misread. It only reads the turtles, and can't join them.
import ./approval { Approval }
import ./conflict { conflict_between, species_agree }
import ./number_correction { with_numbers_corrected }
import ./history { History, history_of, wearers_by_number }
import ./record { RecordId }
import ./sighting { Sighting }
import ./tag { Tag, lookalikes }
import ./turtles { Turtles, holders_by_number, lists_every_holder }

// `turtle` has the record now, and `wearer` has the number that was meant.
pub data Suggestion {
  record: RecordId,
  written: Tag,
  meant: Tag,
  turtle: Size,
  wearer: Size,
  effect: Effect,
  is_backed: Bool,   // another number on the record is the wearer's too
  is_certain: Bool,  // accepting it is sure to have that effect
}

pub fn Suggestion.approval(self) -> Approval {
  Approval { record: @record, change: :number(@written, @meant) }
}

pub type Effect = explains_stray_number | joins_histories | moves_record

// Another sighting that could be of her species has this number, and another of this sighting's.
spec fn is_confirmed(number: Tag, sighting: Sighting, sightings: [Sighting]) -> Bool {
  any other in sightings {
    other.id != sighting.id
      and species_agree(sighting.observation, other.observation)
      and other.observation.has_number(number)
      and any reading in sighting.observation.tags {
        reading.number != number and other.observation.has_number(reading.number)
      }
  }
}

spec fn is_open_to_doubt(suggestion: Suggestion, sightings: [Sighting]) -> Bool {
  any sighting in sightings {
    sighting.id == suggestion.record and not is_confirmed(suggestion.written, sighting, sightings)
  }
}

// Returns the likely misreadings that would change the history of one of the reached turtles.
pub fn suggestions(turtles: Turtles, reached: [Size]) -> List<Suggestion> {
  // **Numbers that were read together aren't called misread,** whichever turtle has the other
  // sighting.
  claim every one in result { is_open_to_doubt(one, turtles.sightings) }

  wearers = wearers_by_number(turtles)
  everything = List<Size>.filled_by(turtles.sightings.size, at => at)
  holders = holders_by_number(turtles.sightings, everything)
  is_reached = Set.of(reached)
  histories = List<History>.filled_by(turtles.sightings.size, turtle => history_of(turtles, turtle))
  var found = List<Suggestion>()
  for turtle, history in histories {
    invariant every one in found { is_open_to_doubt(one, turtles.sightings) }

    for at, sighting in history.sightings {
      invariant every one in found { is_open_to_doubt(one, turtles.sightings) }

      possible = suggestions_for(histories, wearers, turtle, at)
        .filter(one => not was_read_with_another(one.written, sighting, turtles.sightings, holders))
      prove every one in possible { is_open_to_doubt(one, turtles.sightings) }
      found += likeliest(possible)
        .filter(one => is_reached.has(turtle) or is_reached.has(one.wearer))
    }
  }

  found
}

// Two numbers that were read together twice are seldom misread. Some other slip may have kept the
// two sightings apart, so this looks at every turtle that has the number.
fn was_read_with_another(
  number: Tag,
  sighting: Sighting,
  sightings: [Sighting],
  holders: Map<Tag, List<Size>>,
) -> Bool {
  proved require lists_every_holder(holders, sightings)
  claim result == is_confirmed(number, sighting, sightings)

  others = sighting.observation.numbers().filter(other => other != number)
  holders[number].any(at => {
    witness = sightings[at]
    witness.id != sighting.id
      and not sighting.observation.is_of_another_species(witness.observation)
      and others.any(other => witness.observation.has_number(other))
  })
}

// Once a record's other number agrees with one suggestion, the rest are coincidences.
fn likeliest(all: [Suggestion]) -> List<Suggestion> {
  is_any_backed = all.any(one => one.is_backed)
  all.filter(one => one.is_backed == is_any_backed)
}

// Returns each way that one slip could explain the sighting at this position in a turtle's history.
fn suggestions_for(
  histories: [History],
  wearers: Map<Tag, List<Size>>,
  turtle: Size,
  at: Size,
) -> List<Suggestion> {
  claim every one in result { one.record == histories[turtle].sightings[at].id }

  history = histories[turtle]
  sighting = history.sightings[at]

  // Tags are issued in series, so most numbers have real lookalikes on similar turtles. A record is
  // only suspected if it has a number that was read on her no other time.
  strays = sighting.observation.numbers().filter(number => history.readings_of(number).size == 1)
  if strays.is_empty() { return [] }

  var found = List<Suggestion>()
  for reading in sighting.observation.tags {
    if is_approved_on(sighting, reading.number) { continue }

    for meant in lookalikes(reading.number) {
      if sighting.observation.has_number(meant) { continue }
      approval = Approval { record: sighting.id, change: :number(reading.number, meant) }
      for wearer in wearers.get(meant) else continue {
        if reading.event is :applied and not lacks_its_tagging(histories[wearer], meant) {
          continue
        }

        backing = other_numbers_on(histories[wearer], sighting, reading.number)
        effect: Effect = if strays.has(reading.number) {
          if wearer == turtle { :explains_stray_number } else { :joins_histories }
        } else if wearer != turtle and backing.any(number => strays.has(number)) {
          :moves_record
        } else {
          continue
        }

        as_meant = with_numbers_corrected(sighting, [approval])
        if would_fit(as_meant, effect, history, histories[wearer]) {
          found.push(Suggestion {
            record: sighting.id,
            written: reading.number,
            meant,
            turtle,
            wearer,
            effect,
            is_backed: not backing.is_empty(),
            is_certain: not is_contested(as_meant, effect, histories, wearers, turtle, wearer),
          })
        }
      }
    }
  }

  found
}

// An approval that's unused because its record already has MEANT counts too, since changing that
// number would set it loose.
fn is_approved_on(sighting: Sighting, number: Tag) -> Bool {
  sighting.verdicts.any(verdict => verdict.approval.change is :number(_, meant) and meant == number)
}

// Returns the sighting's numbers, apart from the suspect, that this history has on other nights.
fn other_numbers_on(history: History, sighting: Sighting, suspect: Tag) -> List<Tag> {
  sighting.observation.numbers().filter(
    number => number != suspect
      and history.sightings.any(
        other => other.id != sighting.id and other.observation.has_number(number)
      )
  )
}

// A new tag is read from a clean strip, and many are never seen again. So it's only suspected of
// being a number that has been read more than once, and that nobody is known to have applied.
fn lacks_its_tagging(history: History, number: Tag) -> Bool {
  readings = history.readings_of(number)
  readings.size > 1 and readings.all(reading => reading.event is not :applied)
}

// Returns whether the history that the correction would make could be one animal's.
fn would_fit(sighting: Sighting, effect: Effect, own: History, wearers: History) -> Bool {
  rest = own.sightings.filter(other => other.id != sighting.id)
  match effect {
    :explains_stray_number => could_join([sighting], rest)
    :joins_histories =>
      could_join([sighting], rest) and could_join(rest + [sighting], wearers.sightings)
    :moves_record => could_join([sighting], wearers.sightings)
  }
}

// Returns whether the history that the correction would make shares a number with a sighting
// outside it. Linking may then give some of it to that sighting's turtle.
fn is_contested(
  sighting: Sighting,
  effect: Effect,
  histories: [History],
  wearers: Map<Tag, List<Size>>,
  turtle: Size,
  wearer: Size,
) -> Bool {
  rest = histories[turtle].sightings
    .filter(other => other.id != sighting.id)
    .flat_map(other => other.observation.numbers())
  var numbers = sighting.observation.numbers()
  if wearer != turtle { numbers += histories[wearer].numbers() }
  if effect is not :moves_record {
    numbers += rest
  } else if numbers.any(number => rest.has(number)) {
    return true
  }

  numbers.any(number => wearers[number].any(other => other != turtle and other != wearer))
}

fn could_join(first: [Sighting], second: [Sighting]) -> Bool {
  positions = List<Size>.filled_by(first.size + second.size, at => at)
  conflict_between(first + second, positions[..first.size], positions[first.size..]) is none
}

// What the patrol may have meant by one of the night's numbers, and who wears that.
pub data Guess { written: Tag, meant: Tag, wearer: Size }

// Returns guesses for each of the night's numbers that no living turtle is known to wear.
pub fn guesses(turtles: Turtles, night_tags: [Tag]) -> List<Guess> {
  wearers = wearers_by_number(turtles)
  var found = List<Guess>()
  for written in night_tags {
    if not still_wearing(turtles, wearers, written).is_empty() { continue }
    for meant in lookalikes(written) {
      found += still_wearing(turtles, wearers, meant)
        .map(wearer => Guess { written, meant, wearer })
    }
  }

  found
}

fn still_wearing(turtles: Turtles, wearers: Map<Tag, List<Size>>, number: Tag) -> List<Size> {
  ever = wearers.get(number) else return []
  ever.filter(turtle => history_of(turtles, turtle).absence(number) is none)
}
