// Suggests numbers that were probably misread. It only reads the turtles, and can't join them.
import ./approval { Approval }
import ./conflict { conflict_between }
import ./correction { corrected }
import ./history { History, history_of, wearers_by_number }
import ./record { Reading }
import ./sighting { Sighting }
import ./tag { Tag, lookalikes }
import ./turtles { Turtles }

// If it's approved, the record's `turtle` and the `wearer` of the meant number are one. They may
// be already.
pub data Suggestion { approval: Approval, turtle: Size, wearer: Size }

// Returns the misreadings that would join one of the reached turtles to another, or explain a stray
// number of hers.
pub fn suggestions(turtles: Turtles, reached: [Size]) -> List<Suggestion> {
  wearers = wearers_by_number(turtles)
  is_reached = Set.of(reached)
  var found = List<Suggestion>()
  for turtle in 0..turtles.groups.members.size {
    history = history_of(turtles, turtle)
    for (at, reading) in unconfirmed_readings(history) {
      sighting = history.sightings[at]
      for meant in lookalikes(reading.number) {
        if sighting.observation.has_number(meant) { continue }
        approval = Approval { record: sighting.id, written: reading.number, meant }
        for wearer in wearers.get(meant) else continue {
          if not is_reached.has(turtle) and not is_reached.has(wearer) { continue }
          wearers_history = history_of(turtles, wearer)
          if reading.event is :applied and not lacks_its_tagging(wearers_history, meant) {
            continue
          }

          others = if wearer == turtle { [] } else { wearers_history.sightings }
          if would_fit(history, at, approval, others) {
            found.push(Suggestion { approval, turtle, wearer })
          }
        }
      }
    }
  }

  found
}

// Tags are issued in series, so most numbers have real lookalikes on similar turtles. A number is
// only suspected if it was read on her just once, and the user hasn't vouched for it.
fn unconfirmed_readings(history: History) -> List<(Size, Reading)> {
  var found = List<(Size, Reading)>()
  for at, sighting in history.sightings {
    for reading in sighting.observation.tags {
      is_vouched_for = sighting.approved.any(approval => approval.meant == reading.number)
      if not is_vouched_for and history.readings_of(reading.number).size == 1 {
        found.push((at, reading))
      }
    }
  }

  found
}

// A new tag is read from a clean strip, and many are never seen again. So it's only suspected of
// being a number that has been read more than once, and that nobody is known to have applied.
fn lacks_its_tagging(history: History, number: Tag) -> Bool {
  readings = history.readings_of(number)
  readings.size > 1 and readings.all(reading => reading.event is not :applied)
}

// Returns whether the history, corrected at one sighting, could be one animal with the others.
fn would_fit(history: History, at: Size, approval: Approval, others: [Sighting]) -> Bool {
  var together = history.sightings + others
  together[at] = corrected(together[at], [approval])
  positions = List<Size>.filled_by(together.size, position => position)
  own = positions[..history.sightings.size]
  conflict_between(together, [at], own.filter(position => position != at)) is none
    and conflict_between(together, own, positions[own.size..]) is none
}

// What the patrol may have meant by one of the night's numbers, and who wears that.
pub data Guess { written: Tag, meant: Tag, wearer: Size }

// Returns guesses for each of the night's numbers that no living turtle is known to wear.
pub fn guesses(turtles: Turtles, night_tags: [Tag]) -> List<Guess> {
  wearers = wearers_by_number(turtles)
  var found = List<Guess>()
  for written in night_tags {
    if not still_wearing(turtles, wearers, written).is_empty() { continue }
    for meant in lookalikes(written) {
      found += still_wearing(turtles, wearers, meant)
        .map(wearer => Guess { written, meant, wearer })
    }
  }

  found
}

fn still_wearing(turtles: Turtles, wearers: Map<Tag, List<Size>>, number: Tag) -> List<Size> {
  ever = wearers.get(number) else return []
  ever.filter(turtle => history_of(turtles, turtle).absence(number) is none)
}
