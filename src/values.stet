// Corrects a sighting's night, activity, shell, flippers and events, as the user has approved.
import time { Date }
import ./approval { Approval, Change }
import ./record { Activity, Flipper, Millimeters, Observation, Reading, Record, TagEvent }
import ./sighting { Sighting, filled_in }
import ./tag { Tag }

// Something that a record says, and that a correction can name.
pub type Value =
  | night(Date)
  | activity(Activity)
  | shell(Millimeters?)
  | flipper(Tag, Flipper?)
  | event(Tag, TagEvent)

// Returns none if the change isn't a correction.
pub fn written_value(change: Change) -> Value? {
  match change {
    :night(written, _) => :night(written)
    :activity(written, _) => :activity(written)
    :shell(written, _) => :shell(written)
    :flipper(tag, written, _) => :flipper(tag, written)
    :event(tag, written, _) => :event(tag, written)
    :number(_, _) | :copy_of(_) | :not_a_copy => none
  }
}

// The sighting must still have its numbers as they were written.
pub fn with_values_corrected(sighting: Sighting, approvals: [Approval]) -> Sighting {
  own = approvals.filter(approval => sighting.has_record(approval.record))
  copies =
    sighting.copies.map(other => Record { ..other, observation: mended(other.observation, own) })

  said = values_of(sighting.observation)
    + sighting.copies.flat_map(other => values_of(other.observation))
  Sighting {
    id: sighting.id,
    observation: filled_in(mended(sighting.observation, own), copies),
    copies,
    approved: Set.of(said).keys().filter_map(value => correction_of(value, own)),
  }
}

fn values_of(observation: Observation) -> List<Value> {
  values: List<Value> = [
    :night(observation.night),
    :activity(observation.activity),
    :shell(observation.shell),
  ]
  values
    + observation.tags.map(reading => Value.flipper(reading.number, reading.flipper))
    + observation.tags.map(reading => Value.event(reading.number, reading.event))
}

fn mended(observation: Observation, approvals: [Approval]) -> Observation {
  night = correction_of(:night(observation.night), approvals)?.change
  activity = correction_of(:activity(observation.activity), approvals)?.change
  shell = correction_of(:shell(observation.shell), approvals)?.change
  Observation {
    ..observation,
    night: if night is some(:night(_, meant)) { meant } else { observation.night },
    activity: if activity is some(:activity(_, meant)) { meant } else { observation.activity },
    shell: if shell is some(:shell(_, meant)) { meant } else { observation.shell },
    tags: observation.tags.map(reading => mended_reading(reading, approvals)),
  }
}

fn mended_reading(reading: Reading, approvals: [Approval]) -> Reading {
  flipper = correction_of(:flipper(reading.number, reading.flipper), approvals)?.change
  event = correction_of(:event(reading.number, reading.event), approvals)?.change
  Reading {
    number: reading.number,
    flipper: if flipper is some(:flipper(_, _, meant)) { meant } else { reading.flipper },
    event: if event is some(:event(_, _, meant)) { meant } else { reading.event },
  }
}

// The last one wins, so that a user can change their mind by adding a line.
fn correction_of(value: Value, approvals: [Approval]) -> Approval? {
  approvals.last_where(approval => written_value(approval.change) == value)
}
