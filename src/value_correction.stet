// Corrects a sighting's night, activity, shell, flippers and events, as the user has approved.
import time { Date }
import ./approval { Approval, Change }
import ./record { Activity, Flipper, Millimeters, Observation, Reading, Record, TagEvent }
import ./sighting { Sighting }
import ./sources { filled_in, only_gaps_are_filled }
import ./tag { Tag }
import ./verdict { Outcome, Verdict }

// ## The code

// Something that a record says, and that a correction can name.
type Value =
  | night(Date)
  | activity(Activity)
  | shell(Millimeters?)
  | flipper(Tag, Flipper?)
  | event(Tag, TagEvent)

// Returns none if the change isn't a correction.
fn written_value(change: Change) -> Value? {
  match change {
    :night(written, _) => :night(written)
    :activity(written, _) => :activity(written)
    :shell(written, _) => :shell(written)
    :flipper(tag, written, _) => :flipper(tag, written)
    :event(tag, written, _) => :event(tag, written)
    :number(_, _) | :copy_of(_) | :not_a_copy => none
  }
}

// The sighting must still have its numbers as they were written.
pub fn with_values_corrected(sighting: Sighting, approvals: [Approval]) -> Sighting {
  spec naming_it = approvals.filter(approval => sighting.has_record(approval.record))
  claim result.id == sighting.id and result.copies.size == sighting.copies.size
  claim any standing: Observation {
    is_corrected(sighting.observation, standing, naming_it)
      and only_gaps_are_filled(standing, result)
  }

  claim every at, other in sighting.copies {
    result.copies[at].id == other.id
      and is_corrected(other.observation, result.copies[at].observation, naming_it)
  }

  own = sighting.own_approvals(approvals)
  copies = sighting.copies.map(other => Record {
    ..other,
    observation: corrected_observation(other.observation, own),
  })

  observation = corrected_observation(sighting.observation, own)
  filled_in(Sighting { ..sighting, observation, copies })
}

pub fn corrected_observation(observation: Observation, approvals: [Approval]) -> Observation {
  claim is_corrected(observation, result, approvals)

  night = correction_of(:night(observation.night), approvals)?.change
  activity = correction_of(:activity(observation.activity), approvals)?.change
  shell = correction_of(:shell(observation.shell), approvals)?.change
  Observation {
    ..observation,
    night: if night is some(:night(_, meant)) { meant } else { observation.night },
    activity: if activity is some(:activity(_, meant)) { meant } else { observation.activity },
    shell: if shell is some(:shell(_, meant)) { meant } else { observation.shell },
    tags: observation.tags.map(reading => corrected_reading(reading, approvals)),
  }
}

fn corrected_reading(reading: Reading, approvals: [Approval]) -> Reading {
  claim is_corrected_reading(reading, result, approvals)

  flipper = correction_of(:flipper(reading.number, reading.flipper), approvals)?.change
  event = correction_of(:event(reading.number, reading.event), approvals)?.change
  Reading {
    number: reading.number,
    flipper: if flipper is some(:flipper(_, _, meant)) { meant } else { reading.flipper },
    event: if event is some(:event(_, _, meant)) { meant } else { reading.event },
  }
}

// Judges each correction of a value that one of the sighting's records has, as it was written.
pub fn value_verdicts(sighting: Sighting, approvals: [Approval]) -> List<Verdict> {
  own = sighting.own_approvals(approvals)
  verdicts_on_observation(sighting.observation, own)
    + sighting.copies.flat_map(other => verdicts_on_observation(other.observation, own))
}

pub fn verdicts_on_observation(observation: Observation, approvals: [Approval]) -> List<Verdict> {
  var verdicts = List<Verdict>()
  for value in values_of(observation) {
    last = correction_of(value, approvals) else continue
    for approval in approvals {
      if written_value(approval.change) != value { continue }
      outcome: Outcome = if approval == last { :followed } else { :unused(:overridden) }
      verdicts.push(Verdict { approval, outcome })
    }
  }

  verdicts
}

fn values_of(observation: Observation) -> List<Value> {
  values: List<Value> = [
    :night(observation.night),
    :activity(observation.activity),
    :shell(observation.shell),
  ]
  values
    + observation.tags.map(reading => Value.flipper(reading.number, reading.flipper))
    + observation.tags.map(reading => Value.event(reading.number, reading.event))
}

// The last one wins, so that a user can change their mind by adding a line.
fn correction_of(value: Value, approvals: [Approval]) -> Approval? {
  approvals.last_where(approval => written_value(approval.change) == value)
}

// ## What the user is promised

spec fn is_corrected(before: Observation, after: Observation, approvals: [Approval]) -> Bool {
  after.beach == before.beach
    and after.species == before.species
    and is_as_approved(:night(before.night), :night(after.night), approvals)
    and is_as_approved(:activity(before.activity), :activity(after.activity), approvals)
    and is_as_approved(:shell(before.shell), :shell(after.shell), approvals)
    and after.tags.size == before.tags.size
    and every at, reading in before.tags {
      is_corrected_reading(reading, after.tags[at], approvals)
    }
}

spec fn is_corrected_reading(before: Reading, after: Reading, approvals: [Approval]) -> Bool {
  tag = before.number
  after.number == tag
    and is_as_approved(:flipper(tag, before.flipper), :flipper(tag, after.flipper), approvals)
    and is_as_approved(:event(tag, before.event), :event(tag, after.event), approvals)
}

spec fn is_as_approved(written: Value, now: Value, approvals: [Approval]) -> Bool {
  opaque

  // **No change without approval,** which has to name both values.
  (now == written or is_approved(written, now, approvals))
    // **No approval is ignored,** unless another one for the same value is followed.
    and every meant: Value {
      if is_approved(written, meant, approvals) { is_approved(written, now, approvals) }
    }
}

spec fn is_approved(written: Value, meant: Value, approvals: [Approval]) -> Bool {
  any approval in approvals { asks(approval.change, written, meant) }
}

spec fn asks(change: Change, written: Value, meant: Value) -> Bool {
  match change {
    :night(a, b) => written == :night(a) and meant == :night(b)
    :activity(a, b) => written == :activity(a) and meant == :activity(b)
    :shell(a, b) => written == :shell(a) and meant == :shell(b)
    :flipper(tag, a, b) => written == :flipper(tag, a) and meant == :flipper(tag, b)
    :event(tag, a, b) => written == :event(tag, a) and meant == :event(tag, b)
    :number(_, _) | :copy_of(_) | :not_a_copy => false
  }
}
