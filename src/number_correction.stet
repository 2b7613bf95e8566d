// Corrects misread numbers, as the user has approved. This is the only code that changes a number,
// and it knows nothing of suggestions.
//
// The claims of `with_numbers_corrected` and `a_mend_is_final` are promises to the user, and so is
// the first of `number_verdicts`. Every other claim here is only a step in proving those.
import ./approval { Approval }
import ./record { Observation, Reading, Record }
import ./sighting { Sighting }
import ./tag { Tag }
import ./verdict { Outcome, Verdict, followed_approvals }

// ## The code

pub fn with_numbers_corrected(sighting: Sighting, approvals: [Approval]) -> Sighting {
  spec followed = followed_approvals(number_verdicts(sighting, approvals))
  claim result.id == sighting.id and result.copies.size == sighting.copies.size
  claim is_corrected(sighting.observation, result.observation, sighting, approvals, followed)
  claim every at, other in sighting.copies {
    result.copies[at].id == other.id
      and is_corrected(
        other.observation,
        result.copies[at].observation,
        sighting,
        approvals,
        followed,
      )
  }

  own = sighting.own_approvals(approvals)
  spec verdicts = number_verdicts(sighting, approvals)
  proof corrects(sighting.observation, sighting, approvals, own, verdicts)
  prove every other in sighting.copies {
    is_corrected(
      other.observation,
      renumbered(other.observation, own),
      sighting,
      approvals,
      followed,
    )
  }

  Sighting {
    ..sighting,
    observation: renumbered(sighting.observation, own),
    copies: sighting.copies.map(other => Record {
      ..other,
      observation: renumbered(other.observation, own),
    }),
  }
}

// Judges the last approval for each number that one of the sighting's records has, as it was
// written. It's followed if it changes any of them.
pub fn number_verdicts(sighting: Sighting, approvals: [Approval]) -> List<Verdict> {
  // **No verdict is made up.**
  claim every verdict in result {
    approvals.has(verdict.approval)
      and sighting.has_record(verdict.approval.record)
      and verdict.approval.change is :number(written, _)
      and sighting.mentions(written)
  }

  claim lists_each_change(result, sighting.observation, sighting.own_approvals(approvals))
  claim every other in sighting.copies {
    lists_each_change(result, other.observation, sighting.own_approvals(approvals))
  }

  own = sighting.own_approvals(approvals)
  changed = numbers_to_change(sighting.observation, own)
    + sighting.copies.flat_map(other => numbers_to_change(other.observation, own))
  verdicts_on_numbers(sighting.numbers_in_any_record(), changed, own)
}

fn verdicts_on_numbers(numbers: [Tag], changed: [Tag], approvals: [Approval]) -> List<Verdict> {
  claim every verdict in result {
    approvals.has(verdict.approval)
      and verdict.approval.change is :number(written, _)
      and numbers.has(written)
  }

  claim every number in numbers {
    if changed.has(number) and approval_of(number, approvals) is some(approval) {
      result.has(Verdict { approval, outcome: :followed })
    }
  }

  Set.of(numbers).keys().filter_map(number => verdict_on(number, changed, approvals))
}

fn verdict_on(number: Tag, changed: [Tag], approvals: [Approval]) -> Verdict? {
  meant = try meant_by(number, approvals)
  outcome: Outcome = if changed.has(number) { :followed } else { :unused(:already_has(meant)) }
  Verdict { approval: try approval_of(number, approvals), outcome }
}

fn renumbered(observation: Observation, approvals: [Approval]) -> Observation {
  claim is_renumbered(observation, result, approvals)
  claim every at, reading in observation.tags {
    (result.tags[at].number != reading.number)
      == numbers_to_change(observation, approvals).has(reading.number)
  }

  changed = numbers_to_change(observation, approvals)
  tags = observation.tags.map(reading => Reading {
    ..reading,
    number: if changed.has(reading.number) and meant_by(reading.number, approvals) is some(meant) {
      meant
    } else {
      reading.number
    },
  })

  Observation { ..observation, tags }
}

// A record that already has MEANT may have been mended, so an approval waits until another has
// changed that number. Those that run in a circle wait for each other, and are never followed.
fn numbers_to_change(observation: Observation, approvals: [Approval]) -> List<Tag> {
  claim every number: Tag {
    result.has(number) == is_free_to_change(number, observation, approvals, result)
  }

  claim begins_with_a_new_number(result, observation, approvals)

  var changed = List<Tag>()
  loop {
    invariant every number in changed { is_free_to_change(number, observation, approvals, changed) }
    invariant begins_with_a_new_number(changed, observation, approvals)

    next = observation.tags.first_where(
      reading => meant_by(reading.number, approvals) is some(meant)
        and not changed.has(reading.number)
        and (changed.has(meant) or not observation.has_number(meant))
    ) else return changed
    changed.push(next.number)
  }
}

fn meant_by(number: Tag, approvals: [Approval]) -> Tag? {
  if approval_of(number, approvals)?.change is some(:number(_, meant)) { meant } else { none }
}

// The last one wins, so that a user can change their mind by adding a line.
fn approval_of(number: Tag, approvals: [Approval]) -> Approval? {
  approvals.last_where(approval => approval.change is :number(written, _) and written == number)
}

// ## What the user is promised

// One of the sighting's records has been corrected, by the approvals in `followed`.
spec fn is_corrected(
  before: Observation,
  after: Observation,
  sighting: Sighting,
  approvals: [Approval],
  followed: [Approval],
) -> Bool {
  after == Observation { ..before, tags: after.tags }
    and after.tags.size == before.tags.size
    and every at, reading in before.tags {
      (written, meant) = (reading.number, after.tags[at].number)
      after.tags[at] == Reading { ..reading, number: meant }
        // **No change without approval,** which has to name this sighting and both numbers.
        and (meant == written or is_approved(approvals, sighting, written, meant))
        // **No change in secret.** The user is told of those that were followed.
        and (meant == written or is_approved(followed, sighting, written, meant))
        // **No number is doubled** that the record already has, and keeps.
        and (meant == written or not keeps(meant, before, after))
        // **No approval is ignored,** unless another one for the same reading is followed, or one
        // of them asks for a number that the record keeps.
        and every approval in approvals {
          if approval.change is :number(_, asked)
              and is_approved(approvals, sighting, written, asked) {
            is_approved(approvals, sighting, written, meant) or any kept in before.tags {
              keeps(kept.number, before, after)
                and is_approved(approvals, sighting, written, kept.number)
            }
          }
        }
    }
}

spec fn is_approved(approvals: [Approval], sighting: Sighting, written: Tag, meant: Tag) -> Bool {
  any approval in approvals {
    approval.change == :number(written, meant)
      and (approval.record == sighting.id
        or any other in sighting.copies { approval.record == other.id })
  }
}

spec fn keeps(number: Tag, before: Observation, after: Observation) -> Bool {
  any at, reading in before.tags {
    reading.number == number and after.tags.get(at)?.number == number
  }
}

// **A mend is final.** Once a record has the numbers that its approvals gave it, they don't change
// it again. That can't be said if it gained a number that has an approval of its own, since it then
// looks like a record that was never mended.
pub proof fn a_mend_is_final(written: Observation, mended: Observation, approvals: [Approval]) {
  claim if have_same_numbers(renumbered(written, approvals), mended)
      and every reading in mended.tags {
        written.has_number(reading.number) or approval_of(reading.number, approvals) is none
      } {
    renumbered(mended, approvals) == mended
  } by {
    // Each approval that still applies finds its MEANT there, so none can go first.
    prove every reading in mended.tags {
      if meant_by(reading.number, approvals) is some(meant) { mended.has_number(meant) }
    }
  }
}

spec fn have_same_numbers(a: Observation, b: Observation) -> Bool {
  every number: Tag { a.has_number(number) == b.has_number(number) }
}

// ## Steps of the proof

proof fn corrects(
  record: Observation,
  sighting: Sighting,
  approvals: [Approval],
  own: [Approval],
  verdicts: [Verdict],
) {
  require is_read_from(own, approvals, sighting), lists_each_change(verdicts, record, own)
  require every approval in own { sighting.has_record(approval.record) }
  claim is_corrected(
    record,
    renumbered(record, own),
    sighting,
    approvals,
    followed_approvals(verdicts),
  )
}

// `own` gives a meaning to just those numbers that have an approval for this sighting.
spec fn is_read_from(own: [Approval], approvals: [Approval], sighting: Sighting) -> Bool {
  every written: Tag {
    if meant_by(written, own) is some(meant) {
      is_approved(approvals, sighting, written, meant)
    } else {
      every meant: Tag { not is_approved(approvals, sighting, written, meant) }
    }
  }
}

spec fn lists_each_change(verdicts: [Verdict], record: Observation, approvals: [Approval]) -> Bool {
  every number in numbers_to_change(record, approvals) {
    approval_of(number, approvals) is some(approval)
      and verdicts.has(Verdict { approval, outcome: :followed })
  }
}

spec fn is_renumbered(before: Observation, after: Observation, approvals: [Approval]) -> Bool {
  after == Observation { ..before, tags: after.tags }
    and after.tags.size == before.tags.size
    and every at, reading in before.tags {
      now = after.tags[at].number
      after.tags[at] == Reading { ..reading, number: now }
        and if meant_by(reading.number, approvals) is some(meant)
            and not keeps(meant, before, after) {
              now == meant
            } else {
              now == reading.number
            }
    }
}

spec fn is_free_to_change(
  number: Tag,
  observation: Observation,
  approvals: [Approval],
  changed: [Tag],
) -> Bool {
  observation.has_number(number)
    and meant_by(number, approvals) is some(meant)
    and meant != number
    and (changed.has(meant) or not observation.has_number(meant))
}

// So nothing changes on a record that already has each MEANT.
spec fn begins_with_a_new_number(
  changed: [Tag],
  observation: Observation,
  approvals: [Approval],
) -> Bool {
  changed.size == 0
    or (meant_by(changed[0], approvals) is some(meant) and not observation.has_number(meant))
}
