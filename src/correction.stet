// Applies the user's approvals. This is the only code that changes a number, and it knows nothing
// of suggestions.
import ./approval { Approval }
import ./record { Observation, Reading, Record, RecordId }
import ./sighting { Sighting }
import ./tag { Tag }
import ./values { with_values_corrected }

// A file may have thousands of approvals, so each sighting is only given its own, in their order.
pub fn all_corrected(sightings: [Sighting], approvals: [Approval]) -> List<Sighting> {
  claim result.size == sightings.size
  claim every at, sighting in sightings { has_same_records(result[at], sighting) }

  var positions = Map<RecordId, List<Size>>()
  for at, approval in approvals { positions.get_or_insert(approval.record, []).push(at) }
  sightings.map(sighting => {
    own = sighting.record_ids().flat_map(id => positions.get(id) else []).sorted()
    corrected(sighting, own.map(at => approvals[at]))
  })
}

spec fn has_same_records(after: Sighting, before: Sighting) -> Bool {
  (every id: RecordId { after.has_record(id) == before.has_record(id) })
    and if before.names_each_record_once() { after.names_each_record_once() }
}

// The values go first, since their corrections name each tag by its number as it was written.
pub fn corrected(sighting: Sighting, approvals: [Approval]) -> Sighting {
  claim has_same_records(result, sighting)

  mended = with_values_corrected(sighting, approvals)
  finished = with_numbers_corrected(mended, approvals)
  Sighting { ..finished, approved: finished.approved + mended.approved }
}

spec fn is_approved(approvals: [Approval], sighting: Sighting, written: Tag, meant: Tag) -> Bool {
  any approval in approvals {
    approval.change == :number(written, meant)
      and (approval.record == sighting.id
        or any other in sighting.copies { approval.record == other.id })
  }
}

// One of the sighting's records has been corrected, by the approvals in `followed`.
spec fn is_corrected(
  before: Observation,
  after: Observation,
  sighting: Sighting,
  approvals: [Approval],
  followed: [Approval],
) -> Bool {
  after == Observation { ..before, tags: after.tags }
    and after.tags.size == before.tags.size
    and every at, reading in before.tags {
      (written, meant) = (reading.number, after.tags[at].number)
      after.tags[at] == Reading { ..reading, number: meant }
        // **No change without approval,** which has to name this sighting and both numbers.
        and (meant == written or is_approved(approvals, sighting, written, meant))
        // **No change in secret.** The user is told of those that were followed.
        and (meant == written or is_approved(followed, sighting, written, meant))
        // **No approval is ignored,** unless another one for the same reading is followed.
        and every approval in approvals {
          if approval.change is :number(_, asked)
              and is_approved(approvals, sighting, written, asked) {
            is_approved(approvals, sighting, written, meant)
          }
        }
    }
}

pub fn with_numbers_corrected(sighting: Sighting, approvals: [Approval]) -> Sighting {
  claim result.id == sighting.id and result.copies.size == sighting.copies.size
  claim is_corrected(sighting.observation, result.observation, sighting, approvals, result.approved)
  claim every at, other in sighting.copies {
    result.copies[at].id == other.id
      and is_corrected(
        other.observation,
        result.copies[at].observation,
        sighting,
        approvals,
        result.approved,
      )
  }

  claim every approval in result.approved {
    approvals.has(approval)
      and sighting.has_record(approval.record)
      and approval.change is :number(written, _)
      and sighting.mentions(written)
  }

  own = approvals.filter(approval => sighting.has_record(approval.record))
  Sighting {
    id: sighting.id,
    observation: renumbered(sighting.observation, own),
    copies: sighting.copies.map(other => Record {
      ..other,
      observation: renumbered(other.observation, own),
    }),
    approved: approvals_followed(sighting, own),
  }
}

fn approvals_followed(sighting: Sighting, approvals: [Approval]) -> List<Approval> {
  claim every approval in result {
    approvals.has(approval)
      and approval.change is :number(written, _)
      and sighting.mentions(written)
  }

  claim every number: Tag {
    if sighting.mentions(number) and approval_of(number, approvals) is some(approval) {
      result.has(approval)
    }
  }

  numbers = Set.of(sighting.numbers_in_any_record()).keys()
  numbers.filter_map(number => approval_of(number, approvals))
}

// **A mend is final.** Once a record has the numbers that its approvals gave it, they don't change
// it again. That can't be said if it gained a number that has an approval of its own, since it then
// looks like a record that was never mended.
pub proof fn a_mend_is_final(written: Observation, mended: Observation, approvals: [Approval]) {
  claim if mended.numbers() == renumbered(written, approvals).numbers()
      and every reading in mended.tags {
        written.has_number(reading.number) or approval_of(reading.number, approvals) is none
      } {
    renumbered(mended, approvals) == mended
  }
}

fn renumbered(observation: Observation, approvals: [Approval]) -> Observation {
  tags = observation.tags.map(reading => Reading {
    ..reading,
    number: if approval_of(reading.number, approvals)?.change is some(:number(_, meant)) {
      meant
    } else {
      reading.number
    },
  })

  Observation { ..observation, tags }
}

// The last one wins, so that a user can change their mind by adding a line.
fn approval_of(number: Tag, approvals: [Approval]) -> Approval? {
  approvals.last_where(approval => approval.change is :number(written, _) and written == number)
}
