// Applies the user's approvals. This is the only code that changes a number, and it knows nothing
// of suggestions.
import ./approval { Approval }
import ./record { Observation, Reading, Record }
import ./sighting { Sighting }
import ./tag { Tag }

spec fn is_approved(approvals: [Approval], sighting: Sighting, written: Tag, meant: Tag) -> Bool {
  any approval in approvals {
    approval.written == written
      and approval.meant == meant
      and (approval.record == sighting.id
        or any other in sighting.copies { approval.record == other.id })
  }
}

pub fn corrected(sighting: Sighting, approvals: [Approval]) -> Sighting {
  claim result.id == sighting.id and result.copies.size == sighting.copies.size
  claim every at, other in sighting.copies { result.copies[at].id == other.id }
  claim result.observation == Observation { ..sighting.observation, tags: result.observation.tags }
  claim result.observation.tags.size == sighting.observation.tags.size

  // **No change without approval,** which has to name this record and both numbers.
  claim every at, before in sighting.observation.tags {
    after = result.observation.tags[at]
    after == Reading { ..before, number: after.number }
      and (after.number == before.number
        or is_approved(approvals, sighting, before.number, after.number))
  }

  // **No approval is ignored,** unless another one for the same reading is followed.
  claim every at, before in sighting.observation.tags {
    every approval in approvals {
      if is_approved(approvals, sighting, before.number, approval.meant) {
        is_approved(approvals, sighting, before.number, result.observation.tags[at].number)
      }
    }
  }

  own = approvals.filter(approval => sighting.has_record(approval.record))
  Sighting {
    id: sighting.id,
    observation: renumbered(sighting.observation, own),
    copies: sighting.copies.map(other => Record {
      ..other,
      observation: renumbered(other.observation, own),
    }),
    approved: sighting.observation.tags.filter_map(reading => approval_of(reading.number, own)),
  }
}

fn renumbered(observation: Observation, approvals: [Approval]) -> Observation {
  tags = observation.tags.map(reading => Reading {
    ..reading,
    number: approval_of(reading.number, approvals)?.meant else reading.number,
  })

  Observation { ..observation, tags }
}

// The last one wins, so that a user can change their mind by adding a line.
fn approval_of(number: Tag, approvals: [Approval]) -> Approval? {
  approvals.last_where(approval => approval.written == number)
}
