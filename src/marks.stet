// Follows the user's word on which records are copies, by changing their marks.
import ./approval { Approval }
import ./copies { group_copies, group_possible_copies }
import ./record { Record, RecordId }
import ./verdict { Outcome, Verdict }

// Judges each approval about copies whose records are all among these.
pub fn copy_verdicts(records: [Record], approvals: [Approval]) -> List<Verdict> {
  var position = Map<RecordId, Size>()
  for at, record in records { position[record.id] = at }
  found =
    approvals.filter(one => one.is_about_copies() and one.records().all(id => position.has(id)))
  if found.is_empty() { return [] }

  wanted = last_for_each_record(approvals).filter(one => one.records().all(id => position.has(id)))
  is_wanted = Set.of(wanted)
  var verdicts = found
    .filter(approval => not is_wanted.has(approval))
    .map(approval => Verdict { approval, outcome: :unused(:overridden) })

  // An approval can only affect the records in its own group. Trying each on all of the records
  // would be too slow for a file that covers many seasons.
  var groups = group_possible_copies(records)
  for approval in wanted {
    if approval.change is :copy_of(original) {
      groups.merge(position[original], position[approval.record])
    }
  }

  for group, related in wanted.group_by(approval => groups.group_of[position[approval.record]]) {
    followed = those_to_follow(groups.members[group].map(at => records[at]), related)
    for approval in related {
      outcome: Outcome = if followed.has(approval) { :followed } else { :unused(:species_differ) }
      verdicts.push(Verdict { approval, outcome })
    }
  }

  verdicts
}

fn last_for_each_record(approvals: [Approval]) -> List<Approval> {
  var named = Set<RecordId>(), found = List<Approval>()
  for approval in reverse approvals {
    if approval.is_about_copies() and named.add(approval.record) { found.push(approval) }
  }

  found.reversed()
}

fn those_to_follow(records: [Record], approvals: [Approval]) -> List<Approval> {
  // If a project has crossed two marks, neither can be put right without the other.
  if not would_mix_species(records, approvals) { return copy approvals }

  var followed = List<Approval>()
  for approval in approvals {
    followed.push(approval)
    if would_mix_species(records, followed) { _ = followed.pop() }
  }

  followed
}

// Where a project's own mark has put two species together, that's only held against an approval
// that calls one of those records a copy.
fn would_mix_species(records: [Record], approvals: [Approval]) -> Bool {
  before = group_copies(records).group_of
  after = group_copies(remarked(records, approvals))
  for i, record in records {
    species = record.observation.species else continue
    for j in after.members[after.group_of[i]] {
      if records[j].observation.species is some(other)
          and other != species
          and (before[i] != before[j]
            or approvals.any(one => one.record == record.id and one.change is :copy_of(_))) {
        return true
      }
    }
  }

  false
}

// Only its mark has changed, and that only as an approval asks that names it.
spec fn is_marked_as_approved(before: Record, after: Record, approvals: [Approval]) -> Bool {
  after.id == before.id
    and after.observation == before.observation
    and (after == before or any approval in approvals {
      approval.record == before.id and match approval.change {
        :copy_of(original) => after.copy_of == original
        :not_a_copy => after.copy_of is none and after.is_not_a_copy
        else => false
      }
    })
}

// Returns the records as they're read once these approvals are followed.
pub fn remarked(records: [Record], approvals: [Approval]) -> List<Record> {
  claim result.size == records.size
  claim every at, record in records { is_marked_as_approved(record, result[at], approvals) }

  change_of = Map.of(approvals, approval => (approval.record, approval.change))
  records.map(record => match change_of.get(record.id) {
    some(:copy_of(original)) => Record { ..record, copy_of: original }
    some(:not_a_copy) => Record { ..record, copy_of: none, is_not_a_copy: true }
    else => record
  })
}
