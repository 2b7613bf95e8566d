// Chooses what the report says about the approvals, and in which order.
import ./approval { Approval }
import ./record { RecordId }
import ./tag { Tag }
import ./turtles { Turtles }
import ./verdict { Outcome, Reason, Verdict }

pub type Notice =
  | followed(Approval, turtle: Size)  // it shaped this printed turtle's history
  | kept_out(Approval)                // it kept a sighting out of the report
  | unused(Approval, Reason)

// Those that were followed on the `printed` turtles are in the order of `verdicts`, and the others
// in the order that they were given.
pub fn notices(
  approvals: [Approval],
  verdicts: [Verdict],
  turtles: Turtles,
  printed: Set<Size>,
  night_tags: [Tag],
) -> List<Notice> {
  // Any record that still had one of the numbers in `trail` would have been printed.
  var turtle_with = Map<RecordId, Size>(), trail = Set.of(night_tags)
  for at, sighting in turtles.sightings {
    turtle = turtles.turtle_of(at)
    for id in sighting.record_ids() { turtle_with[id] = turtle }
    if printed.has(turtle) { trail.extend(sighting.numbers_in_any_record()) }
  }

  outcomes = Map.of(verdicts, verdict => (verdict.approval, verdict.outcome))
  var found = List<Notice>()
  for approval, outcome in outcomes {
    turtle = turtle_with[approval.record]
    if outcome is :followed and printed.has(turtle) { found.push(:followed(approval, turtle)) }
  }

  for approval in Set.of(approvals) {
    if approval.change is :number(written, _)
        and trail.has(written)
        and outcomes.get(approval) == :followed
        and not printed.has(turtle_with[approval.record]) {
      found.push(:kept_out(approval))
    }
  }

  for approval in approvals {
    outcome: Outcome = outcomes.get(approval) else :unused(why_no_verdict(approval, turtle_with))
    if outcome is :unused(reason) { found.push(:unused(approval, reason)) }
  }

  found
}

// A number's approval is searched for by its numbers, so its record may exist without being found.
fn why_no_verdict(approval: Approval, turtle_with: Map<RecordId, Size>) -> Reason {
  if approval.change is :number(_, _) { return :lacks_number_or_overridden }
  missing = approval.records().first_where(id => not turtle_with.has(id)) else return :lacks_value
  :not_found(missing)
}
