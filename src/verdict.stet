// What became of an approval. The code that follows or refuses one gives its verdict.
import ./approval { Approval }
import ./record { RecordId }
import ./tag { Tag }

pub data Verdict { approval: Approval, outcome: Outcome }

pub type Outcome = followed | unused(Reason)

pub type Reason =
  | overridden        // a later approval is for the same value, or for the same record's mark
  | already_has(Tag)  // each record that has WRITTEN has this MEANT too
  | species_differ    // it would bring different species into one sighting
  // An approval that applies to nothing gets no verdict, and notices.stet gives it one of these.
  | not_found(RecordId)
  | lacks_value
  | lacks_number_or_overridden

pub fn followed_approvals(verdicts: [Verdict]) -> List<Approval> {
  claim every verdict in verdicts {
    if verdict.outcome is :followed { result.has(verdict.approval) }
  }

  claim every approval in result { verdicts.has(Verdict { approval, outcome: :followed }) }

  verdicts.filter(verdict => verdict.outcome is :followed).map(verdict => verdict.approval)
}
