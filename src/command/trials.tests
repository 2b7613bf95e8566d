// The setup that the command's tests on drawn input share.
import random { Rng }
import server/scenarios { CommandResult, Peers, run_command }
import ../approval { Approval }
import ../drawn {
  drawn_approvals, drawn_records, drawn_versions, numbers, one_of, over_the_year, with_slips,
}
import ../fake_projects { FakeProjects }
import ../main { with_projects }
import ../model { Visit, approved_visits, closure }
import ../record { Record }
import ./examples { approving }

with scenarios, Peers = FakeProjects {}

// The projects' records, and what the patrol types.
pub data Trial { records: List<Record>, approvals: List<Approval>, night_tags: List<Text> }

pub type Records = ordinary | of_one_sighting | with_slips | with_slips_over_the_year
pub type NightTags = one_or_two | three | all | one_and(Text)

// Draws each trial, gives its records to the fake projects, and passes it to `check`, which may
// draw more.
pub fn each_trial(
  seed: u64,
  count: Int,
  kind: Records,
  tags: NightTags,
  check: fn(Trial, edit Rng),
) {
  var rng = random.new(seed)
  with_projects(() => {
    for _ in 0..count {
      records = records_of_kind(edit rng, kind)
      approvals = drawn_approvals(edit rng, records)
      Peers.records = records
      Peers.asked = []
      night_tags = drawn_night_tags(edit rng, tags)
      check(Trial { records, approvals, night_tags }, edit rng)
    }
  })
}

fn records_of_kind(edit rng: Rng, kind: Records) -> List<Record> {
  match kind {
    :ordinary => drawn_records(edit rng)
    :of_one_sighting => drawn_versions(edit rng)
    :with_slips => with_slips(edit rng, drawn_records(edit rng))
    :with_slips_over_the_year => over_the_year(edit rng, records_of_kind(edit rng, :with_slips))
  }
}

fn drawn_night_tags(edit rng: Rng, tags: NightTags) -> List<Text> {
  match tags {
    :one_or_two => List<Text>.filled_by(1 + rng.below(2), _ => one_of(edit rng, numbers))
    :three => List<Text>.filled_by(3, _ => one_of(edit rng, numbers))
    :all => numbers.map(number => "{number}")
    :one_and(other) => ["{one_of(edit rng, numbers)}", other]
  }
}

// Each of the further arguments comes after a space.
pub fn Trial.run(self, more: Str = "") -> CommandResult {
  run_command(@night_tags.join(" ") + approving(@approvals.map(one => "{one}")) + more)
}

// Returns the records that the model's search finds.
pub fn Trial.found(self) -> List<Record> { closure(@records, @night_tags, @approvals) }

// Returns the model's visits among those records, as approved.
pub fn Trial.visits(self) -> List<Visit> { approved_visits(@found(), @approvals) }
