import random { Rng }
import ./drawn { drawn_marks, drawn_records, one_of }
import ./model { approved_visits }
import ./record { Species }
import ./samples { filed, given, seen }
import ./sighting { sightings_of }
import ./verdict { followed_approvals }

// Names each sighting's records, and then the approvals that were refused.
fn settled(records: [Record], approvals: Str) -> Text {
  verdicts = copy_verdicts(records, given(approvals))
  sightings = sightings_of(remarked(records, followed_approvals(verdicts)))
  names = sightings.map(sighting => sighting.record_ids().map(id => "{id}").join("="))
  refused = verdicts.filter(verdict => verdict.outcome == :unused(:species_differ))
  (names + refused.map(verdict => "({verdict.approval})")).join(" ")
}

// Its night is the day of the month.
fn nest(name: Str, day: Int, species: Species? = :green, copy_of: Str? = none) -> Record {
  filed(name, seen("2019-07-{day.zero_pad(2)}", "A1", species: species), copy_of)
}

fn among_greens(approvals: Str) -> Text {
  settled(
    [
      nest("n/1", 1),
      nest("n/2", 1),
      nest("n/3", 3),
      nest("s/1", 4, copy_of: "n/2"),
      nest("s/2", 5, copy_of: "s/1"),
    ],
    approvals,
  )
}

test among_greens {
  ""                               => "n/1=n/2=s/1=s/2 n/3"
  "n/2:not-a-copy"                 => "n/1 n/2=s/1=s/2 n/3"
  "s/1:not-a-copy"                 => "n/1=n/2 n/3 s/1=s/2"
  "s/1:copy-of:n/3"                => "n/1=n/2 n/3=s/1=s/2"
  "n/1:copy-of:n/3"                => "n/2=s/1=s/2 n/3=n/1"
  "s/1:copy-of:n/3 s/1:not-a-copy" => "n/1=n/2 n/3 s/1=s/2"
  "s/1:not-a-copy s/1:copy-of:n/3" => "n/1=n/2 n/3=s/1=s/2"
  "s/1:not-a-copy s/1:copy-of:n/9" => "n/1=n/2=s/1=s/2 n/3"
  "n/2:copy-of:s/1 s/1:not-a-copy" => "n/1 n/3 s/1=n/2=s/2"
}

fn among_species(approvals: Str) -> Text {
  settled(
    [nest("n/u", 1, none), nest("s/g", 2), nest("s/h", 3, :hawksbill), nest("s/v", 4, none)],
    approvals,
  )
}

test among_species {
  "s/h:copy-of:s/g"                                 => "n/u s/g s/h s/v (s/h:copy-of:s/g)"
  "s/g:copy-of:n/u s/h:copy-of:n/u s/v:copy-of:n/u" => "n/u=s/g=s/v s/h (s/h:copy-of:n/u)"
  "s/h:copy-of:n/u s/g:copy-of:n/u"                 => "n/u=s/h s/g s/v (s/g:copy-of:n/u)"
  "s/g:copy-of:s/v s/h:copy-of:n/u s/v:copy-of:n/u" => "n/u=s/h s/v=s/g (s/v:copy-of:n/u)"
  "s/h:copy-of:n/u s/g:copy-of:n/u s/h:not-a-copy"  => "n/u=s/g s/h s/v"
}

test "two marks that a project crossed can be put right, and a refused record keeps its mark" {
  records = [
    nest("n/g", 1),
    nest("n/h", 2, :hawksbill),
    nest("s/g", 1, copy_of: "n/h"),
    nest("s/h", 2, :hawksbill, copy_of: "n/g"),
  ]
  expect settled(records, "s/g:copy-of:n/g s/h:copy-of:n/h") == "n/g=s/g n/h=s/h"
  expect settled(records, "s/g:copy-of:n/g") == "n/g=s/h n/h=s/g (s/g:copy-of:n/g)"
}

test "turning a mark around can't change a sighting's species" {
  records = [nest("n/g", 1), nest("s/h", 1, :hawksbill, copy_of: "n/g")]
  expect settled(records, "n/g:copy-of:s/h s/h:not-a-copy") == "n/g s/h (n/g:copy-of:s/h)"
}

test "copies that are let go can't be matched with another species" {
  records = [
    nest("n/1", 1),
    nest("n/2", 1, copy_of: "east/5"),
    nest("s/1", 2, :hawksbill, copy_of: "east/5"),
    nest("s/2", 2, :hawksbill),
  ]
  expect settled(records, "n/1:not-a-copy") == "n/1=n/2=s/1 s/2 (n/1:not-a-copy)"
}

// Far more of them differ in species than usual.
fn of_any_species(edit rng: Rng) -> List<Record> {
  var records = drawn_records(edit rng)
  for edit record in records {
    choices: [Species?] = [record.observation.species, none, :green, :hawksbill]
    record.observation.species = one_of(edit rng, choices)
  }

  records
}

test "no approvals bring two species together, and the sightings are a plain model's" (seed: u64) {
  var rng = random.new(seed)
  for _ in 0..10 {
    records = of_any_species(edit rng)
    approvals = drawn_marks(edit rng, records)
    before = sightings_of(records)
    after = sightings_of(remarked(records, followed_approvals(copy_verdicts(records, approvals))))
    for green in records.filter(record => record.observation.species == :green) {
      for other in records.filter(record => record.observation.species == :hawksbill) {
        if after.any(one => one.has_record(green.id) and one.has_record(other.id)) {
          expect before.any(one => one.has_record(green.id) and one.has_record(other.id))
        }
      }
    }

    expect after.map(sighting => sighting.record_ids().map(id => "{id}").join(" = ")).sorted()
      == approved_visits(records, approvals).map(visit => visit.names()).sorted()
  }
}
