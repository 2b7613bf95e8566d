import ./correction { corrected }
import ./marks { copy_verdicts, remarked }
import ./samples { filed, given, seen }
import ./sighting { sightings_of }
import ./verdict { followed_approvals }

fn swaps(records: [Record], approvals: Str = "") -> Text {
  approved = given(approvals)
  printed = sightings_of(records).map(sighting => corrected(sighting, approved))
  found = swapped_flippers(printed, Map.of(records, record => (record.id, record)))
  found.flat_map(swap => swap.corrections).map(approval => "{approval}").join(" ")
}

// Each has a year of its own.
fn yearly(tags: Str) -> List<Record> {
  each_year = tags.split(',').list()
  List.filled_by(each_year.size, at => filed("n/{at}", seen("{2010 + at}-07-01", each_year[at])))
}

fn is_first_suspected(tags: Str) -> Bool { swaps(yearly(tags)).starts_with("n/0:") }

test is_first_suspected {
  "A:R B:L, A:L B:R, A:L B:R"   => true
  "A:R B:L, A:L B:R"            => false
  "A:R B:L, A:L B:R, B:R"       => true
  "A:R B:L, A:L B:R, B:R, A:R"  => false
  "A:R B:L, A:L, A:L"           => false
  "A:R B:L, A:L, A:L, A:L"      => true
  "A:R B:L, A:L A:L B:R, A B"   => false
  "A:R B:L C, A:L B:R, A:L B:R" => false
  "A:R B, A:L B:R, A:L B:R"     => false
  "A:R B:R, A:L B:R, A:L B:R"   => false
  "A:R A:L B, A:L B:R, A:L B:R" => false
}

test "a copy has no vote, and nor has another species" {
  var records = yearly("A:R B:L, A:L B:R, A:L B:R")
  records[2].observation.species = none
  expect swaps(records) == "n/0:flipper:A:FR=FL n/0:flipper:B:FL=FR"

  records[2].observation.species = :hawksbill
  expect swaps(records) == ""

  records[2] = filed("n/2", records[1].observation)
  expect swaps(records) == ""
}

test "a swap names each number and flipper as it was written" {
  var records = yearly("A8:L B:L, A3:L B:R, A3:L B:R")
  expect swaps(records, "n/0:A8=A3 n/0:flipper:A8:FL=FR")
    == "n/0:flipper:A8:FL=FL n/0:flipper:B:FL=FR"

  records.push(filed("s/0", seen("2010-07-01", "A8:R B")))
  expect swaps(records, "n/0:A8=A3 n/0:flipper:A8:FL=none")
    == "n/0:flipper:A8:FR=FL n/0:flipper:B:FL=FR"
}

fn late(others: [Record], approvals: Str = "") -> Text {
  records = [filed("n/1", seen("2019-12-31", "A B"))] + others
  approved = given(approvals)
  verdicts = copy_verdicts(records, approved)
  printed = sightings_of(remarked(records, followed_approvals(verdicts)))
    .map(one => corrected(one, approved))
  found = late_copies(printed, Map.of(records, record => (record.id, record)), verdicts)
  found.map(one => "{one.approval()}").join(" ")
}

fn next_morning() -> Record {
  filed("s/7", seen("2020-01-01", "B:R A", beach: "playa norte "))
}

test "only a lone unmarked nest at the other project, a night later, is taken for a copy" {
  expect late([next_morning()]) == "s/7:copy-of:n/1"
  expect late(
    each<List<Record>>(
      [filed("n/7", next_morning().observation)],
      [filed("s/7", next_morning().observation, copy_of: "east/5")],
      [next_morning(), filed("s/8", next_morning().observation)],
      [next_morning(), filed("s/8", seen("2019-12-31", "A B"))],
      [filed("s/7", seen("2020-01-02", "A B"))],
      [filed("s/7", seen("2020-01-01", "A"))],
      [filed("s/7", seen("2020-01-01", "A B", activity: :crawl))],
      [filed("s/7", seen("2020-01-01", "A B", species: none))],
      [filed("s/7", seen("2020-01-01", "A B", beach: "Playa Sur"))],
    )
  ) == ""
}

test "a late copy is judged by what has been approved" {
  expect late([next_morning()], "s/7:not-a-copy") == ""
  expect late([next_morning()], "n/1:not-a-copy") == "s/7:copy-of:n/1"
  expect late([next_morning()], "s/7:night:2020-01-01=2019-12-30") == "n/1:copy-of:s/7"
  expect late([filed("s/7", seen("2020-01-01", "A C"))], "s/7:C=B") == "s/7:copy-of:n/1"
  expect late([filed("s/7", seen("2019-12-30", "A B"), "east/5")], "s/7:not-a-copy")
    == "n/1:copy-of:s/7"
}
