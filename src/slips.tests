import ./approval { parse_approvals }
import ./correction { corrected }
import ./samples { filed, seen }
import ./sighting { sightings_of }

fn swaps(records: [Record], approvals: Str = "") -> Text {
  approved = parse_approvals(approvals.replace(" ", "\n"))
  printed = sightings_of(records).map(sighting => corrected(sighting, approved))
  found = swapped_flippers(printed, Map.of(records, record => (record.id, record)))
  found.flat_map(swap => swap.corrections).map(approval => "{approval}").join(" ")
}

// Each has a year of its own.
fn yearly(tags: Str) -> List<Record> {
  each_year = tags.split(',').list()
  List.filled_by(each_year.size, at => filed("n/{at}", seen("{2010 + at}-07-01", each_year[at])))
}

fn is_first_suspected(tags: Str) -> Bool { swaps(yearly(tags)).starts_with("n/0:") }

test is_first_suspected {
  "A:R B:L, A:L B:R, A:L B:R"   => true
  "A:R B:L, A:L B:R"            => false
  "A:R B:L, A:L B:R, B:R"       => true
  "A:R B:L, A:L B:R, B:R, A:R"  => false
  "A:R B:L, A:L, A:L"           => false
  "A:R B:L, A:L, A:L, A:L"      => true
  "A:R B:L, A:L A:L B:R, A B"   => false
  "A:R B:L C, A:L B:R, A:L B:R" => false
  "A:R B, A:L B:R, A:L B:R"     => false
  "A:R B:R, A:L B:R, A:L B:R"   => false
  "A:R A:L B, A:L B:R, A:L B:R" => false
}

test "a copy has no vote, and nor has another species" {
  var records = yearly("A:R B:L, A:L B:R, A:L B:R")
  records[2].observation.species = none
  expect swaps(records) == "n/0:flipper:A:FR=FL n/0:flipper:B:FL=FR"

  records[2].observation.species = :hawksbill
  expect swaps(records) == ""

  records[2] = filed("n/2", records[1].observation)
  expect swaps(records) == ""
}

test "a swap names each number and flipper as it was written" {
  var records = yearly("A8:L B:L, A3:L B:R, A3:L B:R")
  expect swaps(records, "n/0:A8=A3 n/0:flipper:A8:FL=FR")
    == "n/0:flipper:A8:FL=FL n/0:flipper:B:FL=FR"

  records.push(filed("s/0", seen("2010-07-01", "A8:R B")))
  expect swaps(records, "n/0:A8=A3 n/0:flipper:A8:FL=none")
    == "n/0:flipper:A8:FR=FL n/0:flipper:B:FL=FR"
}
