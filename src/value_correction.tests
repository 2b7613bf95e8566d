import ./correction { corrected }
import ./model { row_of }
import ./samples { filed, given, seen }
import ./sighting { sightings_of }

// Returns what the sighting says, and then what its copy does.
fn rows_after(approvals: Str) -> Text {
  records = [
    filed("n/1", seen("2019-07-02", "+A1:L B8:R", species: none, shell: 1405, beach: "N")),
    filed("s/9", seen("2019-07-02", "A1:R B8:R", species: none, shell: 1045, beach: "N"), "n/1"),
  ]
  sighting = corrected(sightings_of(records)[0], given(approvals))
  row_of(sighting.id, sighting.observation)
    + " | "
    + row_of(records[1].id, sighting.copies[0].observation)
}

// The approvals make these replacements in the rows, and change nothing else.
fn expect_only(approvals: Str, changes: [(Text, Text)]) {
  var expected = rows_after("")
  for (before, after) in changes {
    expect expected.contains(before)
    expected = expected.replace(before, after)
  }

  expect rows_after(approvals) == expected
}

expect rows_after("")
  == "n/1 2019-07-02 nest N 140.5 cm A1 FL applied, B8 FR | s/9 2019-07-02 nest N 104.5 cm A1 FR, B8 FR"

test "a correction changes each record that says the value, whichever one it names" {
  record = each("n/1", "s/9")
  expect_only("{record}:night:2019-07-02=2019-07-01", [("07-02", "07-01")])
  expect_only("{record}:activity:nest=crawl", [("nest", "crawl")])
  expect_only("{record}:shell:140.5=104", [("140.5", "104.0")])
  expect_only("{record}:flipper:b-8:FR=RR", [("B8 FR", "B8 RR")])
  expect_only("{record}:flipper:A1:FR=RR", [("A1 FR", "A1 RR")])
  expect_only("{record}:event:A1:applied=seen", [(" applied", "")])
  expect_only("{record}:event:B8:seen=removed", [("B8 FR", "B8 FR removed")])
}

test "a correction of another value or another sighting changes nothing" {
  expect_only("n/1:shell:140.4=104 n/1:flipper:B8:FL=RL n/2:activity:nest=crawl", [])
}

test "a copy supplies what was corrected to none, unless it said the same" {
  expect_only("n/1:shell:140.5=none", [("140.5", "104.5")])
  expect_only("n/1:shell:140.5=none n/1:shell:104.5=99", [("140.5", "99.0"), ("104.5", "99.0")])
  expect_only("n/1:flipper:A1:FL=none", [("A1 FL", "A1 FR")])
  expect_only("n/1:flipper:B8:FR=none", [("B8 FR", "B8")])
}

test "corrections don't chain, and the last for a value wins" {
  expect_only("n/1:shell:140.5=120 n/1:shell:120=104", [("140.5", "120.0")])
  expect_only("n/1:shell:140.5=120 s/9:shell:140.5=104", [("140.5", "104.0")])
  expect_only("n/1:activity:nest=dead n/1:activity:nest=nest", [])
}

test "a correction names a tag by its number as it was written" {
  expect_only("n/1:B8=B3 n/1:flipper:B8:FR=RR", [("B8 FR", "B3 RR")])
  expect_only("n/1:B8=B3 n/1:flipper:B3:FR=RR", [("B8", "B3")])
}
