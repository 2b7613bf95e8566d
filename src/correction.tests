import ./approval { parse_approvals }
import ./samples { filed, seen }
import ./sighting { sightings_of }

// Returns the numbers of north/1 and then of its copy, south/9.
fn numbers_after(approvals: Str) -> Text {
  observation = seen("2022-07-03", "A1:L B8:R")
  records = [filed("north/1", observation), filed("south/9", observation, copy_of: "north/1")]
  corrected(sightings_of(records)[0], parse_approvals(approvals)).numbers_in_any_record().join(" ")
}

test numbers_after {
  ""                             => "A1 B8 A1 B8"
  "north/1:B8=B3"                => "A1 B3 A1 B3"
  "south/9:B8=B3"                => "A1 B3 A1 B3"
  "south/1:B8=B3"                => "A1 B8 A1 B8"
  "north/1:B6=B3"                => "A1 B8 A1 B8"
  "north/1:B8=B3\nnorth/1:B8=B6" => "A1 B6 A1 B6"
  "north/1:B8=B3\nnorth/1:B3=B5" => "A1 B3 A1 B3"
  "north/1:B8=A1\nnorth/1:A1=B8" => "B8 A1 B8 A1"
}
