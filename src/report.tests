import ./samples { date, filed, numbered, seen }
import ./turtles { link }

fn report_on_a1(observations: [Observation]) -> Text {
  turtles = link(numbered(observations))
  findings = Findings {
    night_tags: ["A1"],
    approvals: [],
    records: Map.of(turtles.sightings, one => (one.id, filed("{one.id}", one.observation))),
    nearby: Nearby { turtles },
    turtles,
    unreadable: [],
  }

  report(findings, today: date("2027-03-01"))
}

test "each refusal is put in words" {
  (other, words) = each(
    (seen("2022-07-01", "A1", shell: 900), "the shell would have shrunk by over 5.0 cm"),
    (seen("2022-07-01", "A1", shell: 1200), "grown by over 5.0 cm plus 2.0 cm a year"),
    (seen("2022-07-01", "+A1"), "A1 would have been on her before it was applied"),
    (seen("2018-07-01", "-A1"), "A1 would have been on her after it was removed"),
    (seen("2021-07-02", "A1"), "she would have nested twice in under 7 days"),
    (seen("2021-07-01", "A1", beach: "Playa Sur"), "nested on two beaches in one night"),
    (seen("2018-07-01", "A1", activity: :dead), "come ashore after she was found dead"),
  )
  expect report_on_a1([seen("2021-07-01", "A1", shell: 1000), other]).contains("{words}:\n")
}

test "a refused link comes with the misreading that would explain it" {
  text = report_on_a1([
    seen("2018-07-01", "A1:L B3:R"),
    seen("2021-07-01", "A1:L B8:R"),
    seen("2024-07-01", "A1:L B3:R"),
  ])
  expect text.contains("B3 would have come back to the front right flipper")
  expect text.contains("""
      - B8 on north/1 may be B3, which would join Turtle 2 to Turtle 1.
          Another tag on that record agrees.
    """)
}

test "a suggestion says what it would do" {
  first = seen("2018-07-01", "+A1:L +B3:R")
  expect report_on_a1([first, seen("2021-07-01", "A1:L B8:R")])
    .contains("B8 on north/1 may be B3, which Turtle 1 also carries.")
  expect report_on_a1([first, seen("2019-07-01", "+A7:L +C5:R"), seen("2021-07-01", "A1:L C5:R")])
    .contains("A1 on north/2 may be A7, which would move that record from Turtle 1 to Turtle 2.")
}

test "a poor record is still printed" {
  text = report_on_a1([seen("2021-07-01", "A1 A1", species: none)])
  expect text.contains("Turtle 1: species unknown, 1 nest, tagged A1\n")
  expect text.contains("- north/0 has A1 more than once.\n")
}

// Once A8 is taken as A3, the link goes to the turtle that was seen with A3 first.
test "a suggestion doesn't promise one turtle when accepting it would give her to another" {
  text = report_on_a1([
    seen("2014-07-01", "A3", species: :hawksbill),
    seen("2018-07-01", "A3 A1"),
    seen("2021-07-01", "A8", species: none),
  ])
  expect text.contains("""
    (last seen 2021-07-01) to Turtle 1.
          Another turtle shares a number with her, so it may turn out otherwise.
          To accept: --approve north/2:A8=A3
    """)
}
