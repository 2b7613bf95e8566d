// Copies that contradict the record that was used.
import server/scenarios { Peers, run_command }
import ../fake_projects { FakeProjects }
import ../main { with_projects }
import ../record { Observation, Record, Species }
import ../samples { filed, seen }
import ./examples { approving, nests_of_a100 }
import ./printed { histories_in }

with scenarios

// ## Copies that only a lookalike finds

// In each case, only a search for the lookalike A7 finds the last record, which is a mistyped copy.
fn with_a_copy_under_a_lookalike(case: Int) -> List<Record> {
  match case {
    // It could take the place of the other copy, whose species keeps two histories apart.
    0 => [
      filed("south/1", seen("2019-07-01", "A1", species: none)),
      filed("south/2", seen("2022-07-01", "A1")),
      filed("south/3", seen("2019-07-01", "A1", species: :hawksbill), copy_of: "south/1"),
      filed("north/1", seen("2019-07-01", "A7"), copy_of: "south/1"),
    ]
    // It could stand for a third project's record, and take that nest away from her.
    1 => [
      filed("south/1", seen("2019-07-01", "A1"), copy_of: "east/5"),
      filed("north/1", seen("2019-07-01", "A7"), copy_of: "east/5"),
    ]
    // It's the only record to say that this wasn't a green turtle.
    else => [
      filed("south/1", seen("2019-07-01", "A1", species: none)),
      filed("south/2", seen("2022-07-01", "A1")),
      filed("north/1", seen("2019-07-01", "A7", species: :hawksbill), copy_of: "south/1"),
    ]
  }
}

fn up_to_contradictions(report: Str) -> Text { report.cut_text("Contradictions").0.trim_end() }

test "a copy that only a lookalike finds is reported, and changes no history" {
  (case, details) = each((0, "species, tags"), (1, "tags"), (2, "species, tags"))
  records = with_a_copy_under_a_lookalike(case)
  with Peers = FakeProjects { records: copy records[..records.size - 1] } {
    with_projects(() => {
      without = run_command("A1").stdout
      Peers.records = records
      report = run_command("A1").stdout
      expect up_to_contradictions(report) == up_to_contradictions(without)
      expect report.contains(
        "- north/1 is a copy of south/1, but they differ in: {details}. south/1 was used."
      )
    })
  }
}

test "a copy that only a lookalike finds is shown under the record that was used"
    with Peers = FakeProjects {
      records: [
        filed("north/1", seen("2019-07-01", "A100:L", species: none)),
        filed("south/1", seen("2019-07-01", "A700:L", species: :hawksbill), copy_of: "north/1"),
        filed("north/2", seen("2022-07-01", "A100:L")),
      ],
    } {
  with_projects(() => {
    report = run_command("A100").stdout
    expect report.contains("Turtle 1: green turtle, 2 nests, tagged A100\n")
    expect report.ends_with("""
      Contradictions for the projects to review
        - south/1 is a copy of north/1, but they differ in: species, tags. north/1 was used. The species is from north/2.
            north/1  2019-07-01  nest  Playa Norte               A100 FL
            south/1  2019-07-01  nest  Playa Norte  hawksbill    A700 FL

      """)
  })
}

// ## Values that a copy supplied

test "the record that was used has what its copies supplied, and a copy has only its own words"
    with Peers = FakeProjects {
      records: [
        filed("north/1", seen("2019-07-01", "A1 +B8:R", shell: 900)),
        filed("south/1", seen("2019-07-01", "A1:L B8", species: none, shell: 1150), "north/1"),
      ],
    } {
  with_projects(() => {
    expect run_command("A1 --approve north/1:B8=B3").stdout.ends_with("""
      differ in: shell. north/1 was used.
            north/1  2019-07-01  nest  Playa Norte  green turtle  90.0 cm   A1 FL, B3 FR applied
            south/1  2019-07-01  nest  Playa Norte                115.0 cm  A1 FL, B3

      """)
  })
}

fn copy_lines_in(report: Str) -> List<Text> {
  report.lines().filter(line => line.contains(" is a copy of ")).map(line => "{line.trim()}")
}

// They're north/1, and then its marked copies south/1, south/2 and so on.
fn with_copies(versions: [Observation]) -> List<Record> {
  List.filled_by(versions.size, at => if at == 0 {
    filed("north/1", versions[0])
  } else {
    filed("south/{at}", versions[at], copy_of: "north/1")
  })
}

test "a species that a copy supplied is said to be from that copy" with Peers = FakeProjects {} {
  species: [Species?] = [none, :hawksbill, :green]
  Peers.records = with_copies(species.map(one => seen("2019-07-01", "A100:L", species: one)))
  with_projects(() => {
    expect copy_lines_in(run_command("A100").stdout) == [
      "- south/2 is a copy of north/1, but they differ in: species. north/1 was used. "
        + "The species is from south/1.",
    ]
  })
}

test "a shell and a flipper are said to be from the copy that supplied them, and only then"
    with Peers = FakeProjects {} {
  (own, approvals, sources) = each(
    (
      seen("2019-07-01", "A100"),
      "",
      " The shell is from south/1. The flipper of A100 is from south/1.",
    ),
    (seen("2019-07-01", "A100:L", shell: 1000), "", ""),
    (
      seen("2019-07-01", "A100:L", shell: 1400),
      "--approve north/1:shell:140=none",
      " The shell is from south/1.",
    ),
  )
  Peers.records = with_copies([
    own,
    seen("2019-07-01", "A100:L", shell: 1000),
    seen("2019-07-01", "A100:R", shell: 1200),
  ])
  with_projects(() => {
    expect copy_lines_in(run_command("A100 {approvals}").stdout) == [
      "- south/2 is a copy of north/1, but they differ in: shell, tags. north/1 was used.{sources}",
    ]
  })
}

// south/1 comes first and has that flipper too, but it wrote another number.
test "a flipper goes by its approved number, and is from a copy that wrote the same one"
    with Peers = FakeProjects {} {
  tags: [Str] = ["A100 B8", "A100 B3:R", "A100 B8:R", "A100 B8:L"]
  Peers.records = with_copies(tags.map(one => seen("2019-07-01", one)))
  with_projects(() => {
    expect copy_lines_in(run_command("A100 --approve north/1:B8=B3").stdout) == [
      "- south/3 is a copy of north/1, but they differ in: tags. north/1 was used. "
        + "The flipper of B3 is from south/2.",
    ]
  })
}

test "a species from her other sightings is from the record that gave it to the earliest"
    with Peers = FakeProjects {} {
  (species, source) = each((some(Species.green), "north/2"), (none, "south/2"))
  Peers.records = [
    filed("north/1", seen("2019-07-01", "A100:L", species: none)),
    filed("south/1", seen("2019-07-01", "A700:L", species: :hawksbill), copy_of: "north/1"),
    filed("north/0", seen("2025-07-01", "A100:L")),
    filed("north/2", seen("2022-07-01", "A100:L", species: species)),
    filed("south/2", seen("2022-07-01", "A100:L"), copy_of: "north/2"),
  ]
  with_projects(() => {
    expect copy_lines_in(run_command("A100").stdout) == [
      "- south/1 is a copy of north/1, but they differ in: species, tags. north/1 was used. "
        + "The species is from {source}.",
    ]
  })
}

test "a copy that only a lookalike finds is told of what its own sighting's copies supplied"
    with Peers = FakeProjects {} {
  Peers.records = with_copies([
    seen("2019-07-01", "A100:L", species: none),
    seen("2019-07-01", "A100:L", shell: 1000),
    seen("2019-07-01", "A700:R", species: :hawksbill, shell: 1200),
  ]) + nests_of_a100([("north/2", "2016-07-01")])
  with_projects(() => {
    expect copy_lines_in(run_command("A100").stdout) == [
      "- south/2 is a copy of north/1, but they differ in: species, shell, tags. north/1 was used. "
        + "The species is from south/1. The shell is from south/1.",
    ]
  })
}

test "a copy that only a lookalike finds is set against its sighting as that was corrected"
    with Peers = FakeProjects {} {
  Peers.records = with_copies([
    seen("2019-07-02", "A100:L", shell: 1400),
    seen("2019-07-02", "A100:L", shell: 1040),
    seen("2019-07-02", "A700:L", shell: 1200),
  ])
  with_projects(() => {
    approvals: [Text] = ["north/1:shell:140=none", "north/1:night:2019-07-02=2019-07-01"]
    report = run_command("A100" + approving(approvals)).stdout
    expect histories_in(report) == ["north/1 = south/1"]
    expect report.ends_with("""
      Approvals
        - north/1:night:2019-07-02=2019-07-01 was followed (Turtle 1).
        - north/1:shell:140=none was followed (Turtle 1).

      Contradictions for the projects to review
        - south/2 is a copy of north/1, but they differ in: shell, tags. north/1 was used. The shell is from south/1.
            north/1  2019-07-01  nest  Playa Norte  green turtle  104.0 cm  A100 FL
            south/2  2019-07-01  nest  Playa Norte  green turtle  120.0 cm  A700 FL

      """)
  })
}
