// Approvals that correct a misread number.
import server/scenarios { Peers, run_command, write_file }
import ../fake_projects { FakeProjects }
import ../main { with_projects }
import ../record { Record }
import ../samples { filed, seen }
import ./examples { approving, misread, mistyped_copy, nests_of_a100, stranger }
import ./printed { approvals_in, histories_in, offered_in, printed_tables }

with scenarios

test "an approval joins two histories, from whichever end the search starts"
    with Peers = FakeProjects { records: misread() } {
  with_projects(() => {
    write_file("approved", "north/1:B284=B234  # checked against the photo\n")
    option = each("--approve north/1:B284=B234", "--approvals approved")
    run = run_command("{each("A100", "D900")} {option}")
    expect run.exit_code == 0 and run.stdout.contains("3 nests, tagged A100, B234, C700, D900\n")
    expect run.stdout.contains("- B284 on north/1 was taken as B234 (Turtle 1).")
    expect not run.stdout.contains("Likely misreadings")
  })
}

test "an approval on the command line overrides the file's"
    with Peers = FakeProjects { records: misread() } {
  with_projects(() => {
    write_file("approved", "north/1:B284=B234\n")
    report = run_command("D900 --approve north/1:B284=B285 --approvals approved").stdout
    expect report.contains("2 nests, tagged C700, B285, D900\n")
    expect report.contains("north/1:B284=B234 wasn't used")
  })
}

fn two_species() -> List<Record> {
  [misread()[0], filed("north/1", seen("2022-07-03", "B284:R", species: :hawksbill))]
}

test "not even an approval merges two species"
    with Peers = FakeProjects { records: two_species() } {
  with_projects(() => {
    report = run_command("A100 --approve north/1:B284=B234").stdout
    expect report.contains("Turtles 1 and 2 share B234, but they're of different species")
  })
}

test "an approval that matches no record is pointed out, and one for another turtle is silent"
    with Peers = FakeProjects { records: misread() } {
  with_projects(() => {
    report = run_command("Z0 --approve north/1:B284=B234 --approve north/2:B284=B234").stdout
    expect report.contains("north/2:B284=B234 wasn't used") and not report.contains("north/1")
  })
}

test "an approval that takes one of the night's numbers off a record is listed"
    with Peers = FakeProjects {} {
  Peers.records = nests_of_a100([("north/2", "2019-07-01"), ("north/1", "2016-07-01")])
  with_projects(() => {
    line = "- A100 on north/2 was taken as Q555 (not printed)."
    report = run_command("A100 --approve north/2:A100=Q555").stdout
    expect histories_in(report) == ["north/1"] and approvals_in(report) == [line]

    Peers.records.truncate(1)
    expect run_command("A100 --approve north/2:A100=Q555").stdout
      == "Tonight's tags\n  A100  no sightings\n\nApprovals\n  {line}\n"
  })
}

test "an approval that takes a printed number off a record is listed, and a stranger's isn't"
    with Peers = FakeProjects {
      records: [
        filed("north/1", seen("2016-07-01", "A100:L B200:R")),
        filed("north/2", seen("2019-07-01", "B200:R")),
        filed("north/9", seen("2019-07-01", "C300:L")),
      ],
    } {
  with_projects(() => {
    report = run_command("A100" + approving(["north/2:B200=Q555", "north/9:C300=C800"])).stdout
    expect histories_in(report) == ["north/1"]
    expect approvals_in(report) == ["- B200 on north/2 was taken as Q555 (not printed)."]
  })
}

// K555 is only on her overruled copy, and B200 is no longer hers once it's corrected.
test "approvals for turtles that aren't printed come after the others that were followed, as given"
    with Peers = FakeProjects {
      records: [
        filed("north/1", seen("2016-07-01", "A100:L B200:R")),
        filed("south/1", seen("2016-07-01", "K555:L"), copy_of: "north/1"),
        filed("north/2", seen("2019-07-01", "A100:L")),
        filed("north/3", seen("2022-07-01", "K555:L")),
        filed("north/4", seen("2025-07-01", "B200:R")),
      ],
    } {
  with_projects(() => {
    approvals: [Text] = [
      "north/8:shell:99=98",
      "north/3:K555=Q3",
      "north/4:B200=Q4",
      "north/2:A100=Q2",
      "north/2:A100=Q2",
      "north/1:B200=Q1",
    ]
    expect approvals_in(run_command("A100" + approving(approvals)).stdout) == [
      "- B200 on north/1 was taken as Q1 (Turtle 1).",
      "- K555 on north/3 was taken as Q3 (not printed).",
      "- A100 on north/2 was taken as Q2 (not printed).",
      "- north/8:shell:99=98 wasn't used: north/8 wasn't found.",
    ]
  })
}

test "an approval that corrects only a copy isn't said to be unused"
    with Peers = FakeProjects { records: mistyped_copy() } {
  with_projects(() => {
    report = run_command("A1 --approve south/1:Q5=A1").stdout
    expect report.contains("- Q5 on south/1 was taken as A1 (Turtle 1).")
    expect not report.contains("wasn't used") and not report.contains("differ")
  })
}

// ## Records that their project has mended

// She was given A101 and A102, and the sheet was one off.
const one_off = "+A102:L +A103:R"
const one_off_approvals: List<Text> = ["north/1:A102=A101", "north/1:A103=A102"]

fn tagged_and_seen(tagged: Str = "+A101:L +A102:R", later: Str = "A101:L A102:R") -> List<Record> {
  [filed("north/1", seen("2016-07-01", tagged)), filed("north/2", seen("2019-07-01", later))]
}

test "approvals that corrected a record don't spoil it once its project has mended it too"
    with Peers = FakeProjects { records: tagged_and_seen(one_off) } {
  with_projects(() => {
    arguments = "A101" + approving(one_off_approvals)
    before = run_command(arguments).stdout
    expect approvals_in(before) == [
      "- A102 on north/1 was taken as A101 (Turtle 1).",
      "- A103 on north/1 was taken as A102 (Turtle 1).",
    ]

    Peers.records = tagged_and_seen()
    after = run_command(arguments).stdout
    expect histories_in(after) == ["north/1, north/2"] and after.contains(" 1095 days")
    expect printed_tables(after) == printed_tables(before) and not after.contains("Contradictions")
    expect approvals_in(after) == [
      "- north/1:A102=A101 wasn't used: that record already has A101.",
      "- north/1:A103=A102 wasn't used: that record lacks the number, or a later approval overrides it.",
    ]
  })
}

test "a copy that wasn't mended with its original is still corrected"
    with Peers = FakeProjects { records: tagged_and_seen() } {
  with_projects(() => {
    (mark, said) = each((some("north/1"), ""), (none, " --approve south/1:copy-of:north/1"))
    Peers.records.push(filed("south/1", seen("2016-07-01", one_off), copy_of: mark))
    report = run_command("A101" + approving(one_off_approvals) + said).stdout
    expect histories_in(report) == ["north/1 = south/1, north/2"]
    expect report.contains(" A101 FL applied, A102 FR applied ")
    expect not report.contains("Contradictions") and not report.contains("wasn't used")
    expect approvals_in(report)[..2] == [
      "- A102 on north/1 was taken as A101 (Turtle 1).",
      "- A103 on north/1 was taken as A102 (Turtle 1).",
    ]
  })
}

// To accept north/1:A101=A107 would free A101, and the old approval would then take A102 away.
test "a number that was approved isn't questioned again once its record is mended"
    with Peers = FakeProjects {
      records: [tagged_and_seen("A101:L A102:R")[0], stranger("A107:L")],
    } {
  with_projects(() => {
    expect offered_in(run_command("A101").stdout) == [approving(["north/1:A101=A107"])]
    expect offered_in(run_command("A101" + approving(one_off_approvals)).stdout).is_empty()
  })
}

test "two numbers are never exchanged, whether or not their record was mended"
    with Peers = FakeProjects {} {
  with_projects(() => {
    (later, turtles) = each(("A101:L A102:R", 1), ("A102:L A101:R", 2))
    Peers.records = tagged_and_seen(later: later)
    report = run_command("A101" + approving(["north/2:A102=A101", "north/2:A101=A102"])).stdout
    expect histories_in(report).size == turtles
    expect approvals_in(report) == [
      "- north/2:A102=A101 wasn't used: that record already has A101.",
      "- north/2:A101=A102 wasn't used: that record already has A102.",
    ]

    // Correcting the flippers has the effect that was wanted, before the mend and after it.
    flippers = approving(["north/2:flipper:A102:FL=FR", "north/2:flipper:A101:FR=FL"])
    expect histories_in(run_command("A101{flippers}").stdout) == ["north/1, north/2"]
  })
}
