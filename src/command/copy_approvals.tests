// Approvals that settle whether a record is a copy.
import server/scenarios { Peers, run_command }
import ../fake_projects { FakeProjects }
import ../main { with_projects }
import ../record { Record }
import ../samples { filed, seen }
import ./examples { approving, dated_next_morning }
import ./printed { histories_in, printed_tables }

with scenarios

test "an approved copy counts once, even if only its id leads to it" with Peers = FakeProjects {} {
  Peers.records = dated_next_morning(each("A100:L", "K555:L"))
  with_projects(() => {
    report = run_command("A100 --approve south/7:copy-of:north/1").stdout
    expect histories_in(report) == ["north/1 = south/7, north/2"]
    expect report.contains("2 nests") and report.contains(" 12 days")
    expect report.contains("- south/7:copy-of:north/1 was followed (Turtle 1).")
    expect report.contains("south/7 is a copy of north/1, but they differ in: night")
  })
}

test "an approved copy no longer differs once its night is corrected"
    with Peers = FakeProjects { records: dated_next_morning() } {
  with_projects(() => {
    approvals: [Text] = ["south/7:night:2019-07-02=2019-07-01", "south/7:copy-of:north/1"]
    report = run_command("A100" + approving(approvals)).stdout
    expect histories_in(report) == ["north/1 = south/7, north/2"] and not report.contains("differ")
  })
}

test "an approval about a copy that isn't followed is pointed out with the reason"
    with Peers = FakeProjects { records: dated_next_morning(species: :hawksbill) } {
  with_projects(() => {
    (approval, reason) = each(
      ("south/7:copy-of:north/1", "the species differ"),
      ("south/7:copy-of:north/8", "north/8 wasn't found"),
      ("south/8:not-a-copy", "south/8 wasn't found"),
      ("north/2:copy-of:north/1", "a later approval overrides it"),
    )
    report = run_command("A100" + approving([approval, "north/2:not-a-copy"])).stdout
    expect histories_in(report) == ["north/1, north/2", "south/7"]
    expect report.contains("- {approval} wasn't used: {reason}")
  })
}

fn two_turtles_in_a_night() -> List<Record> {
  [
    filed("north/1", seen("2016-07-01", "+A100:L", shell: 900)),
    filed("north/2", seen("2016-07-05", "+A700:L", shell: 1150)),
    filed("north/3", seen("2019-07-01", "A100:L", shell: 900)),
    filed("north/4", seen("2019-07-01", "A100:L", shell: 1150)),
  ]
}

test "a record that isn't a copy can have its number corrected by itself"
    with Peers = FakeProjects { records: two_turtles_in_a_night() } {
  with_projects(() => {
    approvals: List<Text> = ["north/4:A100=A700", "north/4:not-a-copy"]
    report = run_command("A100 A700" + approving(each(approvals, approvals.reversed()))).stdout
    expect histories_in(report) == ["north/1, north/3", "north/2, north/4"]
    expect printed_tables(report)[0][1].contains(" 1095 days")
    expect printed_tables(report)[1][1].contains(" 1091 days")
    expect not report.contains("Contradictions")
  })
}

test "a copy that only a lookalike finds stays with a record that isn't a copy"
    with Peers = FakeProjects { records: two_turtles_in_a_night() } {
  Peers.records.push(filed("south/4", seen("2019-07-01", "A400:L"), copy_of: "north/4"))
  with_projects(() => {
    expect run_command("A100 --approve north/4:not-a-copy").stdout
      .contains("south/4 is a copy of north/4, but they differ in: tags.")
  })
}
