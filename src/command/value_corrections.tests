// Approvals that correct a night, an activity, a shell, a flipper or an event.
import server/scenarios { Peers, run_command }
import ../fake_projects { FakeProjects }
import ../main { with_projects }
import ../record { Record }
import ../samples { filed, seen }
import ./examples { approving, swapped_back, swapped_once }
import ./printed { histories_in, printed_tables }

with scenarios

test "swapped flippers split a history until both are corrected"
    with Peers = FakeProjects { records: swapped_once() } {
  with_projects(() => {
    for count in 0..2 {
      refused = run_command("A100" + approving(swapped_back[..count])).stdout
      expect histories_in(refused) == ["north/1, north/3", "north/2"]
      expect refused.contains("would have moved to another flipper")
    }

    report = run_command("A100" + approving(swapped_back)).stdout
    expect histories_in(report) == ["north/1, north/2, north/3"] and report.contains("3 nests")
    expect report.contains(" 1095 days") and report.contains(" 12 days")
    expect report.ends_with("""
      Approvals
        - north/2:flipper:A100:FR=FL was followed (Turtle 1).
        - north/2:flipper:B234:FL=FR was followed (Turtle 1).

      """)
  })
}

test "a correction is harmless once the project has mended its record"
    with Peers = FakeProjects { records: swapped_once() } {
  Peers.records[1] = filed("north/2", seen("2019-07-01", "A100:L B234:R"))
  with_projects(() => {
    report = run_command("A100" + approving(swapped_back)).stdout
    expect histories_in(report) == ["north/1, north/2, north/3"]
    expect swapped_back.all(approval => report.contains("- {approval} wasn't used"))
  })
}

fn mistyped_shell() -> List<Record> {
  [
    filed("north/1", seen("2016-07-01", "A100:L", shell: 1000)),
    filed("north/2", seen("2019-07-01", "A100:L", shell: 1405)),
    filed("south/2", seen("2019-07-01", "A100:L", shell: 1045), copy_of: "north/2"),
    filed("north/9", seen("2019-08-01", "K555:L", shell: 990)),
  ]
}

test "a copy supplies a length that was struck out"
    with Peers = FakeProjects { records: mistyped_shell() } {
  with_projects(() => {
    report = run_command("A100 --approve south/2:shell:140.5=none").stdout
    expect histories_in(report) == ["north/1, north/2 = south/2"] and report.contains("2 nests")
    expect printed_tables(report)[0][1].contains("104.5 cm")
      and not report.contains("Contradictions")
  })
}

test "a corrected length isn't corrected again, and is still checked"
    with Peers = FakeProjects { records: mistyped_shell() } {
  with_projects(() => {
    report =
      run_command("A100" + approving(["north/2:shell:140.5=120", "north/2:shell:120=104"])).stdout
    expect printed_tables(report)[1][0].contains("120.0 cm") and report.contains("would have grown")
    expect report.contains("- north/2:shell:140.5=120 was followed (Turtle 2).")
    expect report.contains("- north/2:shell:120=104 wasn't used")
  })
}

test "a correction for a turtle who isn't printed changes nothing in the report"
    with Peers = FakeProjects { records: mistyped_shell() } {
  with_projects(() => {
    arguments = "A100" + each(
      approving(["south/2:shell:140.5=none"]),
      approving(["north/2:shell:140.5=120", "north/2:shell:120=104"]),
    )
    expect run_command("{arguments} --approve north/9:shell:99=98") == run_command(arguments)
    expect Peers.asked.has("south K555")
  })
}

test "a correction that isn't followed is pointed out with the reason, whoever it's for"
    with Peers = FakeProjects { records: mistyped_shell() } {
  with_projects(() => {
    (approval, reason) = each(
      ("north/8:shell:99=98", "north/8 wasn't found"),
      ("east/9:shell:99=98", "east/9 wasn't found"),
      ("north/9:shell:98=97", "no record of that sighting has that value"),
      ("north/9:shell:140.5=97", "no record of that sighting has that value"),
      ("north/2:shell:140.5=97", "a later approval overrides it"),
    )
    run = run_command("Z0" + approving([approval, "south/2:shell:140.5=none"]))
    expect run.exit_code == 0
    expect run.stdout.ends_with("Approvals\n  - {approval} wasn't used: {reason}.\n")
  })
}

test "a copy that only a lookalike finds has its sighting's corrections"
    with Peers = FakeProjects {
      records: [
        filed("north/1", seen("2019-07-02", "A1", shell: 1045)),
        filed("south/1", seen("2019-07-02", "A7", shell: 1405), copy_of: "north/1"),
      ],
    } {
  with_projects(() => {
    approvals: [Text] = ["north/1:night:2019-07-02=2019-07-01", "north/1:shell:140.5=104.5"]
    report = run_command("A1" + approving(approvals)).stdout
    expect report.contains("south/1 is a copy of north/1, but they differ in: tags.")
    expect approvals.all(approval => report.contains("- {approval} was followed (Turtle 1)."))
  })
}

test "a corrected night moves its row, and never makes a copy"
    with Peers = FakeProjects { records: swapped_once() } {
  with_projects(() => {
    moved = run_command("A100 --approve north/1:night:2016-07-01=2019-07-25").stdout
    expect histories_in(moved).has("north/3, north/1") and moved.contains(" 12 days")

    same_night = run_command("A100 --approve north/1:night:2016-07-01=2019-07-13").stdout
    expect histories_in(same_night).has("north/1, north/3")
    expect same_night.contains("north/1 and north/3 give one turtle two nests in a night")
  })
}
