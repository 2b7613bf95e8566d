// Whole reports, as they're printed.
import server/scenarios { Peers, run_command }
import ../fake_projects { FakeProjects }
import ../main { with_projects }
import ../record { Record }
import ../samples { filed, seen }
import ./examples { approving, wanderer }
import ./printed { histories_in }

with scenarios

const wanderer_report: [u8] = embed "../../test/expected/wanderer.txt"

test "each turtle is printed once, with the intervals between her nests"
    with Peers = FakeProjects { records: wanderer() } {
  with_projects(() => {
    run = run_command("D4 X8 C3 Z0")
    expect run.exit_code == 0 and run.stderr == "" and run.stdout.bytes == wanderer_report
  })
}

fn muddled() -> List<Record> {
  [
    filed("north/1", seen("2019-07-01", "+A1:L +B2:R", shell: 1010)),
    filed("south/1", seen("2019-07-02", "A1:L B2:R", shell: 1100), copy_of: "north/1"),
    filed("south/2", seen("2021-04-11", "A1:L", species: :leatherback, beach: "Playa Sur")),
    filed("north/2", seen("2022-07-03", "A1:L B2:R")),
    filed("south/3", seen("2022-07-03", "B2:R")),
    filed("north/3", seen("2022-07-15", "A1:R B2:L")),
    filed("north/4", seen("2052-07-27", "B2:R")),
  ]
}

const muddled_report: [u8] = embed "../../test/expected/muddled.txt"

test "each contradiction is printed with the records that show it"
    with Peers = FakeProjects { records: muddled() } {
  with_projects(() => {
    run = run_command("B2")
    expect run.exit_code == 0 and run.stdout.bytes == muddled_report
  })
}

test "the approvals are listed by sighting, then those about copies, then each that wasn't used"
    with Peers = FakeProjects {
      records: [
        filed("north/1", seen("2016-07-01", "A100:L", shell: 1400)),
        filed("north/2", seen("2019-07-01", "A100:L B284:R", activity: :crawl)),
        filed("south/2", seen("2019-07-01", "A100:L B284:R")),
      ],
    } {
  with_projects(() => {
    approvals: [Text] = [
      "north/9:B284=B234",
      "south/2:copy-of:north/2",
      "north/2:activity:crawl=nest",
      "north/2:B284=B234",
      "north/1:shell:140=100",
      "north/1:shell:140=100",
      "north/9:B284=B234",
    ]
    report = run_command("A100" + approving(approvals)).stdout
    expect histories_in(report).size == 1 and report.contains("2 nests")
    expect report.ends_with("""
      Approvals
        - north/1:shell:140=100 was followed (Turtle 1).
        - B284 on north/2 was taken as B234 (Turtle 1).
        - north/2:activity:crawl=nest was followed (Turtle 1).
        - south/2:copy-of:north/2 was followed (Turtle 1).
        - north/9:B284=B234 wasn't used: that record lacks the number, or a later approval overrides it.
        - north/9:B284=B234 wasn't used: that record lacks the number, or a later approval overrides it.

      """)
  })
}

test "a server can't write to the terminal through a beach's name"
    with Peers = FakeProjects {
      records: [filed("north/1", seen("2022-07-03", "A1", beach: "\u{1b}[2J"))],
    } {
  with_projects(() => {
    report = run_command("A1").stdout
    expect report.contains("[2J") and not report.contains("\u{1b}")
  })
}
