// The section that --seasons adds.
import server/scenarios { Peers, run_command }
import ../fake_projects { FakeProjects }
import ../main { with_projects }
import ../samples { date, filed, seen }
import ./examples { approving, nests_of_a100 }
import ./printed { season_lines_in }

with scenarios

test "nests are counted by season and project, in a last section" with Peers = FakeProjects {} {
  Peers.records = nests_of_a100([
    ("north/1", "2016-07-01"),
    ("south/1", "2019-07-01"),
    ("north/2", "2019-07-13"),
    ("north/4", "2019-07-25"),
  ])
  Peers.records.push(filed("north/3", seen("2019-07-24", "A100:L", activity: :crawl)))
  with_projects(() => {
    run = run_command("A100 --seasons 1")
    expect run.exit_code == 0 and run.stderr == ""
    expect run.stdout == run_command("A100").stdout + """

      Nests by season
        Turtle 1, 2016: 1 nest (north 1)
        Turtle 1, 2019: 3 nests (north 2, south 1)
        In all: 4 nests (north 3, south 1)

      """
  })
}

test "a season may run over the new year, and goes by the night as approved"
    with Peers = FakeProjects {} {
  Peers.records = nests_of_a100([
    ("north/1", "2019-09-30"),
    ("north/2", "2019-12-20"),
    ("south/1", "2020-01-02"),
    ("north/3", "2020-10-01"),
  ])
  with_projects(() => {
    expect season_lines_in(run_command("A100 --seasons 10").stdout) == [
      "Turtle 1, 2018/2019: 1 nest (north 1)",
      "Turtle 1, 2019/2020: 2 nests (north 1, south 1)",
      "Turtle 1, 2020/2021: 1 nest (north 1)",
      "In all: 4 nests (north 3, south 1)",
    ]

    approval = approving(["north/1:night:2019-09-30=2019-10-01"])
    expect season_lines_in(run_command("A100 --seasons 10{approval}").stdout) == [
      "Turtle 1, 2019/2020: 3 nests (north 2, south 1)",
      "Turtle 1, 2020/2021: 1 nest (north 1)",
      "In all: 4 nests (north 3, south 1)",
    ]
  })
}

test "each printed turtle has her own lines, and the last adds them up"
    with Peers = FakeProjects {
      records: [
        filed("north/1", seen("2016-07-01", "A100:L")),
        filed("south/1", seen("2019-07-01", "K555:L")),
        filed("south/2", seen("2019-07-13", "K555:L")),
      ],
    } {
  with_projects(() => {
    expect season_lines_in(run_command("--seasons 1 A100 K555").stdout) == [
      "Turtle 1, 2016: 1 nest (north 1)",
      "Turtle 2, 2019: 2 nests (south 2)",
      "In all: 3 nests (north 1, south 2)",
    ]
  })
}

test "with no nests or no turtles, there's only the last line" with Peers = FakeProjects {} {
  Peers.records = [filed("north/1", seen("2019-07-01", "A100:L", activity: each(:crawl, :dead)))]
  with_projects(() => {
    report = run_command("{each("A100", "Z9")} --seasons 1").stdout
    expect report.ends_with("\n\nNests by season\n  In all: 0 nests\n")
  })
}

test "nests are counted by their activities as approved" with Peers = FakeProjects {} {
  Peers.records = [
    filed("north/1", seen("2019-07-01", "A100:L")),
    filed("south/1", seen("2022-07-01", "A100:L", activity: :crawl)),
  ]
  with_projects(() => {
    approvals = approving(["north/1:activity:nest=crawl", "south/1:activity:crawl=nest"])
    expect season_lines_in(run_command("A100 --seasons 1{approvals}").stdout)
      == ["Turtle 1, 2022: 1 nest (south 1)", "In all: 1 nest (south 1)"]
  })
}

test "a nest that's on two records is one, and a copy adds no project"
    with Peers = FakeProjects {} {
  night = seen("2019-07-01", "A100:L")
  with_more = seen("2019-07-01", "A100:L B234:R")
  (other, approval, projects) = each(
    (filed("north/1", night, copy_of: "south/1"), "", "south 1"),
    (filed("north/1", night), "", "north 1"),
    (filed("north/1", night), "--approve north/1:copy-of:south/1", "south 1"),
    (filed("north/1", night), "--approve north/1:not-a-copy", "north 1, south 1"),
    (filed("north/1", with_more), "", "north 1, south 1"),
    (filed("south/2", with_more), "", "south 1"),
  )
  Peers.records = [filed("south/1", night), other]
  with_projects(() => {
    expect season_lines_in(run_command("A100 --seasons 1 {approval}").stdout)
      == ["Turtle 1, 2019: 1 nest ({projects})", "In all: 1 nest ({projects})"]
  })
}

test "a copy of a third project's nest counts for the project that has it"
    with Peers = FakeProjects {
      records: [filed("south/1", seen("2019-07-01", "A100:L"), copy_of: "east/2")],
    } {
  with_projects(() => {
    expect run_command("A100 --seasons 1").stdout.ends_with("In all: 1 nest (south 1)\n")
  })
}

test "the earliest and the latest nights have their seasons" with Peers = FakeProjects {} {
  Peers.records = nests_of_a100([("north/1", "9999-12-31"), ("north/2", "0000-01-01")])
  with_projects(() => {
    expect season_lines_in(run_command("A100 --seasons 12").stdout) == [
      "Turtle 1, -1/0: 1 nest (north 1)",
      "Turtle 1, 9999/10000: 1 nest (north 1)",
      "In all: 2 nests (north 2)",
    ]
  })
}

test "a thousand nests have a comma in her heading, and none in the last line"
    with Peers = FakeProjects {} {
  Peers.records = List.filled_by(1000, week => {
    night = date("1990-01-01").plus_days(7 * week) else panic("that's a real date")
    filed("north/{week}", seen("{night}", "A100:L"))
  })

  with_projects(() => {
    report = run_command("A100 --seasons 1").stdout
    expect report.contains("\nTurtle 1: green turtle, 1,000 nests, tagged A100\n")
    expect report.ends_with("\n  In all: 1000 nests (north 1000)\n")
  })
}
