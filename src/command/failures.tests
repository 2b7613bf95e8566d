// Records that can't be read, and servers that fail.
import server/scenarios { Behavior, Peers, run_command, set_peer, set_peer_behavior }
import ../fake_projects { FakeProjects, reply_with }
import ../main { with_projects }
import ../samples { filed, seen }
import ./examples { wanderer }

with scenarios

test "an unreadable record is left out, with a warning and exit code 1"
    with Peers = FakeProjects { records: wanderer() } {
  with_projects(() => {
    body = reply_with("south", [wanderer()[0], wanderer()[4]]).replace("2019-07-01", "July 2019")
    set_peer_behavior("south", Behavior { body })
    run = run_command("D4")
    expect run.exit_code == 1 and run.stdout.starts_with("WARNING")
    expect run.stdout.count("south/1: ") == 1 and run.stdout.contains("3 nests, tagged A1, C3, D4")
  })
}

test "--seasons keeps the warning and its exit code, and prints nothing if a project fails"
    with Peers = FakeProjects { records: wanderer(), misspelled: ("2019-07-01", "July 2019") } {
  with_projects(() => {
    run = run_command("D4 --seasons 1")
    expect run.exit_code == 1 and run.stdout.starts_with(run_command("D4").stdout)
    expect run.stdout.ends_with("In all: 3 nests (north 2, south 1)\n")

    set_peer_behavior("south", Behavior { response: :status(404) })
    failed = run_command("D4 --seasons 1")
    expect failed.exit_code == 3 and failed.stdout == ""
  })
}

test "an unreadable record gives the warning even if only a lookalike finds it"
    with Peers = FakeProjects {
      records: [
        filed("north/1", seen("2022-07-01", "A1")),
        filed("south/1", seen("2025-07-01", "A7")),
      ],
    } {
  Peers.misspelled = ("2025-07-01", "July 2025")
  with_projects(() => {
    run = run_command("A1")
    expect run.exit_code == 1
      and run.stdout.starts_with("WARNING")
      and run.stdout.contains("south/1: ")
  })
}

test "two different records with one id aren't taken for one" with Peers = FakeProjects {} {
  with_projects(() => {
    twins = [filed("south/1", seen("2019-07-01", "A1")), filed("south/1", seen("2022-07-01", "A1"))]
    set_peer_behavior("south", Behavior { body: reply_with("south", twins) })
    run = run_command("A1")
    expect run.exit_code == 1 and run.stdout.contains("south/1: another record has this id")
  })
}

test "a project that fails gives no report, and is named"
    with Peers = FakeProjects { records: wanderer() } {
  with_projects(() => {
    set_peer_behavior(
      "south",
      each(
        Behavior { response: :status(404) },
        Behavior { response: :status(503) },
        Behavior { delay: 10m },
        Behavior { body: "<html>" },
        Behavior { body: `{"project": "south"}` },
      ),
    )
    run = run_command("D4")
    expect run.exit_code == 3 and run.stdout == ""
    expect run.stderr.contains("can't search PARTNER_PROJECT_URL")
  })
}

test "a call is tried four times" with Peers = FakeProjects { records: wanderer() } {
  with_projects(() => {
    (refusals, exit_code) = each((3, 0), (4, 3))
    Peers.refusals_from_south = refusals
    expect run_command("D4").exit_code == exit_code
  })
}

test "whatever the network does, the report is whole or there's none"
    with Peers = FakeProjects { records: wanderer() } {
  with_projects(() => {
    whole = run_command("D4").stdout
    set_peer("south", :flaky(30))
    run = simulate(() => run_command("D4"))

    // The machine may be stopped between the report and the exit.
    was_killed_after_printing = run.exit_code == 137 and not run.stdout.is_empty()
    expect run.stdout == if run.exit_code == 0 or was_killed_after_printing { whole } else { "" }
  })
}

test "two addresses of one project are refused" with Peers = FakeProjects {} {
  with_projects(() => {
    set_peer_behavior("south", Behavior { body: reply_with("north", []) })
    run = run_command("D4")
    expect run.exit_code == 3 and run.stderr.contains("both servers say")
  })
}
