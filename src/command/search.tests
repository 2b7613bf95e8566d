// Following numbers and originals through both projects' records.
import server/scenarios { Behavior, Peers, run_command, set_peer_behavior }
import ../fake_projects { FakeProjects, reply_with }
import ../main { with_projects }
import ../record { Record }
import ../samples { filed, seen }
import ./examples { mistyped_copy, wanderer }

with scenarios

test "the search follows every other tag, and asks each project once about each"
    with Peers = FakeProjects { records: wanderer() } {
  with_projects(() => {
    expect run_command("d-4 D4").stdout.contains("4 nests, tagged A1, B2, C3, D4\n")
    for tag in ["A1", "B2", "C3", "D4"] {
      expect Peers.asked.count(asked => asked == "north {tag}") == 1
      expect Peers.asked.count(asked => asked == "south {tag}") == 1
    }

    expect not Peers.asked.has("north X8")
  })
}

test "a copy leads to its original even if they share no number"
    with Peers = FakeProjects { records: mistyped_copy() } {
  with_projects(() => {
    expect run_command("Q5").stdout.contains("2 nests, tagged A1\n")
  })
}

test "a number that's only on an overruled copy isn't said to have no sightings"
    with Peers = FakeProjects { records: mistyped_copy() } {
  with_projects(() => {
    expect run_command("Q5").stdout
      .contains("Q5  Turtle 1 (but only on a copy that was overruled)\n")
  })
}

test "a third project's record is known from its copy alone"
    with Peers = FakeProjects {
      records: [filed("south/1", seen("2022-07-15", "A1"), copy_of: "east/2")],
    } {
  with_projects(() => {
    expect run_command("A1").stdout.contains("1 nest, tagged A1\n")
  })
}

fn long_chain() -> List<Record> {
  List.filled_by(
    60,
    at => filed(
      "{if at % 2 == 0 { "north" } else { "south" }}/{at}",
      seen("{1960 + at}-07-01", "K{at} +K{at + 1}"),
    ),
  )
}

test "a chain of sixty replacements is followed to both ends"
    with Peers = FakeProjects { records: long_chain() } {
  with_projects(() => {
    expect run_command("K30").stdout.contains("60 nests, tagged K0, K1,")
  })
}

// Each copy has the number A1, and its original has a number of its own that's on one more record.
fn many_mistyped_copies() -> List<Record> {
  List<Int>.filled_by(120, at => at).flat_map(at => [
    filed("south/{at}", seen("2022-07-01", "A1"), copy_of: "north/{at}"),
    filed("north/{at}", seen("2022-07-01", "KK{at}")),
    filed("north/later-{at}", seen("2025-07-01", "KK{at}")),
  ])
}

test "more originals and numbers than fit in one request are all followed"
    with Peers = FakeProjects { records: many_mistyped_copies() } {
  with_projects(() => {
    expect run_command("A1").stdout.count("green turtle, 2 nests") == 120
  })
}

test "records that weren't asked for are ignored" with Peers = FakeProjects {} {
  with_projects(() => {
    set_peer_behavior("north", Behavior { body: reply_with("north", [wanderer()[5]]) })
    expect run_command("A1").stdout.contains("A1  no sightings") and not Peers.asked.has("south X8")
  })
}

test "a record that comes along with an original is ignored"
    with Peers = FakeProjects { records: mistyped_copy() } {
  with_projects(() => {
    body = reply_with("north", [mistyped_copy()[1], wanderer()[5]])
    set_peer_behavior("north", Behavior { body })
    expect run_command("Q5").stdout.contains("1 nest, tagged A1\n")
      and not Peers.asked.has("south X8")
  })
}
