// What the report lists under "Likely misreadings".
import server/scenarios { Peers, run_command }
import ../fake_projects { FakeProjects }
import ../main { with_projects }
import ../record { Reading, Record }
import ../samples { filed, seen }
import ../tag { Tag }
import ./examples { approving, dated_next_morning, misread, stranger, swapped_back, swapped_once }
import ./printed { histories_in, offered_in }

with scenarios

// ## Misread numbers

test "a misreading is suggested from either end, and joins nothing"
    with Peers = FakeProjects { records: misread() } {
  with_projects(() => {
    (tag, history, effect) = each(
      (
        "A100",
        "1 nest, tagged A100, B234",
        "the green turtle tagged C700, B284, D900 (last seen 2025-07-15) to Turtle 1",
      ),
      (
        "D900",
        "2 nests, tagged C700, B284, D900",
        "Turtle 1 to the green turtle tagged A100, B234 (last seen 2019-07-01)",
      ),
    )
    report = run_command(tag).stdout
    expect report.contains("Turtle 1: green turtle, {history}\n")
      and not report.contains("Turtle 2")
    expect report.ends_with("""
      Likely misreadings (not applied)
        - B284 on north/1 may be B234, which would join {effect}.
            To accept: --approve north/1:B284=B234

      """)
  })
}

// ## Guesses at the night's numbers

fn past_turtles() -> List<Record> {
  [
    filed("north/1", seen("2019-07-01", "A300:L -B500:R +B600:R")),
    filed("south/1", seen("2021-07-01", "A800:L", activity: :dead, species: :hawksbill)),
  ]
}

test "a number from tonight that fits no living turtle gets guesses"
    with Peers = FakeProjects { records: past_turtles() } {
  with_projects(() => {
    (tag, answer, meant) = each(
      ("A030", "no sightings", "A300, on the green turtle tagged A300, B500, B600"),
      ("A800", "Turtle 1 (but she was found dead)", "A300, on the green turtle"),
      ("B500", "Turtle 1 (but this tag was removed)", "B600, on Turtle 1."),
    )
    report = run_command(tag).stdout
    expect report.starts_with("Tonight's tags\n  {tag}  {answer}\n")
    expect report.contains("- Tonight's {tag} may be {meant}") and report.count("may be") == 1
  })
}

fn replaced_tag() -> List<Record> {
  [
    filed("north/1", seen("2018-07-01", "+A100:L +B300:R")),
    filed("north/2", seen("2021-07-01", "A100:L +C500:R")),
    filed("south/1", seen("2024-07-01", "+B800:R")),
  ]
}

test "a tag that she lost isn't taken for hers without a word, and is never guessed"
    with Peers = FakeProjects { records: replaced_tag() } {
  with_projects(() => {
    report = run_command("B300").stdout
    expect report.contains("B300  Turtle 1 (but another tag has taken its place)\n")
    expect report.contains("- Tonight's B300 may be B800")
    expect not run_command("B030").stdout.contains("may be")
  })
}

test "nothing is guessed for a number that fits, or from a tag that nobody wears now"
    with Peers = FakeProjects { records: past_turtles() } {
  with_projects(() => {
    expect not run_command("A300 A080 B050").stdout.contains("may be")
  })
}

// ## Swapped flippers and late copies

test "swapped flippers are suggested if they're outvoted among the printed sightings"
    with Peers = FakeProjects { records: swapped_once() } {
  with_projects(() => {
    expect offered_in(run_command("A100").stdout) == [approving(swapped_back)]
    expect offered_in(run_command("Z0 --approve north/1:activity:nest=crawl").stdout).is_empty()

    Peers.records.truncate(2)
    expect not run_command("A100").stdout.contains("Likely")
  })
}

test "a swap names a flipper that a copy supplied as that copy wrote it"
    with Peers = FakeProjects { records: swapped_once() } {
  Peers.records[1] = filed("north/2", seen("2019-07-01", "A100:R B284"))
  Peers.records.push(filed("south/2", seen("2019-07-01", "A100 B284:L"), copy_of: "north/2"))
  with_projects(() => {
    report = run_command("A100 --approve north/2:B284=B234").stdout
    expect histories_in(report).size == 2
    expect report.ends_with("""
      Likely misreadings (not applied)
        - A100 and B234 on north/2 may have their flippers swapped: 4 readings have them the other way around, and 2 this way.
            To accept: --approve north/2:flipper:A100:FR=FL --approve north/2:flipper:B284:FL=FR

      """)
  })
}

test "a copy dated next morning is suggested, and joins nothing" with Peers = FakeProjects {} {
  with_projects(() => {
    Peers.records = dated_next_morning()
    report = run_command("A100").stdout
    expect histories_in(report) == ["north/1, north/2", "south/7"]
    expect report.ends_with("""
      Likely misreadings (not applied)
        - south/7 may be a copy of north/1, dated the next morning.
            To accept: --approve south/7:copy-of:north/1

      """)

    Peers.records = dated_next_morning(species: :hawksbill)
    expect not run_command("A100").stdout.contains("Likely")
  })
}

test "a suggestion is followed as printed, even if a project's name begins with a hyphen"
    with Peers = FakeProjects { records: dated_next_morning(), misspelled: ("south", "-south") } {
  with_projects(() => {
    [offered] = offered_in(run_command("A100").stdout) else panic("there's one suggestion")
    expect histories_in(run_command("A100{offered}").stdout) == ["north/1 = -south/7, north/2"]
  })
}

// ## Numbers that were read together

test "swapped flippers don't make a number look misread, whichever turtle is printed"
    with Peers = FakeProjects { records: swapped_once() + [stranger("A700:R")] } {
  with_projects(() => {
    expect offered_in(run_command("A100").stdout) == [approving(swapped_back)]
    expect histories_in(run_command("A700").stdout) == ["south/5"]
    expect not run_command("A700").stdout.contains("Likely")
  })
}

fn copied_late(tags: Str) -> List<Record> {
  [
    filed("north/1", seen("2016-07-01", "+A100:L +B234:R")),
    filed("north/2", seen("2019-07-01", tags)),
    filed("south/7", seen("2019-07-02", tags)),
    stranger("A700:L"),
  ]
}

test "a copy dated next morning doesn't make a number look misread"
    with Peers = FakeProjects { records: copied_late("A100:L B234:R") } {
  with_projects(() => {
    expect offered_in(run_command("A100").stdout) == [approving(["south/7:copy-of:north/2"])]
  })
}

test "a misreading that a late copy repeats is suggested once the copy is approved"
    with Peers = FakeProjects { records: copied_late("A100:L B284:R") } {
  with_projects(() => {
    as_a_copy = approving(["south/7:copy-of:north/2"])
    expect offered_in(run_command("A100").stdout) == [as_a_copy]
    expect offered_in(run_command("A100{as_a_copy}").stdout) == [approving(["north/2:B284=B234"])]
  })
}

test "a mistaken length doesn't make a number look misread"
    with Peers = FakeProjects {
      records: [
        filed("north/1", seen("2016-07-01", "A100:L B234:R", shell: 1000)),
        filed("north/2", seen("2019-07-01", "A100:L B234:R", shell: 1400)),
        stranger("A700:L"),
      ],
    } {
  with_projects(() => {
    report = run_command("A100").stdout
    expect histories_in(report) == ["north/1", "north/2"] and report.contains("would have grown")
    expect not report.contains("Likely")
  })
}

test "two numbers on another species don't clear a number"
    with Peers = FakeProjects {
      records: [
        filed("north/1", seen("2016-07-01", "A100:L B234:R", species: :hawksbill)),
        filed("north/2", seen("2019-07-01", "A100:L B234:R")),
        stranger("A700:L"),
      ],
    } {
  with_projects(() => {
    expect offered_in(run_command("A100").stdout) == [approving(["north/2:A100=A700"])]
  })
}

fn with_rear_tag(name: Str, night: Str, number: Tag) -> Record {
  var record = filed(name, seen(night, "A100:L B234:R"))
  record.observation.tags.push(Reading { number, flipper: :rear_left })
  record
}

test "of three numbers, only the one that wasn't read with the others is suspected"
    with Peers = FakeProjects {
      records: [
        with_rear_tag("north/1", "2016-07-01", "C555"),
        with_rear_tag("north/2", "2019-07-01", "C556"),
        with_rear_tag("north/3", "2019-07-13", "C555"),
      ],
    } {
  with_projects(() => {
    // It's offered once for each of the two histories that have C555.
    approval = approving(["north/2:C556=C555"])
    expect offered_in(run_command("A100").stdout) == [approval, approval]
  })
}
