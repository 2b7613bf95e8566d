// What a data sheet writes for a bare flipper.
import server/scenarios { Peers, run_command }
import ../drawn { drawn_placeholders, placeholder_numbers }
import ../fake_projects { FakeProjects, Placeholder, SentTag }
import ../main { with_projects }
import ../record { Record }
import ../samples { filed, id_of, seen }
import ../tag { Tag }
import ./printed { histories_in }
import ./trials { each_trial }

with scenarios

fn on_front_right(record: Str, number: Str) -> Placeholder {
  entry = SentTag { number, flipper: "front_right", event: "seen" }
  Placeholder { record: id_of(record), at: 1, entry }
}

fn strangers() -> List<Record> {
  [
    filed("north/1", seen("2019-07-01", "A100:L")),
    filed("north/2", seen("2019-07-13", "K522:L")),
    filed("north/3", seen("2019-07-25", "M733:L")),
  ]
}

test "a placeholder doesn't join strangers" with Peers = FakeProjects { records: strangers() } {
  number = each("0", "000", "none", "n/a", "No Tag", "")
  Peers.placeholders = strangers().map(record => on_front_right("{record.id}", number))
  with_projects(() => {
    run = run_command("A100")
    expect run.exit_code == 0 and not Peers.asked.has("north 0")
    expect run.stdout == """
      Tonight's tags
        A100  Turtle 1

      Turtle 1: green turtle, 1 nest, tagged A100
        Night       Activity  Interval  Beach        Shell  Tags     Record
        2019-07-01  nest                Playa Norte         A100 FL  north/1

      """
  })
}

test "a placeholder neither hides a copy nor takes a tag's place"
    with Peers = FakeProjects {
      records: [
        filed("north/1", seen("2019-07-01", "+A100:L +B234:R")),
        filed("north/2", seen("2019-07-13", "A100:L")),
        filed("south/7", seen("2019-07-13", "A100:L")),
        filed("north/3", seen("2019-07-25", "A100:L B234:R")),
      ],
      placeholders: [on_front_right("north/2", "UNKNOWN")],
    } {
  with_projects(() => {
    report = run_command("A100").stdout
    expect histories_in(report) == ["north/1, north/2 = south/7, north/3"]
    expect report.contains("3 nests") and report.count(" 12 days") == 2
    expect not report.contains("Contradictions")
  })
}

test "a placeholder isn't searched for or guessed as a lookalike"
    with Peers = FakeProjects {
      records: strangers(),
      placeholders: [on_front_right("north/1", "000")],
    } {
  with_projects(() => {
    expect run_command("008").stdout == "Tonight's tags\n  008  no sightings\n"
    expect Peers.asked.has("north 003") and not Peers.asked.has("north 000")
  })
}

test "adding placeholders to any records changes nothing that's asked or printed" (seed: u64)
    with Peers = FakeProjects {} {
  each_trial(seed, count: 1, :ordinary, :one_and("008"), (trial, edit rng) => {
    // The warning about an unreadable record has to stay the same too.
    if rng.below(3) == 0 { Peers.misspelled = ("front_right", "right") }
    without = trial.run()
    asked = Peers.asked.sorted()

    Peers.asked = []
    Peers.placeholders = drawn_placeholders(edit rng, trial.records)
    expect trial.run() == without and Peers.asked.sorted() == asked
  })
}

test "a number that's one slip from a placeholder is real, and doesn't lead to it"
    with Peers = FakeProjects {} {
  number = each("O", "8", "09", "007", "0000600", "9999", "N0NE", "AN", "MA", "NOTAC", "UNKONWN")
  Peers.records = [filed("north/1", seen("2019-07-01", "A1 {number}"))]
  with_projects(() => {
    expect run_command(number).stdout.contains("1 nest, tagged A1, {number}\n")
    expect not placeholder_numbers.any(placeholder => Peers.asked.has("north {placeholder}"))
  })
}
