// These tests run the real main against two fake projects, on a simulated network. The date is
// 2027-03-01.
import random
import time { Date }
import server/scenarios { Peers, peer_address, run_command, write_file }
import ./approval { Approval, parse_approval }
import ./command/examples { approving, misread, nests_of_a100 }
import ./command/printed {
  approvals_in, histories_in, offered_in, printed_tables, record_column, season_lines_in,
}
import ./drawn {
  drawn_approvals, drawn_placeholders, drawn_records, drawn_versions, numbers, one_of,
  over_the_year, placeholder_numbers, with_slips,
}
import ./fake_projects { FakeProjects, Placeholder, SentTag }
import ./model {
  Visit, adds_nothing, all_numbers, approved_visits, closure, correct, expect_well_linked,
  looks_like_late_copy, looks_swapped, nests_by_season, numbers_of, read_together_elsewhere, row_of,
  shell_and_tags, sources_against, visits_in_evidence, visits_to_print,
}
import ./record { Observation, Record, RecordId }
import ./samples { filed, id_of, seen }

with scenarios

pub fn with_projects(scene: fn()) {
  settings: [Str] = [
    "HOME_PROJECT_URL={peer_address("north")}",
    "PARTNER_PROJECT_URL={peer_address("south")}",
  ]
  scenarios.run(main, autostart: false, settings: settings, scene)
}

test "a second file of approvals is refused, and doesn't push out the first"
    with Peers = FakeProjects { records: misread() } {
  with_projects(() => {
    write_file("approved", "north/1:B284=B234\n")
    write_file("more", "")
    run = run_command("A100 --approvals approved --approvals more")
    expect run.exit_code == 2 and run.stderr.contains("--approvals was given twice")
  })
}

test "a mistake in the file of approvals is refused by its line" with Peers = FakeProjects {} {
  with_projects(() => {
    write_file("approved", "north/1:B284=B234\nB284=B234\n")
    run = run_command("A100 --approvals approved")
    expect run.exit_code == 2 and run.stderr.contains("line 2")
  })
}

test "a bare carriage return ends a line of the approvals"
    with Peers = FakeProjects { records: misread() } {
  with_projects(() => {
    write_file("approved", "# checked\rnorth/1:B284=B234\r")
    expect approvals_in(run_command("A100 --approvals approved").stdout)
      == ["- B284 on north/1 was taken as B234 (Turtle 1)."]
  })
}

test "a bare carriage return counts towards a mistake's line" {
  scenarios.run(main, autostart: false, () => {
    (text, message) = each(
      ("# checked\rnorth/1:B284\r", "line 2"),
      ("north/1:night:2019-07-02=2019-07-01\rnorth/1:activity:nest=crawl\r", "HOME_PROJECT_URL"),
      ("# checked\r\nnorth/1:B284=B234  # the sheet has it\r\rnorth/2:B284\n", "line 4"),
      ("# checked\rnorth/1:B284=B234\rnorth/2:B284=NONE\r", "placeholder"),
    )
    write_file("approved.txt", text)
    run = run_command("A100 --approvals approved.txt")
    expect run.exit_code == 2 and run.stdout == "" and run.stderr.contains(message)
  })
}

test "a mistake in an approval is quoted before any search, with its line"
    with Peers = FakeProjects {} {
  with_projects(() => {
    text = each(
      "north/1:species:green=hawksbill",
      "north/1:night:2019-03-01=2019-02-29",
      "north/1:flipper:A100:FL=left",
      "south/7:copy-of:south/7",
      "north/1",
    )
    write_file("approved.txt", "north/1:shell:140.5=none\n\n{text}  # from the sheet\n")
    (option, place) =
      each(("--approve {text}", "--approve"), ("--approvals approved.txt", "line 3"))
    run = run_command("A100 {option}")
    expect run.exit_code == 2 and run.stdout == "" and Peers.asked.is_empty()
    expect run.stderr.contains("\"{text}\"") and run.stderr.contains(place)
  })
}

test "a mistaken approval is refused before the servers' addresses are read" {
  scenarios.run(main, autostart: false, () => {
    write_file("approved.txt", "south/7:copy-of:north/2\nnorth/2:B284\n")
    (option, message) = each(
      ("--approve north/2:shell:140=301", "north/2:shell:140=301"),
      ("--approve north/2:flipper:NONE:FR=FL", "placeholder"),
      ("--approve north/2:event:A100:applied=none", "north/2:event:A100:applied=none"),
      ("--approvals approved.txt", "line 2"),
    )
    run = run_command("A100 {option}")
    expect run.exit_code == 2 and run.stdout == "" and run.stderr.contains(message)
  })
}

test "every form of approval is read before the servers' addresses are" {
  scenarios.run(main, autostart: false, () => {
    write_file(
      "approved.txt",
      """
        north/1:night:2019-07-02=2019-07-01
        north/1:activity:nest=crawl
        north/1:shell:140.5=104.5
        north/1:flipper:a-100:FL=none
        north/1:event:A100:applied=seen
        south/7:copy-of:north/1
        north/4:not-a-copy  # two turtles that night
        north/4:A100=A700
        """,
    )
    run = run_command("A100 --approvals approved.txt")
    expect run.exit_code == 2 and run.stdout == "" and run.stderr.contains("HOME_PROJECT_URL")
  })
}

test "the help shows every form of approval" with Peers = FakeProjects {} {
  with_projects(() => {
    forms = run_command("--help").stdout.words().filter(word => word.contains("/"))
    expect forms.map(form => parse_approval(form)).size == 8
  })
}

// ## Nests by season

test "nests are counted by season and project, in a last section" with Peers = FakeProjects {} {
  Peers.records = nests_of_a100([
    ("north/1", "2016-07-01"),
    ("south/1", "2019-07-01"),
    ("north/2", "2019-07-13"),
    ("north/4", "2019-07-25"),
  ])
  Peers.records.push(filed("north/3", seen("2019-07-24", "A100:L", activity: :crawl)))
  with_projects(() => {
    run = run_command("A100 --seasons 1")
    expect run.exit_code == 0 and run.stderr == ""
    expect run.stdout == run_command("A100").stdout + """

      Nests by season
        Turtle 1, 2016: 1 nest (north 1)
        Turtle 1, 2019: 3 nests (north 2, south 1)
        In all: 4 nests (north 3, south 1)

      """
  })
}

test "a season may run over the new year, and goes by the night as approved"
    with Peers = FakeProjects {} {
  Peers.records = nests_of_a100([
    ("north/1", "2019-09-30"),
    ("north/2", "2019-12-20"),
    ("south/1", "2020-01-02"),
    ("north/3", "2020-10-01"),
  ])
  with_projects(() => {
    expect season_lines_in(run_command("A100 --seasons 10").stdout) == [
      "Turtle 1, 2018/2019: 1 nest (north 1)",
      "Turtle 1, 2019/2020: 2 nests (north 1, south 1)",
      "Turtle 1, 2020/2021: 1 nest (north 1)",
      "In all: 4 nests (north 3, south 1)",
    ]

    approval = approving(["north/1:night:2019-09-30=2019-10-01"])
    expect season_lines_in(run_command("A100 --seasons 10{approval}").stdout) == [
      "Turtle 1, 2019/2020: 3 nests (north 2, south 1)",
      "Turtle 1, 2020/2021: 1 nest (north 1)",
      "In all: 4 nests (north 3, south 1)",
    ]
  })
}

test "each printed turtle has her own lines, and the last adds them up"
    with Peers = FakeProjects {
      records: [
        filed("north/1", seen("2016-07-01", "A100:L")),
        filed("south/1", seen("2019-07-01", "K555:L")),
        filed("south/2", seen("2019-07-13", "K555:L")),
      ],
    } {
  with_projects(() => {
    expect season_lines_in(run_command("--seasons 1 A100 K555").stdout) == [
      "Turtle 1, 2016: 1 nest (north 1)",
      "Turtle 2, 2019: 2 nests (south 2)",
      "In all: 3 nests (north 1, south 2)",
    ]
  })
}

test "with no nests or no turtles, there's only the last line" with Peers = FakeProjects {} {
  Peers.records = [filed("north/1", seen("2019-07-01", "A100:L", activity: each(:crawl, :dead)))]
  with_projects(() => {
    report = run_command("{each("A100", "Z9")} --seasons 1").stdout
    expect report.ends_with("\n\nNests by season\n  In all: 0 nests\n")
  })
}

test "nests are counted by their activities as approved" with Peers = FakeProjects {} {
  Peers.records = [
    filed("north/1", seen("2019-07-01", "A100:L")),
    filed("south/1", seen("2022-07-01", "A100:L", activity: :crawl)),
  ]
  with_projects(() => {
    approvals = approving(["north/1:activity:nest=crawl", "south/1:activity:crawl=nest"])
    expect season_lines_in(run_command("A100 --seasons 1{approvals}").stdout)
      == ["Turtle 1, 2022: 1 nest (south 1)", "In all: 1 nest (south 1)"]
  })
}

test "a nest that's on two records is one, and a copy adds no project"
    with Peers = FakeProjects {} {
  night = seen("2019-07-01", "A100:L")
  with_more = seen("2019-07-01", "A100:L B234:R")
  (other, approval, projects) = each(
    (filed("north/1", night, copy_of: "south/1"), "", "south 1"),
    (filed("north/1", night), "", "north 1"),
    (filed("north/1", night), "--approve north/1:copy-of:south/1", "south 1"),
    (filed("north/1", night), "--approve north/1:not-a-copy", "north 1, south 1"),
    (filed("north/1", with_more), "", "north 1, south 1"),
    (filed("south/2", with_more), "", "south 1"),
  )
  Peers.records = [filed("south/1", night), other]
  with_projects(() => {
    expect season_lines_in(run_command("A100 --seasons 1 {approval}").stdout)
      == ["Turtle 1, 2019: 1 nest ({projects})", "In all: 1 nest ({projects})"]
  })
}

test "a copy of a third project's nest counts for the project that has it"
    with Peers = FakeProjects {
      records: [filed("south/1", seen("2019-07-01", "A100:L"), copy_of: "east/2")],
    } {
  with_projects(() => {
    expect run_command("A100 --seasons 1").stdout.ends_with("In all: 1 nest (south 1)\n")
  })
}

test "the earliest and the latest nights have their seasons" with Peers = FakeProjects {} {
  Peers.records = nests_of_a100([("north/1", "9999-12-31"), ("north/2", "0000-01-01")])
  with_projects(() => {
    expect season_lines_in(run_command("A100 --seasons 12").stdout) == [
      "Turtle 1, -1/0: 1 nest (north 1)",
      "Turtle 1, 9999/10000: 1 nest (north 1)",
      "In all: 2 nests (north 2)",
    ]
  })
}

test "any other month, or a second one, is refused before the servers' addresses are read" {
  scenarios.run(main, autostart: false, () => {
    (month, message) = each(
      (each("13", "0", "-1", "1.5", "July", "99999999999999999999", "''", ""), "--seasons"),
      ("1 --seasons {each(1, 10)}", "--seasons"),
      ("12", "HOME_PROJECT_URL"),
    )
    run = run_command("A100 --seasons {month}")
    expect run.exit_code == 2 and run.stdout == "" and run.stderr.contains(message)
  })
}

test "the help shows --seasons" with Peers = FakeProjects {} {
  with_projects(() => {
    expect run_command("--help").stdout.contains("--seasons MONTH")
  })
}

// ## Placeholders

fn on_front_right(record: Str, number: Str) -> Placeholder {
  entry = SentTag { number, flipper: "front_right", event: "seen" }
  Placeholder { record: id_of(record), at: 1, entry }
}

fn strangers() -> List<Record> {
  [
    filed("north/1", seen("2019-07-01", "A100:L")),
    filed("north/2", seen("2019-07-13", "K522:L")),
    filed("north/3", seen("2019-07-25", "M733:L")),
  ]
}

test "a placeholder doesn't join strangers" with Peers = FakeProjects { records: strangers() } {
  number = each("0", "000", "none", "n/a", "No Tag", "")
  Peers.placeholders = strangers().map(record => on_front_right("{record.id}", number))
  with_projects(() => {
    run = run_command("A100")
    expect run.exit_code == 0 and not Peers.asked.has("north 0")
    expect run.stdout == """
      Tonight's tags
        A100  Turtle 1

      Turtle 1: green turtle, 1 nest, tagged A100
        Night       Activity  Interval  Beach        Shell  Tags     Record
        2019-07-01  nest                Playa Norte         A100 FL  north/1

      """
  })
}

test "a placeholder neither hides a copy nor takes a tag's place"
    with Peers = FakeProjects {
      records: [
        filed("north/1", seen("2019-07-01", "+A100:L +B234:R")),
        filed("north/2", seen("2019-07-13", "A100:L")),
        filed("south/7", seen("2019-07-13", "A100:L")),
        filed("north/3", seen("2019-07-25", "A100:L B234:R")),
      ],
      placeholders: [on_front_right("north/2", "UNKNOWN")],
    } {
  with_projects(() => {
    report = run_command("A100").stdout
    expect histories_in(report) == ["north/1, north/2 = south/7, north/3"]
    expect report.contains("3 nests") and report.count(" 12 days") == 2
    expect not report.contains("Contradictions")
  })
}

test "a placeholder isn't searched for or guessed as a lookalike"
    with Peers = FakeProjects {
      records: strangers(),
      placeholders: [on_front_right("north/1", "000")],
    } {
  with_projects(() => {
    expect run_command("008").stdout == "Tonight's tags\n  008  no sightings\n"
    expect Peers.asked.has("north 003") and not Peers.asked.has("north 000")
  })
}

test "a placeholder from the user is refused before any search" with Peers = FakeProjects {} {
  with_projects(() => {
    write_file("approved.txt", "north/1:B284=B234\nnorth/2:0=B234  # the sheet has it\n")
    (arguments, place) = each(
      ("A100 000", "000"),
      ("No-Tag", "No-Tag"),
      ("A100 n/a", "n/a"),
      ("A100 --approve north/1:B234=none", "--approve"),
      ("A100 --approve north/1:N/A=B234", "--approve"),
      ("A100 --approvals approved.txt", "line 2"),
    )
    run = run_command(arguments)
    expect run.exit_code == 2 and run.stdout == "" and Peers.asked.is_empty()
    expect run.stderr.contains("placeholder") and run.stderr.contains(place)
  })
}

test "adding placeholders to any records changes nothing that's asked or printed" (seed: u64)
    with Peers = FakeProjects {} {
  var rng = random.new(seed)
  with_projects(() => {
    records = drawn_records(edit rng)
    approvals = drawn_approvals(edit rng, records).map(one => "--approve {one}")
    arguments = ([numbers[rng.below(numbers.size)], "008"] + approvals).join(" ")
    Peers.records = records

    // The warning about an unreadable record has to stay the same too.
    if rng.below(3) == 0 { Peers.misspelled = ("front_right", "right") }
    without = run_command(arguments)
    asked = Peers.asked.sorted()

    Peers.asked = []
    Peers.placeholders = drawn_placeholders(edit rng, records)
    expect run_command(arguments) == without and Peers.asked.sorted() == asked
  })
}

test "a number that's one slip from a placeholder is real, and doesn't lead to it"
    with Peers = FakeProjects {} {
  number = each("O", "8", "09", "007", "0000600", "9999", "N0NE", "AN", "MA", "NOTAC", "UNKONWN")
  Peers.records = [filed("north/1", seen("2019-07-01", "A1 {number}"))]
  with_projects(() => {
    expect run_command(number).stdout.contains("1 nest, tagged A1, {number}\n")
    expect not placeholder_numbers.any(placeholder => Peers.asked.has("north {placeholder}"))
  })
}

// ## Against a plain model

fn expect_rows_to_show(rows: [Text], history: [Visit]) {
  expect history.map(visit => visit.observation().night).is_sorted()
  var nests = List<Date>()
  for at, row in rows {
    observation = history[at].observation()
    expect row.starts_with("{observation.night}  {observation.activity.name}")
    expect numbers.all(number => row.contains(number) == numbers_of(observation).has(number))
    expect row.words()
      .list()
      .join(" ")
      .ends_with("{observation.beach.trim()}{shell_and_tags(observation)} {history[at].names()}")
    if observation.activity is :nest
        and nests.last_where(night => night < observation.night) is some(previous) {
      expect row.contains(" {observation.night.day_number() - previous.day_number()} days")
    } else {
      expect not row.contains("days")
    }

    if observation.activity is :nest { nests.push(observation.night) }
  }
}

// Each of the night's numbers is answered with every turtle that has it on any record, and no
// other.
fn expect_tonight_to_be_answered(report: Str, night_tags: [Text], histories: [List<Visit>]) {
  for tag in night_tags {
    line =
      report.lines().first_where(line => line.starts_with("  {tag}  ")) else panic("it's listed")
    var holders = 0
    for at, history in histories {
      if not history.any(visit => all_numbers(visit).has(tag)) { continue }
      holders += 1
      is_worn = history.any(visit => numbers_of(visit.observation()).has(tag))
      expect "{line} ".contains("Turtle {at + 1} ")
      expect line.contains("Turtle {at + 1} (but only on a copy") != is_worn
    }

    expect line.count("Turtle ") == holders and line.contains("no sightings") == (holders == 0)
  }
}

// Each turtle that shares a number is set against the first that was seen with it, and no other is.
fn expect_refusals_to_be_told(report: Str, histories: [List<Visit>]) {
  var pairs = Set<(Int, Int)>()
  for number in numbers {
    var wearers = List<(Date, RecordId, Int)>()
    for at, history in histories {
      first =
        history.first_where(visit => numbers_of(visit.observation()).has(number)) else continue
      wearers.push((first.observation().night, first.records[0].id, at + 1))
    }

    labels = wearers.sorted().map(wearer => wearer.2)
    for label in labels {
      if label != labels[0] { pairs.add((min(label, labels[0]), max(label, labels[0]))) }
    }
  }

  for (a, b) in pairs { expect report.contains("- Turtles {a} and {b} share ") }
  expect report.count("- Turtles ") == pairs.size
}

// Each copy that differs has the two rows under its line, and no other copy has a line.
fn expect_copies_to_be_shown(report: Str, visits: [Visit]) {
  lines = report.lines()
  for visit in visits {
    for other in visit.records[1..] {
      found = lines.find_where(line => line.starts_with("  - {other.id} is a copy of "))
      expect (found is none) == adds_nothing(other.observation, visit.observation())
      at = found else continue
      expect lines[at].ends_with(" was used." + sources_against(other.observation, visit))
      expect lines[at + 1].words().list().join(" ")
        == row_of(visit.records[0].id, visit.observation())
      expect lines[at + 2].words().list().join(" ") == row_of(other.id, other.observation)
    }
  }
}

// One that's followed is listed with its turtle if she's printed, and any other is pointed out.
fn expect_approvals_to_be_told(
  report: Str,
  approvals: [Approval],
  all_visits: [Visit],
  histories: [List<Visit>],
  strays: [Record],
) {
  for approval in approvals {
    if approval.change is :number(_, _) { continue }
    is_followed = all_visits.any(visit => visit.followed.has(approval))

    // The model doesn't know which copies a lookalike finds, and one may have the value.
    var scratch = strays.map(record => record.observation)
    var is_on_a_stray = false
    for at, stray in strays {
      if correct(edit scratch[at], stray.observation, approval.change) { is_on_a_stray = true }
    }

    is_unused = report.contains("- {approval} wasn't used: ")
    expect is_unused != is_followed or (not is_followed and is_on_a_stray)
    turtle = histories.find_where(
      history => history.any(visit => visit.records.any(record => record.id == approval.record))
    )
    if not is_unused and turtle is some(at) {
      expect report.count("- {approval} was followed (Turtle {at + 1}).") == 1
    } else {
      expect not report.contains("- {approval} was followed")
    }
  }
}

// One that's followed is listed if its turtle is printed, or if its number leads to one that is.
fn expect_numbers_to_be_told(
  report: Str,
  night_tags: [Text],
  approvals: [Approval],
  all_visits: [Visit],
  histories: [List<Visit>],
) {
  in_report = night_tags + histories.flat_map(history => history.flat_map(one => all_numbers(one)))
  var not_printed = List<Text>()
  for approval in approvals {
    :number(written, meant) = approval.change else continue
    taken = "- {written} on {approval.record} was taken as {meant} "
    visit = all_visits.first_where(visit => visit.followed.has(approval))
    expect report.contains("- {approval} wasn't used: ") == (visit is none)
    expect report.contains("- {approval} wasn't used: that record already has {meant}.\n")
      == (visit is none and all_visits.any(one => one.last_words.has(approval)))
    if histories.find_where(history => history.any(one => one == visit)) is some(at) {
      expect report.count(taken) == 1 and report.contains("{taken}(Turtle {at + 1}).")
    } else if visit is not none and in_report.has(written) {
      not_printed.push_unique("{taken}(not printed).")
    } else {
      expect not report.contains(taken)
    }
  }

  expect approvals_in(report).filter(line => line.ends_with("(not printed).")) == not_printed
}

// The model never looks for lookalikes, so this also shows that they change no history.
test "the histories are those of a plain closure, for drawn records, copies and approvals" (
  seed: u64,
) with Peers = FakeProjects {} {
  var rng = random.new(seed)
  with_projects(() => {
    for _ in 0..5 {
      records = drawn_records(edit rng)
      approvals = drawn_approvals(edit rng, records)
      night_tags = List<Text>.filled_by(1 + rng.below(2), _ => one_of(edit rng, numbers))
      Peers.records = records
      run = run_command((night_tags + approvals.map(one => "--approve {one}")).join(" "))
      expect run.exit_code == 0

      found = closure(records, night_tags, approvals)
      all_visits = approved_visits(found, approvals)
      visits = visits_to_print(all_visits, night_tags)
      tables = printed_tables(run.stdout)
      expect tables.flat_map(rows => rows.map(row => record_column(row))).sorted()
        == visits.map(visit => visit.names()).sorted()

      histories = tables.map(
        rows => rows.filter_map(
          row => visits.first_where(visit => visit.names() == record_column(row))
        )
      )
      expect_well_linked(histories.map(history => history.map(visit => visit.observation())))
      for at, rows in tables { expect_rows_to_show(rows, histories[at]) }
      expect_tonight_to_be_answered(run.stdout, night_tags, histories)
      expect_refusals_to_be_told(run.stdout, histories)
      expect_copies_to_be_shown(run.stdout, visits)
      strays = records.filter(record => not found.has(record))
      expect_approvals_to_be_told(run.stdout, approvals, all_visits, histories, strays)
      expect_numbers_to_be_told(run.stdout, night_tags, approvals, all_visits, histories)
    }
  })
}

test "whatever a copy contradicts is put down to the record that said it, as in a plain model" (
  seed: u64,
) with Peers = FakeProjects {} {
  var rng = random.new(seed)
  with_projects(() => {
    for _ in 0..5 {
      records = drawn_versions(edit rng)
      approvals = drawn_approvals(edit rng, records)
      Peers.records = records
      report = run_command(numbers.join(" ") + approving(approvals.map(one => "{one}"))).stdout
      expect_copies_to_be_shown(report, approved_visits(records, approvals))
    }
  })
}

// It takes the report's word for which numbers were changed, and knows no rule for approving them.
test "a sighting that the written numbers lead to is printed, unless the report says why not" (
  seed: u64,
) with Peers = FakeProjects {} {
  var rng = random.new(seed)
  with_projects(() => {
    for _ in 0..5 {
      records = drawn_records(edit rng)
      approvals = drawn_approvals(edit rng, records)
      night_tags = List<Text>.filled_by(1 + rng.below(2), _ => one_of(edit rng, numbers))
      Peers.records = records
      report = run_command(night_tags.join(" ") + approving(approvals.map(one => "{one}"))).stdout

      others = approvals.filter(approval => approval.change is not :number(_, _))
      var visits = approved_visits(closure(records, night_tags, approvals), others)
      for edit visit in visits {
        ids = visit.records.map(record => record.id)
        for edit record in visit.records {
          record.observation.tags.retain(
            reading => not ids.any(
              id => report.contains("- {reading.number} on {id} was taken as ")
            )
          )
        }
      }

      printed = printed_tables(report).flat_map(rows => rows.map(row => record_column(row)))
      for visit in visits_to_print(visits, night_tags) { expect printed.has(visit.names()) }
    }
  })
}

// Each number is on the flipper that the other had, and nothing else has changed.
fn is_swapped(before: Observation, after: Observation) -> Bool {
  var expected = copy before
  for edit reading in expected.tags {
    other =
      before.tags.first_where(other => other.number != reading.number and other.flipper is not none)
    if reading.flipper is not none { reading.flipper = other?.flipper }
  }

  after == expected
}

test "the suggested slips are a plain model's, and each suggestion is followed as printed" (
  seed: u64,
) with Peers = FakeProjects {} {
  var rng = random.new(seed)
  with_projects(() => {
    drawn = drawn_records(edit rng)
    records = with_slips(edit rng, drawn)
    approvals = drawn_approvals(edit rng, records)
    night_tags = List<Text>.filled_by(3, _ => one_of(edit rng, numbers))
    arguments = night_tags.join(" ") + approving(approvals.map(one => "{one}"))
    Peers.records = records
    report = run_command(arguments).stdout

    found = closure(records, night_tags, approvals)
    printed = visits_to_print(approved_visits(found, approvals), night_tags)
    for visit in printed {
      id = visit.records[0].id
      expect report.contains(" on {id} may have their flippers swapped")
        == looks_swapped(visit, printed)
      for earlier in printed {
        expect report.contains("--approve {id}:copy-of:{earlier.records[0].id}\n")
          == looks_like_late_copy(visit, earlier, approvals)
      }
    }

    for offered in offered_in(report) {
      accepted = offered.trim_prefix(" --approve ")
        .split_text(" --approve ")
        .map(text => parse_approval(text))
      run = run_command(arguments + offered)
      expect run.exit_code == 0
        and accepted.all(one => not run.stdout.contains("{one} wasn't used"))
      if accepted[0].change is :number(_, _) { continue }

      before = printed.first_where(visit => visit.records[0].id == accepted[0].record)
        else panic("it's printed")
      after = approved_visits(found, approvals + accepted)
          .first_where(visit => visit.records.any(record => record.id == accepted[0].record))
        else panic("it was found")
      expect histories_in(run.stdout).any(history => history.contains(after.names()))
      if accepted[0].change is :copy_of(original) {
        expect after.records[0].id == original
      } else {
        expect is_swapped(before.observation(), after.observation())
      }
    }
  })
}

test "no number is called misread that a plain model finds with another on a second sighting" (
  seed: u64,
) with Peers = FakeProjects {} {
  var rng = random.new(seed)
  with_projects(() => {
    for _ in 0..5 {
      drawn = drawn_records(edit rng)
      records = with_slips(edit rng, drawn)
      approvals = drawn_approvals(edit rng, records)
      night_tags = List<Text>.filled_by(1 + rng.below(2), _ => one_of(edit rng, numbers))
      Peers.records = records
      Peers.asked = []
      run = run_command(night_tags.join(" ") + approving(approvals.map(one => "{one}")))
      expect run.exit_code == 0

      asked = Peers.asked.filter_map(one => "{try one.strip_prefix("north ")}")
      visits = visits_in_evidence(
        closure(records, night_tags, approvals),
        closure(records, asked, approvals),
        approvals,
      )
      for visit in visits {
        for number in read_together_elsewhere(visit, visits) {
          expect not run.stdout.contains("- {number} on {visit.records[0].id} may be ")
        }
      }
    }
  })
}

test "the nests by season are a plain model's, and the month changes nothing else" (seed: u64)
    with Peers = FakeProjects {} {
  var rng = random.new(seed)
  with_projects(() => {
    drawn = drawn_records(edit rng)
    records = over_the_year(edit rng, with_slips(edit rng, drawn))
    approvals = drawn_approvals(edit rng, records)
    night_tags = List<Text>.filled_by(3, _ => one_of(edit rng, numbers))
    arguments = night_tags.join(" ") + approving(approvals.map(one => "{one}"))
    Peers.records = records
    without = run_command(arguments)

    visits = approved_visits(closure(records, night_tags, approvals), approvals)
    histories = printed_tables(without.stdout).map(
      rows => rows.map(
        row => visits.first_where(visit => visit.names() == record_column(row))
          else panic("it was found")
      )
    )
    var last_lines = Set<Text>()
    for month in [1, 7, 2 + rng.below(11)] {
      run = run_command("{arguments} --seasons {month}")
      expect run.exit_code == without.exit_code and run.stderr == without.stderr
      expect run.stdout == "{without.stdout}\n{nests_by_season(histories, month)}"
      last_lines.add(run.stdout.lines().last() else panic("there's a report"))
    }

    expect last_lines.size == 1
  })
}

test "a bad command line or a missing address is refused before any search"
    with Peers = FakeProjects {} {
  with_projects(() => {
    (arguments, message) = each(
      ("", "TAG"),
      ("A1 'AB12?4'", "isn't a tag number"),
      ("A1 --approve B8=B3", "must look like"),
      ("A1 --approvals missing", "no such file"),
      ("PARTNER_PROJECT_URL= A1", "PARTNER_PROJECT_URL"),
    )
    run = run_command(arguments)
    expect run.exit_code == 2 and run.stderr.contains(message) and Peers.asked.is_empty()
  })
}
