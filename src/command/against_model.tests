// Runs the command on drawn records, copies and approvals, and compares what it prints with the
// plain model in model.tests.
import time { Date }
import server/scenarios { Peers }
import ../approval { Approval, parse_approval }
import ../drawn { numbers }
import ../fake_projects { FakeProjects }
import ../model {
  Visit, adds_nothing, all_numbers, approved_visits, closure, correct, expect_well_linked,
  looks_like_late_copy, looks_swapped, nests_by_season, numbers_of, read_together_elsewhere, row_of,
  shell_and_tags, sources_against, visits_in_evidence, visits_to_print,
}
import ../record { Observation, Record, RecordId }
import ./printed { approvals_in, histories_in, offered_in, printed_tables, record_column }
import ./trials { each_trial }

with scenarios, Peers = FakeProjects {}

fn expect_rows_to_show(rows: [Text], history: [Visit]) {
  expect history.map(visit => visit.observation().night).is_sorted()
  var nests = List<Date>()
  for at, row in rows {
    observation = history[at].observation()
    expect row.starts_with("{observation.night}  {observation.activity.name}")
    expect numbers.all(number => row.contains(number) == numbers_of(observation).has(number))
    expect row.words()
      .list()
      .join(" ")
      .ends_with("{observation.beach.trim()}{shell_and_tags(observation)} {history[at].names()}")
    if observation.activity is :nest
        and nests.last_where(night => night < observation.night) is some(previous) {
      expect row.contains(" {observation.night.day_number() - previous.day_number()} days")
    } else {
      expect not row.contains("days")
    }

    if observation.activity is :nest { nests.push(observation.night) }
  }
}

// Each of the night's numbers is answered with every turtle that has it on any record, and no
// other.
fn expect_tonight_to_be_answered(report: Str, night_tags: [Text], histories: [List<Visit>]) {
  for tag in night_tags {
    line =
      report.lines().first_where(line => line.starts_with("  {tag}  ")) else panic("it's listed")
    var holders = 0
    for at, history in histories {
      if not history.any(visit => all_numbers(visit).has(tag)) { continue }
      holders += 1
      is_worn = history.any(visit => numbers_of(visit.observation()).has(tag))
      expect "{line} ".contains("Turtle {at + 1} ")
      expect line.contains("Turtle {at + 1} (but only on a copy") != is_worn
    }

    expect line.count("Turtle ") == holders and line.contains("no sightings") == (holders == 0)
  }
}

// Each turtle that shares a number is set against the first that was seen with it, and no other is.
fn expect_refusals_to_be_told(report: Str, histories: [List<Visit>]) {
  var pairs = Set<(Int, Int)>()
  for number in numbers {
    var wearers = List<(Date, RecordId, Int)>()
    for at, history in histories {
      first =
        history.first_where(visit => numbers_of(visit.observation()).has(number)) else continue
      wearers.push((first.observation().night, first.records[0].id, at + 1))
    }

    labels = wearers.sorted().map(wearer => wearer.2)
    for label in labels {
      if label != labels[0] { pairs.add((min(label, labels[0]), max(label, labels[0]))) }
    }
  }

  for (a, b) in pairs { expect report.contains("- Turtles {a} and {b} share ") }
  expect report.count("- Turtles ") == pairs.size
}

// Each copy that differs has the two rows under its line, and no other copy has a line.
fn expect_copies_to_be_shown(report: Str, visits: [Visit]) {
  lines = report.lines()
  for visit in visits {
    for other in visit.records[1..] {
      found = lines.find_where(line => line.starts_with("  - {other.id} is a copy of "))
      expect (found is none) == adds_nothing(other.observation, visit.observation())
      at = found else continue
      expect lines[at].ends_with(" was used." + sources_against(other.observation, visit))
      expect lines[at + 1].words().list().join(" ")
        == row_of(visit.records[0].id, visit.observation())
      expect lines[at + 2].words().list().join(" ") == row_of(other.id, other.observation)
    }
  }
}

// One that's followed is listed with its turtle if she's printed, and any other is pointed out.
fn expect_approvals_to_be_told(
  report: Str,
  approvals: [Approval],
  all_visits: [Visit],
  histories: [List<Visit>],
  strays: [Record],
) {
  for approval in approvals {
    if approval.change is :number(_, _) { continue }
    is_followed = all_visits.any(visit => visit.followed.has(approval))

    // The model doesn't know which copies a lookalike finds, and one may have the value.
    var scratch = strays.map(record => record.observation)
    var is_on_a_stray = false
    for at, stray in strays {
      if correct(edit scratch[at], stray.observation, approval.change) { is_on_a_stray = true }
    }

    is_unused = report.contains("- {approval} wasn't used: ")
    expect is_unused != is_followed or (not is_followed and is_on_a_stray)
    turtle = histories.find_where(
      history => history.any(visit => visit.records.any(record => record.id == approval.record))
    )
    if not is_unused and turtle is some(at) {
      expect report.count("- {approval} was followed (Turtle {at + 1}).") == 1
    } else {
      expect not report.contains("- {approval} was followed")
    }
  }
}

// One that's followed is listed if its turtle is printed, or if its number leads to one that is.
fn expect_numbers_to_be_told(
  report: Str,
  night_tags: [Text],
  approvals: [Approval],
  all_visits: [Visit],
  histories: [List<Visit>],
) {
  in_report = night_tags + histories.flat_map(history => history.flat_map(one => all_numbers(one)))
  var not_printed = List<Text>()
  for approval in approvals {
    :number(written, meant) = approval.change else continue
    taken = "- {written} on {approval.record} was taken as {meant} "
    visit = all_visits.first_where(visit => visit.followed.has(approval))
    expect report.contains("- {approval} wasn't used: ") == (visit is none)
    expect report.contains("- {approval} wasn't used: that record already has {meant}.\n")
      == (visit is none and all_visits.any(one => one.last_words.has(approval)))
    if histories.find_where(history => history.any(one => one == visit)) is some(at) {
      expect report.count(taken) == 1 and report.contains("{taken}(Turtle {at + 1}).")
    } else if visit is not none and in_report.has(written) {
      not_printed.push_unique("{taken}(not printed).")
    } else {
      expect not report.contains(taken)
    }
  }

  expect approvals_in(report).filter(line => line.ends_with("(not printed).")) == not_printed
}

// The model never looks for lookalikes, so this also shows that they change no history.
test "the histories are those of a plain closure, for drawn records, copies and approvals" (
  seed: u64,
) {
  each_trial(seed, count: 5, :ordinary, :one_or_two, (trial, _) => {
    run = trial.run()
    expect run.exit_code == 0

    found = trial.found()
    all_visits = approved_visits(found, trial.approvals)
    visits = visits_to_print(all_visits, trial.night_tags)
    tables = printed_tables(run.stdout)
    expect tables.flat_map(rows => rows.map(row => record_column(row))).sorted()
      == visits.map(visit => visit.names()).sorted()

    histories = tables.map(
      rows => rows.filter_map(
        row => visits.first_where(visit => visit.names() == record_column(row))
      )
    )
    expect_well_linked(histories.map(history => history.map(visit => visit.observation())))
    for at, rows in tables { expect_rows_to_show(rows, histories[at]) }
    expect_tonight_to_be_answered(run.stdout, trial.night_tags, histories)
    expect_refusals_to_be_told(run.stdout, histories)
    expect_copies_to_be_shown(run.stdout, visits)
    strays = trial.records.filter(record => not found.has(record))
    expect_approvals_to_be_told(run.stdout, trial.approvals, all_visits, histories, strays)
    expect_numbers_to_be_told(run.stdout, trial.night_tags, trial.approvals, all_visits, histories)
  })
}

test "whatever a copy contradicts is put down to the record that said it, as in a plain model" (
  seed: u64,
) {
  each_trial(seed, count: 5, :of_one_sighting, :all, (trial, _) => {
    expect_copies_to_be_shown(trial.run().stdout, approved_visits(trial.records, trial.approvals))
  })
}

// It takes the report's word for which numbers were changed, and knows no rule for approving them.
test "a sighting that the written numbers lead to is printed, unless the report says why not" (
  seed: u64,
) {
  each_trial(seed, count: 5, :ordinary, :one_or_two, (trial, _) => {
    report = trial.run().stdout

    others = trial.approvals.filter(approval => approval.change is not :number(_, _))
    var visits = approved_visits(trial.found(), others)
    for edit visit in visits {
      ids = visit.records.map(record => record.id)
      for edit record in visit.records {
        record.observation.tags.retain(
          reading => not ids.any(id => report.contains("- {reading.number} on {id} was taken as "))
        )
      }
    }

    printed = printed_tables(report).flat_map(rows => rows.map(row => record_column(row)))
    for visit in visits_to_print(visits, trial.night_tags) { expect printed.has(visit.names()) }
  })
}

// Each number is on the flipper that the other had, and nothing else has changed.
fn is_swapped(before: Observation, after: Observation) -> Bool {
  var expected = copy before
  for edit reading in expected.tags {
    other =
      before.tags.first_where(other => other.number != reading.number and other.flipper is not none)
    if reading.flipper is not none { reading.flipper = other?.flipper }
  }

  after == expected
}

test "the suggested slips are a plain model's, and each suggestion is followed as printed" (
  seed: u64,
) {
  each_trial(seed, count: 1, :with_slips, :three, (trial, _) => {
    report = trial.run().stdout
    printed = visits_to_print(trial.visits(), trial.night_tags)
    for visit in printed {
      id = visit.records[0].id
      expect report.contains(" on {id} may have their flippers swapped")
        == looks_swapped(visit, printed)
      for earlier in printed {
        expect report.contains("--approve {id}:copy-of:{earlier.records[0].id}\n")
          == looks_like_late_copy(visit, earlier, trial.approvals)
      }
    }

    for offered in offered_in(report) {
      accepted = offered.trim_prefix(" --approve ")
        .split_text(" --approve ")
        .map(text => parse_approval(text))
      run = trial.run(offered)
      expect run.exit_code == 0
        and accepted.all(one => not run.stdout.contains("{one} wasn't used"))
      if accepted[0].change is :number(_, _) { continue }

      before = printed.first_where(visit => visit.records[0].id == accepted[0].record)
        else panic("it's printed")
      after = approved_visits(trial.found(), trial.approvals + accepted)
          .first_where(visit => visit.records.any(record => record.id == accepted[0].record))
        else panic("it was found")
      expect histories_in(run.stdout).any(history => history.contains(after.names()))
      if accepted[0].change is :copy_of(original) {
        expect after.records[0].id == original
      } else {
        expect is_swapped(before.observation(), after.observation())
      }
    }
  })
}

test "no number is called misread that a plain model finds with another on a second sighting" (
  seed: u64,
) {
  each_trial(seed, count: 5, :with_slips, :one_or_two, (trial, _) => {
    run = trial.run()
    expect run.exit_code == 0

    asked = Peers.asked.filter_map(one => "{try one.strip_prefix("north ")}")
    visits = visits_in_evidence(
      trial.found(),
      closure(trial.records, asked, trial.approvals),
      trial.approvals,
    )
    for visit in visits {
      for number in read_together_elsewhere(visit, visits) {
        expect not run.stdout.contains("- {number} on {visit.records[0].id} may be ")
      }
    }
  })
}

test "the nests by season are a plain model's, and the month changes nothing else" (seed: u64) {
  each_trial(seed, count: 1, :with_slips_over_the_year, :three, (trial, edit rng) => {
    without = trial.run()

    visits = trial.visits()
    histories = printed_tables(without.stdout).map(
      rows => rows.map(
        row => visits.first_where(visit => visit.names() == record_column(row))
          else panic("it was found")
      )
    )
    var last_lines = Set<Text>()
    for month in [1, 7, 2 + rng.below(11)] {
      run = trial.run(" --seasons {month}")
      expect run.exit_code == without.exit_code and run.stderr == without.stderr
      expect run.stdout == "{without.stdout}\n{nests_by_season(histories, month)}"
      last_lines.add(run.stdout.lines().last() else panic("there's a report"))
    }

    expect last_lines.size == 1
  })
}
