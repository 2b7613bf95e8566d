// Words the night's findings for the patrol and the projects.
import printf
import time { Date, Month }
import unicode
import ./approval { Approval }
import ./conflict { Problem, growth_mm_per_year, measuring_error_mm, min_days_between_nests }
import ./history {
  History, Nest, are_separate_turtles, histories_of, history_of, leave_nothing_out,
  mentions_by_number, turtles_reached,
}
import ./misreading { guesses, suggestions }
import ./nearby { Nearby }
import ./notices { Notice, notices }
import ./record { Millimeters, Observation, Reading, Record, RecordId }
import ./reply { Unreadable }
import ./review { Contradiction, DifferingCopy, RefusedLink, contradictions }
import ./seasons { by_project, by_season, season_name }
import ./sighting { Sighting, is_in_date_order, no_record_twice }
import ./slips { late_copies, swapped_flippers }
import ./sources { Source }
import ./tag { Tag }
import ./turtles { Turtles }
import ./verdict { Reason, Verdict }

pub data Findings {
  night_tags: List<Tag>,
  approvals: List<Approval>,
  verdicts: List<Verdict> = [],    // in the order that the report lists those that were followed
  records: Map<RecordId, Record>,  // as the projects wrote them
  turtles: Turtles,
  nearby: Nearby,
  unreadable: List<Unreadable>,
}

// The number that each printed turtle goes by in this report.
type Labels = Map<Size, Int>

// The nests are only counted by season if there's a month in which the seasons begin.
pub fn report(findings: Findings, today: Date, seasons_begin: Month? = none) -> Text {
  proved require no_record_twice(findings.turtles.sightings)
    and is_in_date_order(findings.turtles.sightings)
  claim history_tables.calls.size == 1
  claim before history_tables(histories) {
    leave_nothing_out(histories, findings.turtles.sightings, findings.night_tags)
  }

  reached = turtles_reached(findings.turtles, findings.night_tags)
  var labels = Labels()
  for at, turtle in reached { labels[turtle] = at + 1 }

  var sections: List<Text> = [left_out(findings.unreadable), tonight(findings, labels)]
  histories = histories_of(findings.turtles, reached)
  sections += history_tables(histories)
  on_approvals = notices(
    findings.approvals,
    findings.verdicts,
    findings.turtles,
    Set.of(reached),
    findings.night_tags,
  ).map(notice => notice_line(notice, labels))
  sections.push(section("Approvals", on_approvals))
  to_review = contradictions(findings.turtles, reached, findings.nearby.stray_copies, today)
    .flat_map(one => contradiction_lines(one, findings.turtles, labels))
  sections.push(section("Contradictions for the projects to review", to_review))
  misreadings =
    suggestion_lines(findings.nearby.turtles, findings.night_tags, nearby_labels(findings, labels))
  sections.push(
    section("Likely misreadings (not applied)", misreadings + slip_lines(findings, reached))
  )
  if seasons_begin is some(month) {
    sections.push(section("Nests by season", season_lines(histories, month)))
  }

  sections.filter(text => not text.is_empty()).join("\n")
}

// A section with no lines is left out. A server chose some of the words, so they're made safe for a
// terminal.
fn section(title: Str, lines: [Text]) -> Text {
  if lines.is_empty() { return "" }
  "{title}\n" + lines.map(line => "  {printf.replace_control_chars(line)}\n").join("")
}

fn aligned(rows: [List<Text>]) -> List<Text> {
  unicode.format_table(rows, []).lines().map(line => "{line}")
}

fn left_out(unreadable: [Unreadable]) -> Text {
  section(
    "WARNING: these records couldn't be read, so a history may be incomplete",
    unreadable.map(record => "{record.name}: {record.reason}"),
  )
}

fn tonight(findings: Findings, labels: Labels) -> Text {
  mentions = mentions_by_number(findings.turtles)
  var rows = List<List<Text>>()
  for tag in findings.night_tags {
    answer = if mentions.get(tag) is some(turtles) {
      turtles
        .map(turtle => "Turtle {labels[turtle]}" + doubt(history_of(findings.turtles, turtle), tag))
        .join(" or ")
    } else {
      "no sightings"
    }

    rows.push([tag, answer])
  }

  section("Tonight's tags", aligned(rows))
}

// Says why the turtle that was met with this number may not be her, if there's a reason.
fn doubt(history: History, number: Tag) -> Text {
  if not history.numbers().has(number) { return " (but only on a copy that was overruled)" }
  history.absence(number).map(why => " (but {why.reason})") else ""
}

fn history_tables(histories: [History]) -> List<Text> {
  proved require are_separate_turtles(histories)

  List.filled_by(histories.size, at => history_table(histories[at], label: at + 1))
}

fn history_table(history: History, label: Int) -> Text {
  var rows: List<List<Text>> = [
    ["Night", "Activity", "Interval", "Beach", "Shell", "Tags", "Record"],
  ]
  for sighting in history.sightings {
    observation = sighting.observation
    rows.push([
      "{observation.night}",
      observation.activity.name,
      interval(history, sighting),
      observation.beach,
      shell_length(observation),
      tags_as_read(observation),
      "{sighting.id}" + sighting.copies.map(other => " = {other.id}").join(""),
    ])
  }

  species = history.species()?.title else "species unknown"
  nests = history.nests().size.with_noun("nest", "nests")
  section(
    "Turtle {label}: {species}, {nests}, tagged {history.numbers().join(", ")}",
    aligned(rows),
  )
}

fn interval(history: History, sighting: Sighting) -> Text {
  if sighting.observation.activity is not :nest { return "" }
  days = history.days_since_nest(sighting.observation.night) else return ""
  if days < 365 { "{days} days" } else { "{days} days ({(F64(days) / 365.25).to_fixed(1)} years)" }
}

fn shell_length(observation: Observation) -> Text {
  observation.shell.map(length => centimeters(length)) else ""
}

fn centimeters(length: Millimeters) -> Text { "{length / 10}.{length % 10} cm" }

fn tags_as_read(observation: Observation) -> Text {
  observation.tags.map(reading => tag_as_read(reading)).join(", ")
}

fn tag_as_read(reading: Reading) -> Text {
  var words: List<Text> = [reading.number]
  if reading.flipper is some(flipper) { words.push(flipper.code) }
  if reading.event is not :seen { words.push(reading.event.name) }
  words.join(" ")
}

fn notice_line(notice: Notice, labels: Labels) -> Text {
  match notice {
    :followed(approval, turtle) => "- {what_was_done(approval)} (Turtle {labels[turtle]})."
    :kept_out(approval) => "- {what_was_done(approval)} (not printed)."
    :unused(approval, reason) => "- {approval} wasn't used: {why_unused(reason)}."
  }
}

fn why_unused(reason: Reason) -> Text {
  match reason {
    :overridden => "a later approval overrides it"
    :already_has(meant) => "that record already has {meant}"
    :species_differ => "the species differ among the records that it would bring together"
    :not_found(record) => "{record} wasn't found"
    :lacks_value => "no record of that sighting has that value"
    :lacks_number_or_overridden => "that record lacks the number, or a later approval overrides it"
  }
}

fn what_was_done(approval: Approval) -> Text {
  :number(written, meant) = approval.change else return "{approval} was followed"
  "{written} on {approval.record} was taken as {meant}"
}

fn contradiction_lines(
  contradiction: Contradiction,
  turtles: Turtles,
  labels: Labels,
) -> List<Text> {
  match contradiction {
    :refused_link(refused) => refusal_lines(refused, turtles, labels)
    :copy_differs(differing) => copy_lines(differing)
    :nest_recorded_twice(first, second) => [
      "- {first} and {second} give one turtle two nests in a night. They were counted as one.",
    ]
    :number_written_twice(record, number) => ["- {record} has {number} more than once."]
    :in_the_future(record, night) => ["- {record} is dated {night}, which is in the future."]
  }
}

fn refusal_lines(refused: RefusedLink, turtles: Turtles, labels: Labels) -> List<Text> {
  (a, b) = (labels[refused.first], labels[refused.second])
  heading = "- Turtles {min(a, b)} and {max(a, b)} share {refused.numbers.join(", ")}, "
    + "but {explanation(refused.conflict.problem)}:"

  witnesses = refused.conflict.witnesses.map(at => turtles.sightings[at])
  with_rows(heading, witnesses.map(sighting => record_row(sighting.id, sighting.observation)))
}

fn copy_lines(differing: DifferingCopy) -> List<Text> {
  (other, original) = (differing.other, differing.original)
  names = differing.details.map(detail => "{detail.name}").join(", ")

  // A number that's twice on the record would repeat its sentence.
  attributions = Set.of(differing.sources.map(source => " {attribution(source, differing.used)}"))
  with_rows(
    "- {other.id} is a copy of {original}, but they differ in: {names}. {original} was used."
      + attributions.keys().join(""),
    [record_row(original, differing.used), record_row(other.id, other.observation)],
  )
}

fn attribution(source: Source, used: Observation) -> Text {
  match source.gap {
    :species => "The species is from {source.record}."
    :shell => "The shell is from {source.record}."
    :flipper(at) => "The flipper of {used.tags[at].number} is from {source.record}."
  }
}

fn with_rows(heading: Str, rows: [List<Text>]) -> List<Text> {
  ["{heading}"] + aligned(rows).map(row => "    {row}")
}

fn record_row(id: RecordId, observation: Observation) -> List<Text> {
  [
    "{id}",
    "{observation.night}",
    observation.activity.name,
    observation.beach,
    observation.species?.title else "",
    shell_length(observation),
    tags_as_read(observation),
  ]
}

fn explanation(problem: Problem) -> Text {
  slack = centimeters(measuring_error_mm)
  match problem {
    :different_species => "they're of different species"
    :shell_shrank => "the shell would have shrunk by over {slack}"
    :shell_grew_too_fast =>
      "the shell would have grown by over {slack} plus {centimeters(growth_mm_per_year)} a year"
    :tag_moved(number) => "{number} would have moved to another flipper"
    :read_before_applied(number) => "{number} would have been on her before it was applied"
    :read_after_removed(number) => "{number} would have been on her after it was removed"
    :nests_too_close => "she would have nested twice in under {min_days_between_nests} days"
    :nests_on_two_beaches => "she would have nested on two beaches in one night"
    :alive_after_death => "she would have come ashore after she was found dead"
    :tag_came_back(number, flipper) => "{number} would have come back to the {flipper.title} flipper after another tag took its place"
  }
}

// Gives the printed turtles the same labels among the nearby ones.
fn nearby_labels(findings: Findings, labels: Labels) -> Labels {
  var label_of = Map<RecordId, Int>(), found = Labels()
  for at, sighting in findings.turtles.sightings {
    label_of[sighting.id] = labels.get(findings.turtles.turtle_of(at)) else continue
  }

  for at, sighting in findings.nearby.turtles.sightings {
    found[findings.nearby.turtles.turtle_of(at)] = label_of.get(sighting.id) else continue
  }

  found
}

fn suggestion_lines(turtles: Turtles, night_tags: [Tag], labels: Labels) -> List<Text> {
  var lines = List<Text>()
  for guess in guesses(turtles, night_tags) {
    wearer = described(turtles, guess.wearer, labels)
    lines.push("- Tonight's {guess.written} may be {guess.meant}, on {wearer}.")
  }

  for suggestion in suggestions(turtles, labels.keys()) {
    turtle = described(turtles, suggestion.turtle, labels)
    wearer = described(turtles, suggestion.wearer, labels)
    effect = match suggestion.effect {
      :explains_stray_number => "which {turtle} also carries"
      :joins_histories => "which would join {turtle} to {wearer}"
      :moves_record => "which would move that record from {turtle} to {wearer}"
    }

    lines.push("- {suggestion.written} on {suggestion.record} may be {suggestion.meant}, {effect}.")
    if suggestion.is_backed { lines.push("    Another tag on that record agrees.") }
    if not suggestion.is_certain {
      lines.push("    Another turtle shares a number with her, so it may turn out otherwise.")
    }

    lines.push(to_accept([suggestion.approval()]))
  }

  lines
}

fn slip_lines(findings: Findings, reached: [Size]) -> List<Text> {
  printed = reached.flat_map(turtle => history_of(findings.turtles, turtle).sightings)
  var lines = List<Text>()
  for swap in swapped_flippers(printed, findings.records) {
    lines.push(
      "- {swap.numbers.join(" and ")} on {swap.record} may have their flippers swapped: "
        + "{swap.opposed} readings have them the other way around, and {swap.agreeing} this way."
    )
    lines.push(to_accept(swap.corrections))
  }

  for late in late_copies(printed, findings.records, findings.verdicts) {
    lines.push("- {late.later} may be a copy of {late.earlier}, dated the next morning.")
    lines.push(to_accept([late.approval()]))
  }

  lines
}

fn to_accept(approvals: [Approval]) -> Text {
  "    To accept:" + approvals.map(approval => " --approve {approval}").join("")
}

// A turtle that isn't printed has no label, so she's described.
fn described(turtles: Turtles, turtle: Size, labels: Labels) -> Text {
  if labels.get(turtle) is some(label) { return "Turtle {label}" }
  history = history_of(turtles, turtle)
  last = history.sightings[history.sightings.size - 1].observation
  "the {history.species()?.title else "turtle"} tagged {history.numbers().join(", ")} (last seen {last.night})"
}

fn season_lines(histories: [History], first_month: Month) -> List<Text> {
  // **The month never changes the last line.**
  claim result.last() == total_line(histories)

  var lines = List<Text>()
  for at, history in histories {
    for season, nests in by_season(history.nests(), first_month) {
      lines.push("Turtle {at + 1}, {season_name(season, first_month)}: {counted(nests)}")
    }
  }

  lines.push(total_line(histories))
  lines
}

fn total_line(histories: [History]) -> Text {
  "In all: {counted(histories.flat_map(history => history.nests()))}"
}

// These counts have no commas, as in "1000 nests". `with_noun` would write "1,000 nests".
fn counted(nests: [Nest]) -> Text {
  if nests.is_empty() { return "0 nests" }
  shares = by_project(nests).map(((project, count)) => "{project} {count}")
  "{nests.size} {if nests.size == 1 { "nest" } else { "nests" }} ({shares.join(", ")})"
}
