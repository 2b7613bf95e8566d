// Words the night's findings for the patrol and the projects.
import printf
import unicode
import ./history { History, history_of, turtles_reached, wearers_by_number }
import ./record { Millimeters, Reading }
import ./reply { Unreadable }
import ./sighting { Sighting }
import ./tag { Tag }
import ./turtles { Turtles }

pub data Findings { night_tags: List<Tag>, turtles: Turtles, unreadable: List<Unreadable> }

// The number that each printed turtle goes by in this report.
type Labels = Map<Size, Int>

pub fn report(findings: Findings) -> Text {
  var labels = Labels()
  for at, turtle in turtles_reached(findings.turtles, findings.night_tags) {
    labels[turtle] = at + 1
  }

  var sections = List<Text>()
  if not findings.unreadable.is_empty() { sections.push(left_out(findings.unreadable)) }
  sections.push(tonight(findings, labels))
  for turtle, label in labels {
    sections.push(history_table(history_of(findings.turtles, turtle), label))
  }

  sections.join("\n")
}

// A server chose some of these words, so they're made safe for a terminal.
fn section(title: Str, lines: [Text]) -> Text {
  "{title}\n" + lines.map(line => "  {printf.replace_control_chars(line)}\n").join("")
}

fn aligned(rows: [List<Text>]) -> List<Text> {
  unicode.format_table(rows, []).lines().map(line => "{line}")
}

fn left_out(unreadable: [Unreadable]) -> Text {
  section(
    "WARNING: these records couldn't be read, so a history may be incomplete",
    unreadable.map(record => "{record.name}: {record.reason}"),
  )
}

fn tonight(findings: Findings, labels: Labels) -> Text {
  wearers = wearers_by_number(findings.turtles)
  var rows = List<List<Text>>()
  for tag in findings.night_tags {
    answer = if wearers.get(tag) is some(turtles) {
      turtles.map(turtle => "Turtle {labels[turtle]}").join(" or ")
    } else {
      "no sightings"
    }

    rows.push([tag, answer])
  }

  section("Tonight's tags", aligned(rows))
}

fn history_table(history: History, label: Int) -> Text {
  var rows: List<List<Text>> = [
    ["Night", "Activity", "Interval", "Beach", "Shell", "Tags", "Record"],
  ]
  for sighting in history.sightings {
    observation = sighting.observation
    rows.push([
      "{observation.night}",
      observation.activity.name,
      interval(history, sighting),
      observation.beach,
      observation.shell.map(length => centimeters(length)) else "",
      observation.tags.map(reading => tag_as_read(reading)).join(", "),
      "{sighting.id}" + sighting.copies.map(other => " = {other.id}").join(""),
    ])
  }

  species = history.species()?.title else "species unknown"
  nests = history.nest_count().with_noun("nest", "nests")
  section(
    "Turtle {label}: {species}, {nests}, tagged {history.numbers().join(", ")}",
    aligned(rows),
  )
}

fn interval(history: History, sighting: Sighting) -> Text {
  if sighting.observation.activity is not :nest { return "" }
  days = history.days_since_nest(sighting.observation.night) else return ""
  if days < 365 { "{days} days" } else { "{days} days ({(F64(days) / 365.25).to_fixed(1)} years)" }
}

fn centimeters(length: Millimeters) -> Text { "{length / 10}.{length % 10} cm" }

fn tag_as_read(reading: Reading) -> Text {
  var words: List<Text> = [reading.number]
  if reading.flipper is some(flipper) { words.push(flipper.code) }
  if reading.event is not :seen { words.push(reading.event.name) }
  words.join(" ")
}
