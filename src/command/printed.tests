// Reads the parts of a report back.

// Returns no lines if there's no such section.
fn lines_under(title: Str, report: Str) -> List<Text> {
  section = report.cut_text("\n\n{title}\n").1 else return []
  section.cut_text("\n\n").0.lines().map(line => "{line.trim_prefix("  ")}")
}

pub fn approvals_in(report: Str) -> List<Text> { lines_under("Approvals", report) }

pub fn season_lines_in(report: Str) -> List<Text> {
  expect report.split_text("\n\n").last() is some(last) and last.starts_with("Nests by season\n")
  lines_under("Nests by season", report)
}

// Returns the rows of each printed history, without their headings.
pub fn printed_tables(report: Str) -> List<List<Text>> {
  sections = report.split_text("\n\n").filter(section => section.starts_with("Turtle "))
  sections.map(section => section.lines()[2..].map(row => "{row.trim()}"))
}

pub fn record_column(row: Str) -> Text {
  (row.split_text("  ").last() else panic("a row has cells")).trim()
}

// Returns the records of each printed history.
pub fn histories_in(report: Str) -> List<Text> {
  printed_tables(report).map(rows => rows.map(row => record_column(row)).join(", "))
}

// Returns the arguments on each "To accept:" line.
pub fn offered_in(report: Str) -> List<Text> {
  report.lines().filter_map(line => "{try line.cut_text("To accept:").1}")
}
