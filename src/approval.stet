// The user's word that one record is wrong.
import ./record { Name, RecordId }
import ./tag { Tag, is_placeholder, parse_tag }

// It's written as north/17:AB1284=AB1234.
pub data Approval { record: RecordId, change: Change }

pub type Change = number(written: Tag, meant: Tag)

pub Approval is Shown {
  fn text(self) -> Text {
    match @change {
      :number(written, meant) => "{@record}:{written}={meant}"
    }
  }
}

// Returns both ends of a misread number.
pub fn Approval.numbers(self) -> List<Tag> {
  match @change {
    :number(written, meant) => [written, meant]
  }
}

pub type Mistake = malformed | placeholder

pub fn parse_approval(text: Str) -> Approval fails Mistake {
  (name, some(rest)) = text.cut(':') else fail Mistake.malformed
  change = parse_change(rest)
  Approval { record: parse_record_id(name) else fail Mistake.malformed, change }
}

fn parse_record_id(text: Str) -> RecordId? {
  (project, id) = text.cut('/')
  RecordId { project: try Name.of(project), id: try Name.of(try id) }
}

fn parse_change(text: Str) -> Change fails Mistake {
  (written, some(meant)) = text.cut('=') else fail Mistake.malformed
  if is_placeholder(written) or is_placeholder(meant) { fail Mistake.placeholder }
  :number(
    parse_tag(written) else fail Mistake.malformed,
    parse_tag(meant) else fail Mistake.malformed,
  )
}

pub type BadApproval { pub line_number: Int, pub mistake: Mistake }

// Reads a file that has an approval on each line. A # begins a comment.
pub fn parse_approvals(text: Str) -> List<Approval> {
  var approvals = List<Approval>()
  for at, line in text.trim_prefix("\u{feff}").lines() {
    entry = line.cut('#').0.trim()
    if entry.is_empty() { continue }
    approval = parse_approval(entry) catch mistake {
      fail BadApproval { line_number: at + 1, mistake }
    }

    approvals.push(approval)
  }

  approvals
}

test "a file may have comments, blank lines and Windows line endings" {
  approvals = parse_approvals("\u{feff}# 2027\r\n\r\n north/N-1:b-8=B3  # see photo\r\n")
  expect "{approvals[0]}" == "north/N-1:B8=B3" and approvals.size == 1
}

test "a line that isn't an approval is refused" {
  line = each("B8=B3", "north/1:B8", "/1:B8=B3", "north/1:B8=B3=B5", "north/1:B2?4=B3")
  expect parse_approvals("# 2027\n{line}") fails BadApproval { line_number: 2, mistake: :malformed }
}

test "a placeholder is refused on either side" {
  line = each("north/1:B8=", "north/1:=B8", "north/1:0-0=B8", "north/1:B8=n/a")
  expect parse_approvals("# 2027\n{line}") fails BadApproval {
    line_number: 2,
    mistake: :placeholder,
  }
}
