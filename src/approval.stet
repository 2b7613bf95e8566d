// The user's word that one record has a misread number.
import ./record { Name, RecordId }
import ./tag { Tag, parse_tag }

// It's written as north/17:AB1284=AB1234.
pub data Approval { record: RecordId, written: Tag, meant: Tag }

pub Approval is Shown {
  fn text(self) -> Text { "{@record}:{@written}={@meant}" }
}

pub Approval is FromText {
  misfit = "must look like north/17:AB1284=AB1234"

  fn read(text: Str) -> Approval? {
    (project, rest) = text.cut('/')
    (id, numbers) = (try rest).cut(':')
    (written, meant) = (try numbers).cut('=')
    Approval {
      record: RecordId { project: try Name.of(project), id: try Name.of(id) },
      written: try parse_tag(written),
      meant: try parse_tag(try meant),
    }
  }
}

pub type BadApproval { pub line_number: Int }

// Reads a file that has an approval on each line. A # begins a comment.
pub fn parse_approvals(text: Str) -> List<Approval> {
  var approvals = List<Approval>()
  for at, line in text.trim_prefix("\u{feff}").lines() {
    entry = line.cut('#').0.trim()
    if entry.is_empty() { continue }
    approvals.push(Approval.read(entry) else fail BadApproval { line_number: at + 1 })
  }

  approvals
}

test "a file may have comments, blank lines and Windows line endings" {
  approvals = parse_approvals("\u{feff}# 2027\r\n\r\n north/N-1:b-8=B3  # see photo\r\n")
  expect "{approvals[0]}" == "north/N-1:B8=B3" and approvals.size == 1
}

test "a line that isn't an approval is refused" {
  line = each("B8=B3", "north/1:B8", "north/1:B8=", "/1:B8=B3", "north/1:B8=B3=B5")
  expect parse_approvals("# 2027\n{line}") fails BadApproval { line_number: 2 }
}
