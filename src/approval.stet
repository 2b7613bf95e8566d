// The user's word that one record is wrong.
import time { Date }
import ./record { Activity, Flipper, Millimeters, Name, RecordId, TagEvent, in_millimeters }
import ./tag { Tag, is_placeholder, parse_tag }

// It's written as north/17:AB1284=AB1234, or in one of the other forms in README.md.
pub data Approval { record: RecordId, change: Change }

// `tag` is the number as the project wrote it, before any approval.
pub type Change =
  | number(written: Tag, meant: Tag)
  | night(written: Date, meant: Date)
  | activity(written: Activity, meant: Activity)
  | shell(written: Millimeters, meant: Millimeters?)
  | flipper(tag: Tag, written: Flipper, meant: Flipper?)
  | event(tag: Tag, written: TagEvent, meant: TagEvent)
  | copy_of(RecordId)
  | not_a_copy

pub Approval is Shown {
  fn text(self) -> Text {
    "{@record}:" + match @change {
      :number(written, meant) => "{written}={meant}"
      :night(written, meant) => "night:{written}={meant}"
      :activity(written, meant) => "activity:{written.name}={meant.name}"
      :shell(written, meant) => "shell:{length_text(written)}={length_text(meant)}"
      :flipper(tag, written, meant) => "flipper:{tag}:{written.code}={meant?.code else "none"}"
      :event(tag, written, meant) => "event:{tag}:{written.name}={meant.name}"
      :copy_of(original) => "copy-of:{original}"
      :not_a_copy => "not-a-copy"
    }
  }
}

fn length_text(length: Millimeters?) -> Text {
  length.map(known => "{F64(known) / 10}") else "none"
}

// Returns both ends of a misread number.
pub fn Approval.numbers(self) -> List<Tag> {
  if @change is :number(written, meant) { [written, meant] } else { [] }
}

// Returns the records that have to be fetched by id. A misread number leads to its own record.
pub fn Approval.records(self) -> List<RecordId> {
  match @change {
    :number(_, _) => []
    :copy_of(original) => [@record, original]
    else => [@record]
  }
}

pub fn Approval.is_about_copies(self) -> Bool { @change is :copy_of(_) | :not_a_copy }

pub table Mistake | advice: Literal {
  malformed       | "it must look like north/17:AB1284=AB1234, or another form of approval"
  placeholder     | "has a placeholder in place of a tag number"
  unknown_field   | "only a night, activity, shell, flipper, event or number can be corrected"
  bad_night       | "a night must be a real date, such as 2019-07-01"
  bad_activity    | "an activity must be nest, crawl or dead"
  bad_shell       | "a shell must be 0.1 to 300 cm, or none after the ="
  bad_flipper     | "a flipper must be FL, FR, RL or RR, or none after the ="
  bad_event       | "an event must be seen, applied or removed"
  own_copy        | "a record can't be a copy of itself"
}

pub fn parse_approval(text: Str) -> Approval fails Mistake {
  (name, some(rest)) = text.cut(':') else fail Mistake.malformed
  change = parse_change(rest)
  record = parse_record_id(name) else fail Mistake.malformed
  if change == :copy_of(record) { fail Mistake.own_copy }
  Approval { record, change }
}

fn parse_record_id(text: Str) -> RecordId? {
  (project, id) = text.cut('/')
  RecordId { project: try Name.of(project), id: try Name.of(try id) }
}

fn parse_change(text: Str) -> Change fails Mistake {
  if text == "not-a-copy" { return :not_a_copy }
  if text.strip_prefix("copy-of:") is some(original) {
    return :copy_of(parse_record_id(original) else fail Mistake.malformed)
  }

  (left, some(meant)) = text.cut('=') else fail Mistake.malformed
  match left.split(':').list() {
    [written] => {
      if is_placeholder(meant) { fail Mistake.placeholder }
      :number(parse_number(written), parse_number(meant))
    }
    ["night", written] => :night(parse_night(written), parse_night(meant))
    ["activity", written] => :activity(parse_activity(written), parse_activity(meant))
    ["shell", written] =>
      :shell(parse_shell(written), if meant == "none" { none } else { parse_shell(meant) })
    ["flipper", tag, written] => :flipper(
      parse_number(tag),
      parse_flipper(written),
      if meant == "none" { none } else { parse_flipper(meant) },
    )
    ["event", tag, written] => :event(parse_number(tag), parse_event(written), parse_event(meant))
    ["night" | "activity" | "shell" | "flipper" | "event", ..] => fail Mistake.malformed
    else => fail Mistake.unknown_field
  }
}

fn parse_number(text: Str) -> Tag {
  if is_placeholder(text) { fail Mistake.placeholder }
  parse_tag(text) else fail Mistake.malformed
}

fn parse_night(text: Str) -> Date { Date.parse(text) else fail Mistake.bad_night }

fn parse_activity(text: Str) -> Activity { Activity.from_name(text) else fail Mistake.bad_activity }

fn parse_shell(text: Str) -> Millimeters {
  centimeters = text.to_float() else fail Mistake.bad_shell
  in_millimeters(centimeters) else fail Mistake.bad_shell
}

fn parse_flipper(text: Str) -> Flipper {
  Flipper.all.first_where(flipper => flipper.code == text) else fail Mistake.bad_flipper
}

fn parse_event(text: Str) -> TagEvent { TagEvent.from_name(text) else fail Mistake.bad_event }

pub type BadApproval { pub line_number: Int, pub text: Text, pub mistake: Mistake }

// Reads a file that has an approval on each line. A # begins a comment.
pub fn parse_approvals(text: Str) -> List<Approval> {
  var approvals = List<Approval>()
  with_line_feeds = text.replace("\r\n", "\n").replace("\r", "\n")
  for at, line in with_line_feeds.trim_prefix("\u{feff}").lines() {
    entry = line.cut('#').0.trim()
    if entry.is_empty() { continue }
    approval = parse_approval(entry) catch mistake {
      fail BadApproval { line_number: at + 1, text: entry, mistake }
    }

    approvals.push(approval)
  }

  approvals
}

test "a file may have comments, blank lines and Windows line endings" {
  approvals = parse_approvals("\u{feff}# 2027\r\n\r\n north/N-1:b-8=B3  # see photo\r\n")
  expect "{approvals[0]}" == "north/N-1:B8=B3" and approvals.size == 1
}

test "however a file's lines end, each approval is read, and a mistake is on its own line" {
  var text = "", expected = List<Text>()
  for number in 1..=3 {
    approval = "north/{number}:B8=B3"
    line = each("", "# checked", approval, "{approval}  # checked")
    ending = each("\n", "\r", "\r\n")

    // An empty line needs a space here, or two endings would run together as one.
    if text.ends_with("\r") and line.is_empty() and ending == "\n" { text += " " }
    text += line + ending
    if line.starts_with(approval) { expected.push(approval) }
  }

  expect parse_approvals(text).map(approval => "{approval}") == expected
  expect parse_approvals("{text}B8") fails BadApproval { line_number: 4, text: "B8", .. }
}

test "a line that isn't an approval is refused" {
  line = each("B8=B3", "north/1:B8", "/1:B8=B3", "north/1:B8=B3=B5", "north/1:B2?4=B3")
  expect parse_approvals("# 2027\n{line}") fails BadApproval {
    line_number: 2,
    text: line,
    mistake: :malformed,
  }
}

test "a placeholder is refused on either side" {
  line = each(
    "north/1:B8=",
    "north/1:=B8",
    "north/1:0-0=B8",
    "north/1:B8=n/a",
    "north/1:flipper:N/A:FL=FR",
    "north/1:event::seen=applied",
  )
  expect parse_approvals("# 2027\n{line}") fails BadApproval {
    line_number: 2,
    text: line,
    mistake: :placeholder,
  }
}

test "each form is printed as it's read" {
  text = each(
    "north/1:night:2020-02-29=2019-07-01",
    "north/1:activity:nest=crawl",
    "north/1:shell:0.1=300",
    "north/1:shell:140.5=none",
    "north/1:flipper:A100:FL=RR",
    "north/1:flipper:A100:RL=none",
    "north/1:event:A100:applied=seen",
    "south/7:copy-of:north/7",
    "north/4:not-a-copy",
    "north/1:SHELL=NIGHT",
  )
  expect "{parse_approval(text)}" == text
}

test "every length is read to the millimeter" {
  for length in 1..=3000 {
    text = "north/1:shell:{length / 10}.{length % 10}4=none"
    expect parse_approval(text).change == :shell(length, none)
    expect parse_approval("{parse_approval(text)}") == parse_approval(text)
  }
}

fn mistake_in(text: Str) -> Mistake? {
  _ = parse_approval(text) catch mistake { return mistake }
  none
}

test mistake_in {
  "north/1:species:green=hawksbill"     => :unknown_field
  "north/1:beach:Norte=Sur"             => :unknown_field
  "north/1:night:2019-03-01=2019-02-29" => :bad_night
  "north/1:night:2019-03-01=none"       => :bad_night
  "north/1:activity:nest=none"          => :bad_activity
  "north/1:shell:none=104"              => :bad_shell
  "north/1:shell:104=0"                 => :bad_shell
  "north/1:shell:104=300.1"             => :bad_shell
  "north/1:shell:104=nan"               => :bad_shell
  "north/1:shell:104="                  => :bad_shell
  "north/1:flipper:A100:none=FL"        => :bad_flipper
  "north/1:flipper:A100:FL=front_right" => :bad_flipper
  "north/1:event:A100:applied=none"     => :bad_event
  "north/1:flipper:FL=FR"               => :malformed
  "north/1:flipper:A?00:FL=FR"          => :malformed
  "north/1:shell:A100:104=105"          => :malformed
  "south/7:copy-of:south/7"             => :own_copy
  "south/7:copy-of:north"               => :malformed
  "south/7:not-a-copy:north/1"          => :malformed
  "north/1:shell:104"                   => :malformed
}
