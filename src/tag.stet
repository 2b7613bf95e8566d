// The number that's stamped on a flipper tag.

// It has one spelling, so two readings of a tag are equal however they were typed. It's never a
// placeholder, so none can be searched for, suggested or linked by.
pub type Tag = Text
  where is_normalized(it) and not means_no_tag(it),
    "must be capital letters and digits, and not a placeholder"

fn is_normalized(text: Str) -> Bool {
  not text.is_empty() and text.bytes.all(c => c is 'A'..='Z' | '0'..='9')
}

// Reads a number as people write it, such as "ab-1234" for AB1234. Leading zeros count.
pub fn parse_tag(written: Str) -> Tag? { Tag.of(normalized(written)) }

fn normalized(written: Str) -> Text { written.upper_ascii().replace(" ", "").replace("-", "") }

// Whether this is what a data sheet writes for a bare flipper. That includes writing nothing.
pub fn is_placeholder(written: Str) -> Bool { means_no_tag(normalized(written)) }

fn means_no_tag(text: Str) -> Bool {
  text.bytes.all(c => c == '0') or text is "NONE" | "NA" | "N/A" | "NOTAG" | "UNKNOWN"
}

// Characters that are taken for each other on a worn tag under a red torch, or in handwriting.
const confusable: List<Text> = [
  "06", "08", "09", "14", "17", "27", "35", "38", "49", "56", "68", "69", "89",
  "0O", "1I", "2Z", "5S", "8B", "CG", "EF", "MN", "PR", "UV",
]

// Returns the numbers that are one slip away: a confusable character, or two neighbors swapped.
pub fn lookalikes(number: Tag) -> List<Tag> {
  var found = List<Text>()
  for at, c in number.bytes {
    for pair in confusable {
      if not pair.has(c) { continue }
      other = if pair[0] == c { pair[1..] } else { pair[..1] }
      found.push("{number[..at]}{other}{number[at + 1..]}")
    }

    if at > 0 and number[at - 1] != c {
      found.push("{number[..at - 1]}{Char(c)}{Char(number[at - 1])}{number[at + 1..]}")
    }
  }

  found.filter_map(text => Tag.of(text))
}

test parse_tag {
  "AB1234"    => "AB1234"
  " ab-12 34" => "AB1234"
  "0071"      => "0071"
  ""          => none
  " - "       => none
  "000"       => none
  "No Tag"    => none
  "AB12?4"    => none
  "AB1,AB2"   => none
  "Ñ12"       => none
}

expect lookalikes("A31").join(" ") == "A51 A81 3A1 A34 A37 A3I A13"
expect lookalikes("AA").is_empty()

// The search relies on this to find the records that have misread a known number.
test "a number is a lookalike of each of its lookalikes" {
  for c in "ABCDEFGHIJKLMNOPQRSTUVWXYZ0123456789".chars {
    number = Tag("A{c}7")
    expect lookalikes(number).all(other => other != number and lookalikes(other).has(number))
  }
}
