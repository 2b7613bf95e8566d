// The number that's stamped on a flipper tag.

// It has one spelling, so two readings of a tag are equal however they were typed.
pub type Tag = Text where is_normalized(it), "must be capital letters and digits"

fn is_normalized(text: Str) -> Bool {
  not text.is_empty() and text.bytes.all(c => c is 'A'..='Z' | '0'..='9')
}

// Reads a number as people write it, such as "ab-1234" for AB1234. Leading zeros count.
pub fn parse_tag(written: Str) -> Tag? {
  Tag.of(written.upper_ascii().replace(" ", "").replace("-", ""))
}

test parse_tag {
  "AB1234"    => "AB1234"
  " ab-12 34" => "AB1234"
  "0071"      => "0071"
  ""          => none
  " - "       => none
  "AB12?4"    => none
  "AB1,AB2"   => none
  "Ñ12"       => none
}
