// The records and approvals that several of the command's test files use.
import ../record { Record, Species }
import ../samples { filed, seen }

// Returns the arguments that give these approvals, each after a space.
pub fn approving(approvals: [Text]) -> Text { approvals.map(one => " --approve {one}").join("") }

// Each is given as its record's name and its night.
pub fn nests_of_a100(nests: [(Str, Str)]) -> List<Record> {
  nests.map(((name, night)) => filed(name, seen(night, "A100:L")))
}

// One turtle goes back and forth between the beaches, and ends with neither of her first tags.
pub fn wanderer() -> List<Record> {
  [
    filed("south/1", seen("2019-07-01", "+A1:L +B2:R", shell: 1010, beach: "Playa Sur")),
    filed("north/1", seen("2022-07-03", "A1:L +C3:R", shell: 1022)),
    filed("north/2", seen("2022-07-15", "A1:L C3:R")),
    filed("south/2", seen("2022-07-15", "A1:L C3:R"), copy_of: "north/2"),
    filed("south/3", seen("2025-08-02", "+D4:L C3:R", shell: 1035, beach: "Playa Sur")),
    filed("north/3", seen("2025-08-09", "+X8:L +Y9:R")),
  ]
}

pub fn mistyped_copy() -> List<Record> {
  [
    filed("north/1", seen("2022-07-03", "A1:L")),
    filed("north/2", seen("2022-07-15", "A1:L")),
    filed("south/1", seen("2022-07-15", "Q5:L"), copy_of: "north/2"),
  ]
}

// In 2022 she had lost A100, and B234 was written down as B284. Nothing else ties the halves.
pub fn misread() -> List<Record> {
  [
    filed("south/1", seen("2019-07-01", "+A100:L +B234:R", shell: 1010)),
    filed("north/1", seen("2022-07-03", "+C700:L B284:R", shell: 1022)),
    filed("north/2", seen("2025-07-15", "C700:L +D900:R")),
  ]
}

// Her only number is a lookalike of A100.
pub fn stranger(tag: Str) -> Record { filed("south/5", seen("2013-07-01", "+{tag}")) }

pub fn swapped_once() -> List<Record> {
  [
    filed("north/1", seen("2016-07-01", "A100:L B234:R")),
    filed("north/2", seen("2019-07-01", "A100:R B234:L")),
    filed("north/3", seen("2019-07-13", "A100:L B234:R")),
  ]
}

pub const swapped_back: List<Text> = ["north/2:flipper:A100:FR=FL", "north/2:flipper:B234:FL=FR"]

pub fn dated_next_morning(tags: Str = "A100:L", species: Species = :green) -> List<Record> {
  [
    filed("north/1", seen("2019-07-01", "A100:L")),
    filed("south/7", seen("2019-07-02", tags, species: species)),
    filed("north/2", seen("2019-07-13", "A100:L")),
  ]
}
