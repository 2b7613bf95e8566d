import random
import ./approval { Change }
import ./correction { corrected }
import ./drawn { drawn_observation }
import ./history { turtles_reached }
import ./model { could_be_one_animal }
import ./record { Observation, Species }
import ./samples { filed, numbered, seen }
import ./turtles { link }

fn suggested(tonight: Tag, observations: [Observation]) -> Text {
  turtles = link(numbered(observations))
  suggestions(turtles, turtles_reached(turtles, [tonight])).map(one => "{one.approval()}").join(" ")
}

fn tagged() -> Observation { seen("2019-07-01", "+A1:L +B234:R", shell: 1010) }

test "a lone number is matched to its lookalike, whichever of the two turtles was met" {
  observations = [tagged(), seen("2022-07-01", "+C7:L B284:R")]
  expect suggested(each(Tag("A1"), Tag("C7")), observations) == "north/1:B284=B234"
  expect suggested("Z0", observations) == ""
}

test "nothing is suggested that couldn't be right" {
  other = each(
    seen("2022-07-01", "B284:R", species: :hawksbill),
    seen("2022-07-01", "B284:R", shell: 900),
    seen("2022-07-01", "B284:L"),
    seen("2019-07-03", "B284:R"),
    seen("2016-07-01", "B284:R"),
  )
  expect suggested("A1", [tagged(), other]) == ""
}

test "a number that was read twice on her is trusted, and the lone one is suspected" {
  twice = [seen("2022-07-01", "B284:R"), seen("2022-07-14", "B284:R")]
  expect suggested("A1", [tagged(), twice[0], twice[1]]) == "north/0:B234=B284"
  expect suggested("A1", [tagged(), seen("2019-07-14", "B234:R"), twice[0], twice[1]]) == ""
}

test "a stray number within one history is explained" {
  expect suggested("A1", [tagged(), seen("2022-07-01", "A1:L B243:R")]) == "north/1:B243=B234"
}

test "a misreading explains a link that was refused" {
  expect suggested("A1", [
    tagged(),
    seen("2020-04-01", "+B284:R", species: :leatherback),
    seen("2022-07-01", "A1:L B284:R"),
    seen("2025-07-01", "A1:L B234:R"),
  ]) == "north/2:B284=B234"
}

test "a record's good number isn't suspected once its bad one is explained" {
  expect suggested("A1", [
    seen("2010-07-01", "+A7:L"),
    tagged(),
    seen("2022-07-01", "A1:L B284:R"),
    seen("2025-07-01", "A1:L B234:R"),
  ]) == "north/2:B284=B234"
}

test "a record that a misreading gave to the wrong turtle is traced by its other tag" {
  observations = [tagged(), seen("2020-07-01", "+A7:L +C5:R"), seen("2022-07-01", "A1:L C5:R")]
  turtles = link(numbered(observations))
  expect turtles.turtle_of(2) == turtles.turtle_of(0)
  expect suggested("B234", observations) == "north/2:A1=A7"
  expect suggestions(turtles, [turtles.turtle_of(0)])[0].effect is :moves_record
}

test "a new tag is suspected only of being a number that nobody applied" {
  first = seen("2019-07-01", "+B284:R")
  later = [seen("2022-07-01", "B234:R"), seen("2025-07-01", "B234:R")]
  expect suggested("B234", [first, later[0], later[1]]) == "north/0:B284=B234"
  expect suggested("B234", [first, tagged(), later[0], later[1]]) == ""
}

test "a number that the user approved isn't questioned again" {
  var sightings = numbered([tagged(), seen("2022-07-01", "B999:R")])
  approval = Approval { record: sightings[1].id, change: :number("B999", "B284") }
  sightings[1] = corrected(sightings[1], [approval])
  expect suggestions(link(sightings), [0, 1]).is_empty()
}

// The other sighting is a nest on the next night, so it's never in her history.
fn is_a1_suspected(own: Str, own_species: Species?, other: Str, other_species: Species?) -> Bool {
  suggested("A7", [
    seen("2019-07-01", own, species: own_species),
    seen("2019-07-02", other, species: other_species),
    seen("2013-07-01", "+A7", species: none),
  ]).contains("north/0:A1=A7")
}

test is_a1_suspected {
  "A1:L B2:R", :green, "A1:L B2:R", :green   => false
  "A1:L B2:R", :green, "-B2:L +A1:R", :green => false
  "A1 B2 C3", :green, "D4 C3 A1", :green     => false
  "A1 B2", :green, "A1 B2", none             => false
  "A1 B2", none, "A1 B2", :hawksbill         => false
  "A1 B2", :green, "A1 B2", :hawksbill       => true
  "A1 B2", :green, "A1 C3", :green           => true
  "A1 B2 C3", :green, "B2 C3", :green        => true
  "A1", :green, "A1 B2", :green              => true
  "A1 B2", :green, "A1 A1", :green           => true
}

test "two numbers have to be on one sighting, and not just on one turtle" {
  expect suggested("A7", [
    seen("2019-07-01", "A1:R B2:L"),
    seen("2013-07-01", "+A7:R"),
    seen("2022-07-01", "A1:L C3"),
    seen("2025-07-01", "B2:R C3"),
  ]) == "north/0:A1=A7"
}

test "a sighting's own numbers count as they were approved, and its copies' don't count" {
  (written, copied, meant, is_suspected) = each(
    ("A1 B2", "A1 B2", Tag("K5"), true),
    ("A1 K5", "A1 K5", Tag("B2"), false),
    ("A1 K5", "A1 B2", Tag("M9"), true),
  )
  var sightings =
    numbered([seen("2019-07-01", "A1 B2"), seen("2019-07-02", written), seen("2013-07-01", "+A7")])
  sightings[0].copies = [filed("south/0", sightings[0].observation)]
  sightings[1].copies = [filed("south/1", seen("2019-07-02", copied))]
  change: Change = :number(sightings[1].observation.tags[1].number, meant)
  sightings[1] = corrected(sightings[1], [Approval { record: sightings[1].id, change }])
  turtles = link(sightings)
  found = suggestions(turtles, turtles_reached(turtles, ["A7"]))
  expect found.any(one => "{one.approval()}" == "north/0:A1=A7") == is_suspected
}

// C3 on the second turtle backs north/0:A1=A7, but north/1 rules that out.
test "a suggestion that's ruled out doesn't hide another on its record" {
  expect suggested("C8", [
    seen("2019-07-01", "A1:L B2:R C3"),
    seen("2013-07-03", "A1:L B2:R"),
    seen("2013-07-01", "+A7:L C3"),
    seen("2010-07-01", "+C8"),
  ]).contains("north/0:C3=C8")
}

// Returns the positions of the sightings that the suggestion says would be one turtle.
fn promised_by(suggestion: Suggestion, turtles: Turtles) -> List<Size> {
  List<Size>
    .filled_by(turtles.sightings.size, at => at)
    .filter(
      at => turtles.sightings[at].id == suggestion.record
        or turtles.turtle_of(at) == suggestion.wearer
        or (turtles.turtle_of(at) == suggestion.turtle and suggestion.effect is not :moves_record)
    )
}

fn drawn_turtles(seed: u64) -> Turtles {
  var rng = random.new(seed), observations = List<Observation>()
  for _ in 0..rng.below(12) { observations.push(drawn_observation(edit rng)) }
  link(numbered(observations))
}

fn accepted(suggestion: Suggestion, turtles: Turtles) -> List<Sighting> {
  turtles.sightings.map(sighting => corrected(sighting, [suggestion.approval()]))
}

test "each suggestion would make a history that a plain model allows" (seed: u64) {
  turtles = drawn_turtles(seed)
  for suggestion in suggestions(turtles, turtles.groups.group_of) {
    sightings = accepted(suggestion, turtles)
    expect could_be_one_animal(
      promised_by(suggestion, turtles).map(at => sightings[at].observation)
    )
  }
}

test "accepting a suggestion makes just the history that it promised, unless it was in doubt" (
  seed: u64,
) {
  turtles = drawn_turtles(seed)
  is_any_number_shared = wearers_by_number(turtles).any((_, wearers) => wearers.size > 1)
  for suggestion in suggestions(turtles, turtles.groups.group_of) {
    if suggestion.is_certain {
      expect link(accepted(suggestion, turtles)).groups
        .groups()
        .has(promised_by(suggestion, turtles))
    } else {
      expect is_any_number_shared or suggestion.effect is :moves_record
    }
  }
}
