import random
import ./correction { corrected }
import ./drawn { drawn_observation }
import ./history { turtles_reached }
import ./model { could_be_one_animal }
import ./record { Observation }
import ./samples { numbered, seen }
import ./turtles { link }

fn suggested(tonight: Tag, observations: [Observation]) -> Text {
  turtles = link(numbered(observations))
  suggestions(turtles, turtles_reached(turtles, [tonight])).map(one => "{one.approval()}").join(" ")
}

fn tagged() -> Observation { seen("2019-07-01", "+A1:L +B234:R", shell: 1010) }

test "a lone number is matched to its lookalike, whichever of the two turtles was met" {
  observations = [tagged(), seen("2022-07-01", "+C7:L B284:R")]
  expect suggested(each(Tag("A1"), Tag("C7")), observations) == "north/1:B284=B234"
  expect suggested("Z0", observations) == ""
}

test "nothing is suggested that couldn't be right" {
  other = each(
    seen("2022-07-01", "B284:R", species: :hawksbill),
    seen("2022-07-01", "B284:R", shell: 900),
    seen("2022-07-01", "B284:L"),
    seen("2019-07-03", "B284:R"),
    seen("2016-07-01", "B284:R"),
  )
  expect suggested("A1", [tagged(), other]) == ""
}

test "a number that was read twice on her is trusted, and the lone one is suspected" {
  twice = [seen("2022-07-01", "B284:R"), seen("2022-07-14", "B284:R")]
  expect suggested("A1", [tagged(), twice[0], twice[1]]) == "north/0:B234=B284"
  expect suggested("A1", [tagged(), seen("2019-07-14", "B234:R"), twice[0], twice[1]]) == ""
}

test "a stray number within one history is explained" {
  expect suggested("A1", [tagged(), seen("2022-07-01", "A1:L B243:R")]) == "north/1:B243=B234"
}

test "a misreading explains a link that was refused" {
  expect suggested("A1", [
    tagged(),
    seen("2020-04-01", "+B284:R", species: :leatherback),
    seen("2022-07-01", "A1:L B284:R"),
    seen("2025-07-01", "A1:L B234:R"),
  ]) == "north/2:B284=B234"
}

test "a record's good number isn't suspected once its bad one is explained" {
  expect suggested("A1", [
    seen("2010-07-01", "+A7:L"),
    tagged(),
    seen("2022-07-01", "A1:L B284:R"),
    seen("2025-07-01", "A1:L B234:R"),
  ]) == "north/2:B284=B234"
}

test "a record that a misreading gave to the wrong turtle is traced by its other tag" {
  observations = [tagged(), seen("2020-07-01", "+A7:L +C5:R"), seen("2022-07-01", "A1:L C5:R")]
  turtles = link(numbered(observations))
  expect turtles.turtle_of(2) == turtles.turtle_of(0)
  expect suggested("B234", observations) == "north/2:A1=A7"
  expect suggestions(turtles, [turtles.turtle_of(0)])[0].effect is :moves_record
}

test "a new tag is suspected only of being a number that nobody applied" {
  first = seen("2019-07-01", "+B284:R")
  later = [seen("2022-07-01", "B234:R"), seen("2025-07-01", "B234:R")]
  expect suggested("B234", [first, later[0], later[1]]) == "north/0:B284=B234"
  expect suggested("B234", [first, tagged(), later[0], later[1]]) == ""
}

test "a number that the user approved isn't questioned again" {
  var sightings = numbered([tagged(), seen("2022-07-01", "B999:R")])
  approval = Approval { record: sightings[1].id, change: :number("B999", "B284") }
  sightings[1] = corrected(sightings[1], [approval])
  expect suggestions(link(sightings), [0, 1]).is_empty()
}

// Returns the positions of the sightings that the suggestion says would be one turtle.
fn promised_by(suggestion: Suggestion, turtles: Turtles) -> List<Size> {
  List<Size>
    .filled_by(turtles.sightings.size, at => at)
    .filter(
      at => turtles.sightings[at].id == suggestion.record
        or turtles.turtle_of(at) == suggestion.wearer
        or (turtles.turtle_of(at) == suggestion.turtle and suggestion.effect is not :moves_record)
    )
}

fn drawn_turtles(seed: u64) -> Turtles {
  var rng = random.new(seed), observations = List<Observation>()
  for _ in 0..rng.below(12) { observations.push(drawn_observation(edit rng)) }
  link(numbered(observations))
}

fn accepted(suggestion: Suggestion, turtles: Turtles) -> List<Sighting> {
  turtles.sightings.map(sighting => corrected(sighting, [suggestion.approval()]))
}

test "each suggestion would make a history that a plain model allows" (seed: u64) {
  turtles = drawn_turtles(seed)
  for suggestion in suggestions(turtles, turtles.groups.group_of) {
    sightings = accepted(suggestion, turtles)
    expect could_be_one_animal(
      promised_by(suggestion, turtles).map(at => sightings[at].observation)
    )
  }
}

test "accepting a suggestion makes just the history that it promised, unless it was in doubt" (
  seed: u64,
) {
  turtles = drawn_turtles(seed)
  is_any_number_shared = wearers_by_number(turtles).any((_, wearers) => wearers.size > 1)
  for suggestion in suggestions(turtles, turtles.groups.group_of) {
    if suggestion.is_certain {
      expect link(accepted(suggestion, turtles)).groups
        .groups()
        .has(promised_by(suggestion, turtles))
    } else {
      expect is_any_number_shared or suggestion.effect is :moves_record
    }
  }
}
