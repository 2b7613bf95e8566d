import random
import ./drawn { drawn_observation }
import ./model { could_be_one_animal }
import ./record { Observation }
import ./samples { date, filed, id_of, numbered, seen }
import ./turtles { link }

test "a crawl isn't a nest, and a nest that was written down twice is one" {
  history = History {
    sightings: numbered([
      seen("2024-02-20", "A1"),
      seen("2024-03-02", "A1", activity: :crawl),
      seen("2024-03-03", "A1"),
      seen("2024-03-03", "A1 B2"),
    ]),
  }

  expect history.nests().map(nest => "{nest.night}") == ["2024-02-20", "2024-03-03"]
  expect history.days_since_nest(date("2024-02-20")) is none
  expect history.days_since_nest(date("2024-03-03")) == 12
}

test "a nest has the project of each record of it that isn't a copy" {
  night = seen("2024-03-03", "A1")
  history = History {
    sightings: [
      Sighting { id: id_of("north/1"), observation: night, copies: [filed("east/1", night)] },
      Sighting { id: id_of("south/1"), observation: night },
      Sighting { id: id_of("west/1"), observation: seen("2024-03-03", "A1", activity: :crawl) },
    ],
  }

  expect history.nests() == [Nest { night: night.night, projects: ["north", "south"] }]
}

test "the trail goes on past a refused link, and not to strangers" {
  turtles = link(numbered([
    seen("2018-07-01", "A1"),
    seen("2019-07-01", "X8"),
    seen("2021-07-01", "A1 B2", species: :hawksbill),
    seen("2024-07-01", "B2 C3"),
  ]))
  expect "{turtles_reached(turtles, ["C3"])}" == "[3, 2, 0]"
}

test "a number can be on her tonight exactly if a plain model would link a record of it" (
  seed: u64,
) {
  var rng = random.new(seed), observations = List<Observation>()
  for _ in 0..rng.below(20) { observations.push(drawn_observation(edit rng)) }
  turtles = link(numbered(observations))
  for turtle in Set.of(turtles.groups.group_of) {
    history = history_of(turtles, turtle)
    so_far = history.sightings.map(sighting => sighting.observation)
    for number in history.numbers() {
      tonight = seen("2027-03-01", number, activity: :crawl, species: none)
      expect (history.absence(number) is none) == could_be_one_animal(so_far + [tonight])
    }
  }
}
