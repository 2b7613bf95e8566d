import ./samples { date, numbered, seen }
import ./turtles { link }

test "a crawl isn't a nest, and a nest that was written down twice is one" {
  history = History {
    sightings: numbered([
      seen("2024-02-20", "A1"),
      seen("2024-03-02", "A1", activity: :crawl),
      seen("2024-03-03", "A1"),
      seen("2024-03-03", "A1 B2"),
    ]),
  }

  expect history.nest_count() == 2
  expect history.days_since_nest(date("2024-02-20")) is none
  expect history.days_since_nest(date("2024-03-03")) == 12
}

test "the trail goes on past a refused link, and not to strangers" {
  turtles = link(numbered([
    seen("2018-07-01", "A1"),
    seen("2019-07-01", "X8"),
    seen("2021-07-01", "A1 B2", species: :hawksbill),
    seen("2024-07-01", "B2 C3"),
  ]))
  expect "{turtles_reached(turtles, ["C3"])}" == "[3, 2, 0]"
}
