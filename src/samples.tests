// Short ways to write the records that the tests use.
import time { Date }
import ./approval { Approval, parse_approval }
import ./record { Activity, Flipper, Millimeters, Observation, Reading, Record, RecordId, Species }
import ./sighting { Sighting }
import ./tag { Tag }

pub fn date(text: Str) -> Date { Date.parse(text) else panic("that's not a date") }

// Reads tags such as "A1:L +B2:R -C3", where + is applied and - is removed. L and R are the front
// flippers.
pub fn readings(text: Str) -> List<Reading> {
  text.words().map(word => {
    (number, side) = word.trim_chars(signs).cut(':')
    flipper: Flipper? = match side else "" {
      "L" => :front_left
      "R" => :front_right
      else => none
    }

    Reading {
      number: Tag(number),
      flipper,
      event: match word[0] {
        '+' => :applied
        '-' => :removed
        else => :seen
      },
    }
  })
}

const signs = ascii_set("+-")

pub fn seen(
  night: Str,
  tags: Str,
  activity: Activity = :nest,
  species: Species? = :green,
  shell: Millimeters? = none,
  beach: Str = "Playa Norte",
) -> Observation {
  Observation { night: date(night), beach, activity, species, shell, tags: readings(tags) }
}

// Reads a name such as "north/1".
pub fn id_of(name: Str) -> RecordId {
  (project, some(id)) = name.cut('/') else panic("that's not a record's name")
  RecordId { project, id }
}

pub fn filed(name: Str, observation: Observation, copy_of: Str? = none) -> Record {
  Record { id: id_of(name), copy_of: copy_of.map(original => id_of(original)), observation }
}

// Reads approvals that have spaces between them, such as "n/1:B8=B3 n/2:not-a-copy".
pub fn given(approvals: Str) -> List<Approval> { approvals.words().map(one => parse_approval(one)) }

// Makes a sighting of each, named north/0, north/1 and so on.
pub fn numbered(observations: [Observation]) -> List<Sighting> {
  List.filled_by(observations.size, at => Sighting {
    id: id_of("north/{at}"),
    observation: observations[at],
  })
}
