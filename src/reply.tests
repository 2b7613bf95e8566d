const whole = """
  \{"id": "7", "copy_of": \{"project": "north", "id": "N-1"}, "night": "2025-07-04",
   "beach": "Playa Sur", "activity": "nest", "species": "green", "shell_cm": 104.26,
   "tags": [\{"number": "ab-12", "flipper": "front_left", "event": "applied"}, \{"number": "C3"}],
   "observer": "Ana"}
  """

fn read(text: Str) -> Record? { read_record("south", try json.RawJson.read_json(text)) }

test "a record is read in full, with its numbers in their one spelling" {
  expect read(whole) == Record {
    id: RecordId { project: "south", id: "7" },
    copy_of: RecordId { project: "north", id: "N-1" },
    observation: Observation {
      night: Date { year: 2025, month: 7, day: 4 },
      beach: "Playa Sur",
      activity: :nest,
      species: :green,
      shell: 1043,
      tags: [
        Reading { number: "AB12", flipper: :front_left, event: :applied },
        Reading { number: "C3" },
      ],
    },
  }
}

test "the species and the length may be unknown" {
  record = read(whole.replace(`"green"`, "null").replace("104.26", "null"))
  expect record is some(known)
    and known.observation.species is none
    and known.observation.shell is none
}

test "a record with a bad value is named, with the reason" {
  (good, bad, word) = each(
    ("104.26", "0", "shell_cm"),
    ("104.26", "1043", "shell_cm"),
    ("104.26", `"NaN"`, "shell_cm"),
    ("2025-07-04", "2025-02-30", "night"),
    ("green", "verde", "species"),
    ("ab-12", "AB1?", "AB1?"),
    (`"C3"`, "null", "tags[1].number"),
    (`"C3"`, "0", "tags[1].number"),
    ("front_left", "left", "tags[0].flipper"),
  )
  _ = read(whole.replace(good, bad)) catch e {
    expect e.name == "south/7" and e.reason.contains(word)
    return
  }

  expect false
}

test "an id that a shell could run is refused" {
  expect read(whole.replace(`"7"`, `"$(reboot)"`)) fails Unreadable { name: "south/?", .. }
}

test "whatever may be left out may be null, and means the same" {
  (field, value) = each(
    ("copy_of", `{"project": "north", "id": "N-1"}`),
    ("species", `"green"`),
    ("shell_cm", "104.26"),
    ("flipper", `"front_left"`),
    ("event", `"applied"`),
  )
  left_out = read(whole.replace(`, "` + field + `": ` + value, ""))
  expect left_out is not none and left_out != read(whole)
  expect read(whole.replace(value, "null")) == left_out
}
