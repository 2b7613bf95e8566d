// Two projects' servers, named north and south, that keep to the API in README.md.
import json
import server/scenarios { FakeResponse, PeerRequest, Peers }
import ./record { Record, RecordId }

pub shared type FakeProjects {
  pub records: List<Record> = [],
  pub placeholders: List<Placeholder> = [],
  pub asked: List<Text> = [],  // each number that a project was asked about, as in "north A1"
  pub misspelled: (Text, Text)? = none,  // some text in the replies, and what's sent in its place
  pub refusals_from_south: Size = 0,  // how many calls it fails before it answers
}

// An entry that's put among a record's tags, at this position. A Record can't hold one.
pub data Placeholder { record: RecordId, at: Size, entry: SentTag }

pub FakeProjects is Peers {
  fn respond(edit self, request: PeerRequest) -> FakeResponse {
    expect request.route is ["GET", "sightings"]
    if request.peer == "south" and @refusals_from_south > 0 {
      @refusals_from_south -= 1
      return FakeResponse { status: 503, body: "" }
    }

    tags = (request.query.get("tags") else "").split(',').filter(tag => not tag.is_empty())
    ids = (request.query.get("ids") else "").split(',').list()
    expect tags.size <= 50 and ids.size <= 50
    for tag in tags { @asked.push("{request.peer} {tag}") }

    matches = @records
      .filter(record => record.id.project == request.peer)
      .map(record => as_sent(record, @placeholders))
      .filter(sent => ids.has(sent.id) or sent.tags.any(entry => tags.has(as_searched(entry))))
    body = encoded(request.peer, matches)
    FakeResponse {
      body: if @misspelled is some((right, wrong)) { body.replace(right, wrong) } else { body },
    }
  }
}

fn as_searched(entry: SentTag) -> Text {
  entry.number.upper_ascii().replace(" ", "").replace("-", "")
}

pub fn reply_with(project: Str, records: [Record]) -> Text {
  encoded(project, records.map(record => as_sent(record, [])))
}

fn encoded(project: Str, records: [Sent]) -> Text {
  json.object()
    .put("project", project)
    .raw_list("sightings", records.map(record => json.encode(record)))
    .finish()
}

data Sent is json.Json {
  id: Text,
  copy_of: RecordId?,
  night: Text,
  beach: Text,
  activity: Text,
  species: Text?,
  shell_cm: F64?,
  tags: List<SentTag>,
}

pub data SentTag { number: Text, flipper: Text?, event: Text }

fn as_sent(record: Record, placeholders: [Placeholder]) -> Sent {
  observation = record.observation
  var sent = Sent {
    id: record.id.id,
    copy_of: record.copy_of,
    night: "{observation.night}",
    beach: observation.beach,
    activity: observation.activity.name,
    species: observation.species.map(species => "{species.name}"),
    shell_cm: observation.shell.map(length => F64(length) / 10),
    tags: observation.tags.map(reading => SentTag {
      number: reading.number,
      flipper: reading.flipper.map(flipper => "{flipper.name}"),
      event: reading.event.name,
    }),
  }

  for placeholder in placeholders {
    if placeholder.record == record.id { sent.tags.insert(placeholder.at, placeholder.entry) }
  }

  sent
}
